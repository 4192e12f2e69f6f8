// Positions that can't be counted, and what they do to a verdict.
import ../testing/judging { expect_outcome, outcome, year }

test "an undated job that names no unit may have been in the one that's wanted" {
  expect_outcome("{year}\nStaff RN, County Hospital", "Not settled, 12 months")
}

test "an undated job holds the verdict open just when one of its units is wanted" {
  (open, closed) = ("Not settled, 12 months", "Not met, 12 months")
  dates = each("", ", 2019 - 2017")
  for (job, for_icu, for_icu_or_er, for_any) in [
    ("ICU RN, County Hospital", open, open, open),
    ("RN, ICU/Tele, County Hospital", open, open, open),
    ("CNA, then RN, ICU, County Hospital", open, open, open),
    ("ER RN, County Hospital", closed, open, open),
    ("Tele RN, County Hospital", closed, closed, open),
    ("ICU Tech, County Hospital", closed, closed, closed),
  ] {
    text = "{year}\n\n{job}{dates}"
    expect (text, outcome(text)) == (text, "{for_icu}")
    expect (text, outcome(text, specialties: [:icu, :emergency])) == (text, "{for_icu_or_er}")
    expect (text, outcome(text, specialties: [])) == (text, "{for_any}")
  }
}
