// A nurse's title within the job of an LPN or an aide.
import ../corrected/sitting { Sitting }
import ./judging { outcome }

const lpn = "LPN, Oak Manor, Jan 2020 - Dec 2022"

// The posting is 24 months of any nursing.
fn expect_months(text: Str, expected: Str) {
  expect (text, outcome(text, [])) == (text, "{expected} months")
}

test "an LPN who's put in charge isn't surely an RN" {
  expect_months("{lpn}\n• Promoted to charge nurse in Jan 2021", "Not settled, 0–24")
  expect_months("{lpn}\n• Charge nurse, Jan 2021 - Dec 2022", "Not settled, 0–24")
  expect_months(
    "CNA, Oak Manor, Jan 2019 - Dec 2022\n• Promoted to LPN in Jan 2020\n• Promoted to charge nurse in Jan 2021",
    "Not settled, 0–24",
  )
}

test "once she's an RN, a later rank takes nothing away" {
  for lines in [
    "• Promoted to RN in Jan 2021\n• Promoted to charge nurse in Jan 2022",
    "• Promoted to RN in Jan 2021\n• Charge nurse, Jan 2022 - Dec 2022",
    "• RN, Jan 2021 - Dec 2021\n• Charge nurse, Jan 2022 - Dec 2022",
  ] {
    expect_months("{lpn}\n{lines}", "Met, 24")
  }

  expect_months("{lpn}\n• Promoted to RN in Jan 2021\n• Promoted to charge nurse", "Met, 24–36")
  expect outcome("{lpn}\n• Promoted to RN in 2021\n• Promoted to charge nurse in 2021", [], 12)
    == "Met, 13–24 months"
}

test "the recruiter may say that she was an RN, by an answer or a correction" {
  text =
    "{lpn}\n• {each("Promoted to charge nurse in Jan 2021", "Charge nurse, Jan 2021 - Dec 2022")}"
  var answered = Sitting(text), corrected = Sitting(text)
  answered.answer(1, :specialty(:long_term_care))
  corrected.correct(2, :specialty([:long_term_care]))
  expect answered.outcome([]) == "Met, 24 months" and corrected.outcome([]) == "Met, 24 months"
}
