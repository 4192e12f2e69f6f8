// Which jobs a leave is taken out of.
import ../testing/choosing { pick }
import ../testing/judging { converted, expect_outcome, outcome }

const icu = "ICU RN, Mercy Hospital, Jan 2020 - Dec 2021"
const side_job = "ER RN, County Hospital, per diem, Jan 2019 - Dec 2022"
const leave = "Maternity leave Mar 2021 - May 2021"
const agency = "Aya, Travel ICU RN, Jan 2020 - Dec 2021"

test "a leave with two jobs around it may be from either, in any order" {
  for lines in [[side_job, icu, leave], [icu, side_job, leave], [leave, side_job, icu]] {
    expect_outcome(lines.join("\n"), "Not settled, 21–24 months")
  }
}

test "a leave that's indented under a job is from just that one" {
  expect_outcome("{side_job}\n{icu}\n- {leave}", "Not met, 21 months")
  expect_outcome("{icu}\n{side_job}\n- {leave}", "Met, 24 months")
  expect_outcome("{side_job}\n- {leave}\n{icu}\n- {leave}", "Not met, 21 months")
}

test "a leave is taken out of a placement, and not just its agency" {
  margin = each("", "  - ", "    - ")
  expect_outcome("{agency}\n  - {icu}\n{margin}{leave}", "Not met, 21 months")
}

test "an agency's leave with no dates may have been during a placement" {
  expect_outcome("{agency}\n  - {icu}\nTook 3 months of leave", "Not settled, 21–24 months")
}

test "a leave that runs past the end of a job may have taken its last months" {
  expect_outcome("{icu}\nMaternity leave Nov 2021 - May 2022", "Not settled, 22–24 months")
  expect_outcome("{icu}\nMaternity leave Aug 2019 - Feb 2020", "Not settled, 22–24 months")
}

test "a break takes nothing from the jobs on each side, or from one that's within it" {
  for dates in ["Dec 2021 - Dec 2022", "Jan 2019 - Jan 2020", "2019 - 2023"] {
    expect_outcome("{icu}\nCareer break, {dates}", "Met, 24 months")
  }
}

test "a leave that can't be dated may have been from any job" {
  expect_outcome("{icu}\n\nTook 6 months of leave", "Not settled, 18–24 months")
  expect_outcome("Maternity leave, 6 months\n{icu}", "Not settled, 18–24 months")
  for line in ["Maternity leave, Jun 2021 - Mar 2021", "Took maternity leave", "Leave, 90 days"] {
    expect_outcome("{icu}\n\n{line}", "Not settled, 0–24 months")
    expect_outcome("{icu}\n- {line}", "Not settled, 0–24 months")
    expect_outcome("{icu}\n{side_job}\n- {line}", "Met, 24 months")
  }
}

test "a job that included a leave wasn't all leave" {
  text = "Mercy Hospital ICU, Jan 2020 - Dec 2022, including 3 months of leave"
  expect_outcome(text, "Met, 33 months")
}

test "a leave means the same at the end of its job's line as on the line below" {
  job = each(icu, "Mercy Hospital ICU, 2020 - 2022", "Jan 2020 - Dec 2021: ICU, Kaiser, 0.5 FTE")
  away = each("3 months of leave", "a 12-week maternity leave", "medical leave")
  for wording in [", including AWAY", " (includes AWAY)", ", minus AWAY", "; incl. AWAY"] {
    expect_outcome(job + wording.replace("AWAY", away), outcome("{job}\n- Took {away}"))
  }
}

test "a leave is known by its other names" {
  for name in ["On FMLA", "LOA", "Furloughed"] {
    expect_outcome("{icu}\n- {name} Mar 2021 - May 2021", "Not met, 21 months")
  }
}

test "a leave on the line below a job with no title doesn't wipe the job out" {
  text = "Mercy Hospital, ICU, Jan 2020 - Dec 2021\nMaternity leave"
  expect_outcome(text, "Not settled, 0–24 months")
  expect converted(text).undated.map(it => it.position.line) == [2]
}

const layouts: [Str] = [
  "Mercy Hospital, ICU TITLE, DATES",
  "Mercy Hospital\nICU TITLE\nDATES",
  "DATES\nICU TITLE, Kaiser",
  "ICU TITLE, Aya, DATES\nPart-time",
  "Kaiser TITLE, DATES",
]

const leaves: [Str] = [
  "Maternity leave",
  "FMLA",
  "Medical leave of absence",
  "Sabbatical, 3 months",
  "Maternity leave, Mar - May 2021",
]

test "a leave means the same beside a job with no title as beside one with a title" (
  layout: u8,
  away: u8,
  around: u8,
) {
  job = pick(layouts, layout).replace("DATES", "Jan 2020 - Dec 2021")
  text = pick(
    [
      "JOB\nAWAY",
      "JOB\nAWAY\nCounty Hospital, ICU TITLE\nJan 2023 - Dec 2023",
      "JOB\nAWAY\nLPN\nCounty Hospital, ICU, Jan 2023 - Dec 2023",
      "ER RN, Bay Hospital, 2015 - 2016\n- Triage\nAWAY\nCounty Hospital, ICU TITLE, 2023 - 2025",
    ],
    around,
  )
    .replace("JOB", job)
    .replace("AWAY", pick(leaves, away))
  (untitled, titled) = (text.replace(" TITLE", ""), text.replace("TITLE", "RN"))
  expect_outcome(untitled, outcome(titled))
  expect (untitled, converted(untitled).undated.size) == (untitled, converted(titled).undated.size)
}

test "a leave's own dates may still be on the line above or below it" {
  for lines in ["DATES\nMaternity leave", "Maternity leave\nDATES", "Raising twins, DATES\nLeave"] {
    expect_outcome("{icu}\n\n{lines.replace("DATES", "Mar - May 2021")}", "Not met, 21 months")
  }
}

test "a leave isn't the title of a job with no dates on the line below it" {
  expect converted("{icu}\nMaternity leave\nCounty Hospital, ICU").undated.size == 2
  expect converted("{icu}\n{leave}\nCounty Hospital, ICU").undated.size == 1
}
