// What a Not met says of the lines that were set aside.
import ../report/summary
import ../report/verdict
import ../rules/requirement { Requirement }
import ../testing/choosing { pick }
import ../testing/judging { converted, judged, year }
import ../testing/today { this_month }

fn copied(text: Str, posting: Requirement) -> Text {
  found = converted(text)
  judgment = verdict.judge(posting, found.history, found.undated, this_month)
  summary.write(found, posting, judgment, [], [], [])
}

// Each is a way to be set aside, in a history that has one year in an ICU.
const settings: [Str] = [
  "{year}\n\nSKILLS\nJOB",
  "{year}\n\nVolunteering\nFood bank, 2012\n\nJOB",
  "{year}\n\nEDUCATION\nBSN, State University, 2008 - 2012\n\nJOB",
  "Clinical Rotations\nJOB\n\n{year}",
]

// None has both an RN's title and an employer, which would begin work again.
const layouts: [Str] = [
  "UNIT RN, DATES",
  "- Harbor Hospital UNIT, DATES",
  "Harbor Hospital\nUNIT\nDATES",
  "DATES\nUNIT RN",
  "UNIT RN\n  DATES",
  "RN, DATES\n- 24-bed UNIT\n- Precepted new hires",
  "Worked as a nurse in the UNIT from\nDATES.",
]

test "a job that's set aside is quoted just if it's dated, its unit is wanted, and it's Not met" (
  setting: u8,
  layout: u8,
  is_dated: Bool,
  is_icu: Bool,
) {
  unit = if is_icu { "CVICU" } else { "PACU" }
  dates = if is_dated { "Jan 2016 - Dec 2017" } else { "some years" }
  job = pick(layouts, layout).replace("UNIT", unit).replace("DATES", dates)
  text = pick(settings, setting).replace("JOB", job)
  for (posting, is_wanted) in [
    (Requirement { months: 24, specialties: [:icu] }, is_icu),
    (Requirement { months: 24, specialties: [:emergency, :pacu] }, not is_icu),
    (Requirement { months: 24, specialties: [:emergency], at_half: [:pacu] }, not is_icu),
    (Requirement { months: 24 }, true),
    (Requirement { months: 12 }, false),
  ] {
    written = copied(text, posting)
    is_quoted = written.contains("“") and written.contains(dates) and written.contains(unit)
    expect (text, is_quoted, written.count("“")) == (text, is_dated and is_wanted, Int(is_quoted))
  }
}

const two_years = Requirement { months: 24, specialties: [:icu] }

test "so is a line that's set aside among the jobs, or above them" {
  for text in ["LINE\n\n{year}", "{year}\n\nSummary: LINE"] {
    line = "ICU nurse at County from 2015 to 2018."
    expect copied(text.replace("LINE", line), two_years).contains(line)
  }

  for line in ["ICU, Council Bluffs, 2015 - 2018", "- Precepted in the ICU, 2020"] {
    expect copied("{year}\n{line}", two_years).contains(line.trim_prefix("- "))
  }
}

test "nothing is quoted while the verdict isn't settled" {
  text = "{year}\nICU RN, Bay Hospital, 2021 - 2022\n\nSKILLS\nICU RN, 2016 - 2017"
  expect judged(text).verdict == :open and not copied(text, two_years).contains("2016")
}
