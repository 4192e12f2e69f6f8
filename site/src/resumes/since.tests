// How long "since" lasts, below a job's heading.
import ../testing/choosing { pick }
import ../testing/judging { converted, expect_outcome }
import ../testing/sitting { Sitting, dates, month }
import ../wording/calendar

const job = "ICU RN, Mercy Hospital, Jan 2020 - Jun 2021"

test "since doesn't run a finished job on to today" {
  expect_outcome("{job}\n• Charge nurse since Jan 2021", "Not met, 18 months")
  expect_outcome(
    "Med-surg RN, Mercy Hospital, Jan 2015 - Dec 2018\n• ICU since Jan 2018",
    "Not met, 12 months",
  )
}

// It's January 2027 here.
test "another job that says since, and anything that says present, runs to today" {
  for line in [
    "ICU RN, County Hospital, since Jan 2021",
    "• ICU RN, County Hospital, since Jan 2021",
    "• ICU RN, Kaiser, since Jan 2021",
    "• ICU nurse at Banner since Jan 2021",
    "• Charge nurse, Jan 2021 - present",
  ] {
    expect_outcome("{job}\n{line}", "Met, 84 months")
  }

  expect_outcome("{job}\n• ICU RN since Jan 2022", "Met, 78 months")
}

const roles: [Str] = [
  "Charge nurse",
  "ICU",
  "ER RN",
  "Rapid Response Nurse",
  "Charge Nurse and Preceptor, Cardiac ICU",
  "Charge nurse at Mercy Hospital",
  "Clinical instructor",
  "ER RN, per diem,",
  "ER code team",
  "On leave",
]

const layouts: [Str] = [
  "JOB\n• LINE",
  "JOB\n    LINE",
  "JOB (LINE)",
  "JOB\n- Took ER admissions\n- LINE",
]

type Offset = Int where 0 <= it < 18

test "nothing that a job has had since some date lies outside that job" (
  role: u8,
  layout: u8,
  offset: Offset,
  is_vague: Bool,
) {
  (first, last) = (12 * 2020 + 2, 12 * 2021 + 7)
  date = if is_vague { "{(first + offset) / 12}" } else { calendar.name(first + offset) }
  text = pick(layouts, layout)
    .replace("JOB", "ICU RN, Mercy Hospital, Mar 2020 - Aug 2021")
    .replace("LINE", "{pick(roles, role)} since {date}")
  found = converted(text)
  is_within = found.history.jobs.all(it => first <= it.start.low and it.end.high <= last)
  expect (text, is_within, found.undated.size) == (text, true, 0)
}

test "it lasts as long as the job's corrected dates" {
  var it = Sitting("{job}\n• Charge nurse since Jan 2021")
  it.correct(1, dates(month(2020, 1), month(2021, 3)))
  expect it.outcome() == "Not met, 15 months"
  it.correct(2, dates(month(2021, 1), none))
  expect it.outcome() == "Met, 84 months"
}
