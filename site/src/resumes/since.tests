// How long "since" lasts, below a job's heading.
import ./judging { expect_outcome }

const job = "ICU RN, Mercy Hospital, Jan 2020 - Jun 2021"

test "since doesn't run a finished job on to today" {
  expect_outcome("{job}\n• Charge nurse since Jan 2021", "Not met, 18 months")
  expect_outcome(
    "Med-surg RN, Mercy Hospital, Jan 2015 - Dec 2018\n• ICU since Jan 2018",
    "Not met, 12 months",
  )
}

// It's January 2027 here.
test "another job that says since, and anything that says present, runs to today" {
  for line in [
    "ICU RN, County Hospital, since Jan 2021",
    "• ICU RN, County Hospital, since Jan 2021",
    "• ICU RN, Kaiser, since Jan 2021",
    "• ICU nurse at Banner since Jan 2021",
    "• Charge nurse, Jan 2021 - present",
  ] {
    expect_outcome("{job}\n{line}", "Met, 84 months")
  }

  expect_outcome("{job}\n• ICU RN since Jan 2022", "Met, 78 months")
}
