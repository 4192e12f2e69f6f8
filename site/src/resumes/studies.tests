// A certificate or schooling that a job tells of.
import ./judging { expect_outcome, outcome }

const job = "ICU RN, Mercy Hospital, Jan 2020 - Dec 2022"
const step_down = "Step-down RN, Mercy Hospital, Jan 2020 - Dec 2022"
const per_diem = "ICU RN, Mercy Hospital, per diem, Jan 2020 - Dec 2022"
const lpn = "LPN, Oak Manor, Jan 2020 - Dec 2022"

test "the unit that she's certified in isn't the job's" {
  for line in [
    "Became certified in critical care in Jan 2021",
    "Became a Certified Critical Care Nurse in Jan 2021",
    "Certified in critical care since Jan 2021",
  ] {
    expect_outcome("{step_down}\n• {line}", "Not met, 0 months")
    expect outcome("{step_down}\n• {line}", [:step_down]) == "Met, 36 months"
  }

  expect_outcome("{job}\n• Became certified in critical care in Jan 2022", "Met, 36 months")
}

test "the title that she's at school for isn't the job's" {
  expect outcome("{lpn}\n• Went back to school for my RN in Jan 2021", []) == "Not met, 0 months"
}

test "a school's hours split nothing, and only put the job's in doubt" {
  expect_outcome(
    "{per_diem}\n• Returned to school full-time in Jan 2021",
    "Not settled, 1.8–36 months",
  )

  for line in ["Returned to school part-time in Jan 2021", "Part-time student since 2021"] {
    expect outcome("{job}\n• {line}", months: 36) == "Not settled, 10.8–36 months"
  }
}

test "a real change on the same line still counts" {
  expect_outcome(
    "{step_down}\n• Transferred to ICU in Jan 2021 and became certified in critical care",
    "Met, 24 months",
  )

  expect outcome("{job}\n• Went part-time in Jan 2021 while in school", months: 36)
    == "Not met, 19.2–31.2 months"
}

test "a certified nursing assistant's is still a title, and so is a student's that she worked as" {
  for line in [
    "Became a certified nursing assistant in Jan 2022",
    "Worked as a certified surgical tech until Dec 2020",
    "Promoted from nursing student to RN in Jan 2021",
    "Student nurse, Jan - Dec 2020",
  ] {
    expect_outcome("{job}\n• {line}", "Met, 24 months")
  }
}
