// A change of unit, title or hours within a job.
import ../corrected/sitting { Sitting }
import ./judging { expect_outcome, outcome }

const job = "ICU RN, Mercy Hospital, Jan 2020 - Dec 2022"
const two_years = "ICU RN, Mercy Hospital, Jan 2020 - Dec 2021"

test "a dated move splits the job, so no answer gives all of it to one unit" {
  text = "{job}\n• Transferred to ER in Sep 2021"
  var it = Sitting(text)
  it.answer(0, :specialty(:icu))
  expect it.outcome() == "Not met, 20 months"
  expect_outcome(text, "Not met, 20 months")
  expect outcome(text, [:emergency]) == "Not met, 16 months"
  expect outcome(text, []) == "Met, 36 months"
}

test "a dated change of hours splits the job" {
  expect_outcome("{two_years}\n• Per diem since Jun 2020", "Not met, 5.9–16.4 months")
  expect_outcome("{two_years}\nPer diem since Jun 2020", "Not met, 5.9–16.4 months")
  expect_outcome("{two_years}\n• Went PT in 2021", "Not met, 15.6–23.8 months")
}

test "a late move doesn't count from the job's start" {
  expect_outcome("{job}\n• Transferred to ICU in Jan 2022", "Not settled, 12–36 months")
  expect_outcome("{job}\n• Promoted to RN in Jan 2022", "Not settled, 12–36 months")
  expect_outcome("{job}\n• Went full-time in Jan 2022", "Not settled, 13.2–36 months")
  expect_outcome("{job}\n• Worked as a CNA until Dec 2021", "Not met, 12 months")
  expect_outcome("{job}\n• Transferred from med-surg to ICU in Jan 2022", "Not met, 12 months")
}
