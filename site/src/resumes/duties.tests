// The lines below a job's heading.
import ./judging { expect_outcome }

const job = "ICU RN, Mercy Hospital, Jan 2020 - Dec 2021"

test "duties aren't read as hours" {
  bullets = [
    "- Charge nurse as needed",
    "- Coordinated with PT/OT",
    "- Managed intermittent dialysis",
    "- Took on-call shifts for the ECMO team",
  ]
  for bullet in bullets { expect_outcome("{job}\n{bullet}", "Met, 24 months") }
  expect_outcome("{job}\n{bullets.join("\n")}", "Met, 24 months")
}

test "a line about hours alone gives the hours, and any other lowers only the least" {
  expect_outcome("{job}\n- Worked as needed", "Not met, 1.2–14.4 months")
  expect_outcome("{job}\n- Went PT in 2021", "Not settled, 7.2–24 months")
  expect_outcome("{job}\n- Relief charge PRN", "Not settled, 1.2–24 months")
}
