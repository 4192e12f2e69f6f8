// How a unit is spelled, in a change or after "since".
import ./judging { expect_outcome, outcome }

const job = "ICU RN, Mercy Hospital, Jan 2020 - Dec 2022"

test "a move is read when its unit is spelled the usual way" {
  margin = each("\n", "\n• ")
  for unit in ["Med/Surg", "Labor and Delivery", "Mother/Baby", "Heme/Onc"] {
    expect_outcome("{job}{margin}Transferred to {unit} in Jan 2021", "Not met, 12 months")
  }

  expect outcome("{job}{margin}Transferred to Med/Surg in Jan 2021", [:med_surg])
    == "Met, 24 months"
  expect_outcome("{job}{margin}Transferred from Med/Surg to ICU in Jan 2022", "Not met, 12 months")
}

test "a unit that's spelled the usual way doesn't run a finished job on to today" {
  expect_outcome(
    "ER RN, Mercy Hospital, Jan 2020 - Dec 2021\n• Med/Surg ICU since Jan 2021",
    "Not met, 12 months",
  )
}

test "another employer's name beside the unit is still another employer's" {
  expect_outcome("{job}\nTransferred to County Hospital Med/Surg in Jan 2021", "Met, 36 months")
}
