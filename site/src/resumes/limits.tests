// Misreadings that README.md gives as limits. Whoever mends one should take it out of there too.
import ../testing/judging { expect_outcome }

const dates = "Jan 2020 - Dec 2022"
const job = "ICU RN, Mercy Hospital, {dates}"

test "a move for a time lasts until the job ends" {
  line = "Reassigned to the ICU in Mar 2020 to care for COVID patients"
  expect_outcome("Med-surg RN, Mercy Hospital, {dates}\n• {line}", "Met, 34 months")
}

test "a return that names no unit doesn't end a move" {
  lines = "• Transferred to ER in Jan 2021\n• Returned in Jan 2022"
  expect_outcome("{job}\n{lines}", "Not met, 12 months")
}

test "a move to a numbered ward is missed with no bullet" {
  expect_outcome("{job}\nTransferred to 4 West Telemetry in Jan 2021", "Met, 36 months")
}

test "a part-time placement that only its dates tie to a full-time agency takes nothing from it" {
  (agency, placement) = ("Travel ICU RN, Aya Healthcare, {dates}", "{job}, 0.5 FTE")
  expect_outcome("{agency}\n{placement}", "Met, 36 months")
  expect_outcome("{agency}\n  {placement}", "Not met, 18 months")
}
