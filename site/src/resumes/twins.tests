// One part-time job that's listed under two titles.
import ./judging { expect_outcome }

const dates = "Jan 2020 - Dec 2021"
const staff = "ICU RN, Mercy Hospital, 0.5 FTE, {dates}"
const charge = "Charge Nurse, ICU, Mercy Hospital, 0.5 FTE, {dates}"

test "a part-time job under two titles isn't surely two jobs" {
  expect_outcome("{staff}\n{charge}", "Not settled, 12–24 months")
  expect_outcome("{charge}\n{staff}", "Not settled, 12–24 months")
  expect_outcome("{staff}\n{charge.replace("Mercy", "County")}", "Met, 24 months")
}
