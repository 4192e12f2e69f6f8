// Which jobs within an agency's dates are its work.
import ./judging { expect_outcome }

const dates = "Jan 2020 - Dec 2021"
const aya = "ICU RN, Aya Healthcare, 20 hrs/wk, {dates}"

test "a staff nurse's travel assignment is its agency's, and any other staff job stands by itself" {
  job = "ICU Staff Nurse, Mercy Hospital"
  expect_outcome("{aya}\n{job}, travel assignment, 20 hrs/wk, {dates}", "Not met, 12 months")
  expect_outcome("{aya}\n{job}, 20 hrs/wk, {dates}", "Met, 24 months")
}
