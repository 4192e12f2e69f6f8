// A start and an end that are labeled, or are on two lines.
import ./judging { expect_outcome }

const form = "Employer: Mercy Hospital\nTitle: RN\nUnit: ICU"

test "an end date on a form, or on its own line, ends the job" {
  expect_outcome("{form}\nStart date: 01/2020\nEnd date: 12/2021", "Met, 24 months")
  expect_outcome("{form}\nFrom: 01/2020 To: 12/2021", "Met, 24 months")
  expect_outcome("ICU RN, Mercy Hospital, Jan 2020 -\nDec 2021", "Met, 24 months")
}
