// Sentences that sum up a career, where no "Summary" heading is over them.
import ./judging { expect_nursing, year }

const job = "ICU RN, Mercy Hospital, Jan 2020 - Dec 2020"

test "an opening sentence isn't a job" {
  expect_nursing("ICU nurse since 2015, looking for a new role.\n\n{year}", "Not met, 12 months", [
    1,
  ])
  expect_nursing("Summary: ICU nurse since 2015.\n\n{year}", "Not met, 12 months", [1])
  expect_nursing("Summary: ICU nurse since 2015.\n\n{job}", "Not met, 12 months", [1])
}

test "a position above the first heading counts, and so do notes with no heading" {
  expect_nursing("County Hospital, ER, Jan 2021 - Dec 2021\n\n{year}", "Met, 24 months", [])
  expect_nursing("She worked in the ICU at Mercy from Jan 2020 to Dec 2021.", "Met, 24 months", [])
}
