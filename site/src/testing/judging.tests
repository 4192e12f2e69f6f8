// Helpers that go from a pasted history to its verdict, with no answers or corrections.
import ../rules/requirement { Judgment, Months }
import ../rules/specialty { Specialty }
import ../stages/conversion { Conversion }
import ../stages/finding { Reason }
import ./sitting { Sitting }

pub fn converted(text: Str) -> Conversion { Sitting(text).converted() }

pub fn judged(text: Str, specialties: [Specialty] = [:icu], months: Months = 24) -> Judgment {
  Sitting(text).judged(specialties, months)
}

pub fn outcome(text: Str, specialties: [Specialty] = [:icu], months: Months = 24) -> Text {
  Sitting(text).outcome(specialties, months)
}

// A failure shows the history.
pub fn expect_outcome(
  text: Str,
  expected: Str,
  specialties: [Specialty] = [:icu],
  months: Months = 24,
) {
  expect "{text} is {outcome(text, specialties, months)}" == "{text} is {expected}"
}

// This alone is 12 months, so any other line that's counted shows in the figure.
pub const year = "EXPERIENCE\nICU RN, Mercy Hospital, Jan 2020 - Dec 2020"

// Here the posting is 24 months in any specialty. `listed` has the lines under "Not counted".
pub fn expect_nursing(text: Str, expected: Str, listed: [Int]) {
  expect_outcome(text, expected, specialties: [])
  expect (text, converted(text).skipped.map(it => Int(it.line))) == (text, listed.list())
}

// Putting `added` between `above` and `below` leaves every job as it was, and so every figure and
// verdict of every posting. Each of its dated lines is listed, with one of `reasons`.
pub fn expect_set_aside(above: Str, added: Str, below: Str, reasons: [Reason]) {
  text = "{above}{added}\n{below}"
  (before, after) = (converted("{above}{below}"), converted(text))
  expect (text, after.history.jobs) == (text, before.history.jobs)
  expect (text, after.history.tree) == (text, before.history.tree)
  expect (text, after.undated.size) == (text, before.undated.size)

  for index, line in added.lines() {
    number = above.count("\n") + 1 + index
    is_listed = after.skipped.any(it => it.line == number and reasons.has(it.reason))
    expect (text, is_listed or not line.contains("20")) == (text, true)
  }
}
