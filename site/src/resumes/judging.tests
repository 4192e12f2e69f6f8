// Helpers for the tests in this folder, which go from a pasted history to its verdict.
import ../report/figures
import ../report/verdict
import ../rules/requirement { Judgment, Months, Requirement }
import ../rules/specialty { Specialty }
import ../stages/conversion { Conversion }
import ../stages/finding { Reason }

pub const this_month = 12 * 2027

pub fn converted(text: Str) -> Conversion { conversion.convert(text, this_month) }

// The posting takes work at any time.
pub fn judged(text: Str, specialties: [Specialty] = [:icu], months: Months = 24) -> Judgment {
  found = converted(text)
  posting = Requirement { months, specialties }
  verdict.judge(posting, found.history, found.undated, this_month)
}

// Gives "Not settled, 6–24 months".
pub fn outcome(text: Str, specialties: [Specialty] = [:icu], months: Months = 24) -> Text {
  judgment = judged(text, specialties, months)
  "{verdict.title(judgment.verdict)}, {figures.months(judgment.credit)}"
}

// A failure shows the history.
pub fn expect_outcome(text: Str, expected: Str) {
  expect "{text} is {outcome(text)}" == "{text} is {expected}"
}

// Lets a generated number choose from a list.
pub fn pick(choices: [Str], number: u8) -> Str { choices[Int(number) % choices.size] }

// This alone is 12 months, so any other line that's counted shows in the figure.
pub const year = "EXPERIENCE\nICU RN, Mercy Hospital, Jan 2020 - Dec 2020"

// Here the posting is 24 months in any specialty. `listed` has the lines under "Not counted".
pub fn expect_nursing(text: Str, expected: Str, listed: [Int]) {
  found = (outcome(text, specialties: []), converted(text).skipped.map(it => Int(it.line)))
  expect (text, found) == (text, ("{expected}", listed.list()))
}

// Putting `added` between `above` and `below` leaves every job as it was, and so every figure and
// verdict of every posting. Each of its dated lines is listed, with one of `reasons`.
pub fn expect_set_aside(above: Str, added: Str, below: Str, reasons: [Reason]) {
  text = "{above}{added}\n{below}"
  (before, after) = (converted("{above}{below}"), converted(text))
  expect (text, after.history.jobs) == (text, before.history.jobs)
  expect (text, after.history.tree) == (text, before.history.tree)
  expect (text, after.undated.size) == (text, before.undated.size)

  for index, line in added.lines() {
    number = above.count("\n") + 1 + index
    is_listed = after.skipped.any(it => it.line == number and reasons.has(it.reason))
    expect (text, is_listed or not line.contains("20")) == (text, true)
  }
}
