// Helpers for the tests in this folder, which go from a pasted history to its verdict.
import ../report/figures
import ../report/verdict
import ../rules/requirement { Judgment, Requirement }
import ../stages/conversion { Conversion }

const this_month = 12 * 2027

pub fn converted(text: Str) -> Conversion { conversion.convert(text, this_month) }

// The posting is 24 months of ICU, at any time.
pub fn judged(text: Str) -> Judgment {
  found = converted(text)
  posting = Requirement { months: 24, specialties: [:icu] }
  verdict.judge(posting, found.history, found.undated, this_month)
}

// Gives "Not settled, 6–24 months".
pub fn outcome(text: Str) -> Text {
  judgment = judged(text)
  "{verdict.title(judgment.verdict)}, {figures.months(judgment.credit)}"
}

// A failure shows the history.
pub fn expect_outcome(text: Str, expected: Str) {
  expect "{text} is {outcome(text)}" == "{text} is {expected}"
}

// Lets a generated number choose from a list.
pub fn pick(choices: [Str], number: u8) -> Str { choices[Int(number) % choices.size] }
