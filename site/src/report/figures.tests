import ../rules/requirement { Judgment, Requirement }
import ./verdict

fn thousandths(figure: Str) -> Int {
  (whole, decimal) = figure.cut('.')
  "{whole}{decimal else "0"}00".to_int() else panic("it isn't a figure")
}

test "a span reads back as its least and its most, to within a tenth" (low: u16, more: u8) {
  credit = Range(low, Int(low) + more)
  text = span(credit)
  (first, second) = text.cut_text("–")
  expect 0 <= credit.low - thousandths(first) < 100
  expect (second is none) == (more == 0)
  if second is some(figure) { expect 0 <= thousandths(figure) - credit.high < 100 }
}

test "a most that's rounded up to what's needed isn't given as the reason for Not met" {
  for (high, expected) in [
    (23_900, "Even the highest reading gives only 23.9 of the 24 needed."),
    (23_950, "Even the highest reading falls just short of the 24 needed."),
  ] {
    judgment = Judgment { credit: Range(20_000, high), verdict: :not_met }
    expect verdict.explain(judgment, Requirement { months: 24 }, 0) == expected
  }
}

test "a posting's words name what's at half, unless any nursing will do" {
  posting = Requirement { months: 24, specialties: [:icu], at_half: [:step_down, :telemetry] }
  expect verdict.describe(posting) == "24 months of ICU, with Step-down or Telemetry at half"
  recent = Requirement { ..posting, within_years: 2 }
  expect verdict.describe(recent)
    == "24 months of ICU in the last 2 years, with Step-down or Telemetry at half"
  expect verdict.describe(recent.wanting([])) == "24 months of any nursing in the last 2 years"
}
