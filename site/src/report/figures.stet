// Writes credit as months.
import ../rules/job { full_month }
import ../rules/range { Range }

const tenth = full_month / 10

fn tenths(count: Int) -> Text {
  if count % 10 == 0 { "{count / 10}" } else { "{count / 10}.{count % 10}" }
}

// The least is rounded down, so that a figure never seems to reach a requirement that it misses.
pub fn least(credit: Range) -> Text { tenths(credit.low / tenth) }

pub fn most(credit: Range) -> Text {
  if credit.is_exact() { least(credit) } else { tenths(credit.high.ceil_div(tenth)) }
}

// Gives "24" or "18.5–24".
pub fn span(credit: Range) -> Text {
  if credit.is_exact() { least(credit) } else { "{least(credit)}–{most(credit)}" }
}

pub fn months(credit: Range) -> Text {
  "{span(credit)} {if span(credit) == "1" { "month" } else { "months" }}"
}

// How far along a scale a value is, for a style.
pub fn percent(part: Int, whole: Int) -> F64 { (10_000 * F64(part) / F64(whole)).round() / 100 }

expect months(Range(23_990, 24_010)) == "23.9–24.1 months"
expect months(Range.exactly(23_990)) == "23.9 months"
expect months(Range.exactly(1000)) == "1 month"
expect percent(1, 3) == 33.33
