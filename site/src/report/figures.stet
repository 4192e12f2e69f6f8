// Writes credit as months.
import ../rules/job { full_month }
import ../rules/range { Range }

const tenth = full_month / 10

// How a number of tenths of a month is written.
pub spec fn written(count: Int) -> [u8] {
  whole = signed_decimal(count / 10)
  if count % 10 == 0 { whole } else { whole + ".".bytes + signed_decimal(count % 10) }
}

fn tenths(count: Int) -> Text {
  claim result.bytes == written(count)

  if count % 10 == 0 { "{count / 10}" } else { "{count / 10}.{count % 10}" }
}

// The least and the most as they're shown, in tenths of a month.
pub fn rounded(credit: Range) -> Range {
  require credit.low >= 0
  claim 100 * result.low <= credit.low < 100 * (result.low + 1)
  claim if credit.low == credit.high {
    result.high == result.low
  } else {
    100 * (result.high - 1) < credit.high <= 100 * result.high
  }

  // The least never seems to reach a requirement that it misses, and neither figure seems to miss
  // one that it reaches.
  claim every needed: Int {
    (result.low >= 10 * needed) == (credit.low >= needed * full_month)
      and (result.high >= 10 * needed or credit.high < needed * full_month)
  }

  low = credit.low / tenth
  Range(low, if credit.is_exact() { low } else { credit.high.ceil_div(tenth) })
}

pub fn least(credit: Range) -> Text {
  claim result.bytes == written(rounded(credit).low)

  tenths(rounded(credit).low)
}

pub fn most(credit: Range) -> Text {
  claim result.bytes == written(rounded(credit).high)

  tenths(rounded(credit).high)
}

// Gives "24" or "18.5–24".
pub fn span(credit: Range) -> Text {
  spec shown = rounded(credit)
  claim result.bytes
    == if credit.low == credit.high {
      written(shown.low)
    } else {
      written(shown.low) + "–".bytes + written(shown.high)
    }

  if credit.is_exact() { least(credit) } else { "{least(credit)}–{most(credit)}" }
}

pub fn months(credit: Range) -> Text {
  "{span(credit)} {if span(credit) == "1" { "month" } else { "months" }}"
}

// How far along a scale a value is, for a style.
pub fn percent(part: Int, whole: Int) -> F64 { (10_000 * F64(part) / F64(whole)).round() / 100 }

expect months(Range(23_990, 24_010)) == "23.9–24.1 months"
expect months(Range.exactly(23_990)) == "23.9 months"
expect months(Range.exactly(1000)) == "1 month"
expect percent(1, 3) == 33.33
