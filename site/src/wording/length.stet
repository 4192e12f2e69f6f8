// Reads how long a job lasted, in months, as in "13 weeks" or "2 yrs 3 mos".
import ../rules/range { Range }
import ./limits
import ./period { any_length }
import ./tokens { Found, Token, is_at, skip, thousandths_at }

pub fn read(tokens: [Token], at: Int) -> Found<Range>? {
  found = try (if is_at(tokens, at + 1, "- to or") {
    from_to(tokens, at) else one(tokens, at)
  } else {
    one(tokens, at)
  })

  // "13-week contracts" gives the length of each, and "2 years ago" gives none.
  if is_at(
    tokens,
    found.next,
    "contracts assignments placements rotations ago old orientation residency",
  ) {
    return none
  }

  if is_at(tokens, at - 1, "x every") { return none }
  Found { ..found, value: limits.widen(found.value, any_length, tokens, at, found.next) }
}

// Reads "6–8 months".
fn from_to(tokens: [Token], at: Int) -> Found<Range>? {
  low = try in_months(try thousandths_at(tokens, at), tokens, at + 3)
  high = try in_months(try thousandths_at(tokens, at + 2), tokens, at + 3)
  Found { value: low.hull(high), first: at, next: at + 4 }
}

fn one(tokens: [Token], at: Int) -> Found<Range>? {
  count = try thousandths_at(tokens, at)
  unit_at = skip(tokens, limits.skip(tokens, at + 1), "-")
  months = try in_months(count, tokens, unit_at)

  more_at = skip(tokens, unit_at + 1, "and ,")
  if is_years(tokens, unit_at)
      and is_months(tokens, more_at + 1)
      and thousandths_at(tokens, more_at) is some(more) {
    return Found { value: rounded(12 * count + more, 1000), first: at, next: more_at + 2 }
  }

  is_rough = is_at(tokens, at - 1, "about around approx approximately roughly almost nearly ~")
  length = if is_rough { Range(max(0, months.low - 1), months.high + 1) } else { months }
  Found { value: length, first: at, next: unit_at + 1 }
}

fn is_years(tokens: [Token], at: Int) -> Bool { is_at(tokens, at, "year years yr yrs") }

fn is_months(tokens: [Token], at: Int) -> Bool { is_at(tokens, at, "month months mo mos") }

fn in_months(thousandths: Int, tokens: [Token], unit_at: Int) -> Range? {
  if thousandths == 0 { return none }
  if is_at(tokens, unit_at, "week weeks wk wks") { return rounded(3 * thousandths, 13_000) }
  if is_months(tokens, unit_at) { return rounded(thousandths, 1000) }
  if not is_years(tokens, unit_at) { return none }

  // People round to whole years, so "2 years" may be half a year either way.
  months = rounded(12 * thousandths, 1000)
  if thousandths % 1000 == 0 { months.plus(Range(-6, 6)) } else { months }
}

fn rounded(amount: Int, divisor: Int) -> Range { Range(amount / divisor, amount.ceil_div(divisor)) }

fn months(text: Str) -> Range? {
  line = tokens.of(text)
  tokens.find_all(line, at => read(line, at)).first()?.value
}

test "a length is read in months" {
  expect months("13 weeks") == Range.exactly(3)
  expect months("a 26-week contract") == Range.exactly(6)
  expect months("8 wks") == Range(1, 2)
  expect months("six months") == Range.exactly(6)
  expect months("about 6 months") == Range(5, 7)
  expect months("6-8 months") == Range(6, 8)
  expect months("2 yrs 3 mos") == Range.exactly(27)
  expect months("1.5 years") == Range.exactly(18)
  expect months("2 years") == Range(18, 30)
}

test "what isn't the job's length is passed over" {
  for text in [
    "several 13-week contracts",
    "2 years ago",
    "36 hours a week",
    "12-week orientation",
  ] {
    expect (text, months(text)) == (text, none)
  }
}
