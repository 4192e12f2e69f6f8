// Reads one date, however loose, as the months that it could mean.
import ../rules/range { Range }
import ./calendar
import ./tokens { Found, Token, is_at, skip, text_at }

// `offsets` counts months from the January of `year`. The year may be left to the other end of a
// period, as in "Jan–Apr 2020". A date such as "3/19" or "Mar 19" `is_doubtful`, since by itself it
// may be no date at all. One that `is_bare` has just a month's name and a number that could be a
// day.
pub data Date {
  year: Int?,
  offsets: Range,
  day: Int? = none,
  is_doubtful: Bool = false,
  is_bare: Bool = false,
}

const first_year = 1960

// A year further ahead than this is taken for some other number.
const years_ahead = 5

const whole_year = Range(0, 11)

pub fn Date.months_in(self, year: Int) -> Range { @offsets.plus(Range.exactly(12 * year)) }

pub fn read(tokens: [Token], at: Int, this_year: Int) -> Found<Date>? {
  first = try read_one(tokens, at, this_year)
  with_alternative(tokens, first, this_year) else first
}

// Reads a text that's nothing but one month or one year, such as "Mar 2020", "3/2020" or "2020".
pub fn month_or_year(text: Str, this_year: Int) -> Range? {
  all = tokens.of(text)
  found = try read(all, 0, this_year)
  date = found.value
  is_plain = found.next == all.size and date.day is none and not (date.is_doubtful or date.is_bare)
  if not is_plain or not (date.offsets.is_exact() or date.offsets == whole_year) { return none }
  date.months_in(try date.year)
}

// Reads on through "2019 or 2020", "Jan or Feb 2020" or "spring/summer 2019".
fn with_alternative(tokens: [Token], first: Found<Date>, this_year: Int) -> Found<Date>? {
  joint = try tokens.get(first.next)
  is_or = joint.text == "or" and not joint.is_capitals
  if not is_or and not (joint.text == "/" and first.value.year is none) { return none }
  second = try read_one(tokens, first.next + 1, this_year)
  year = try second.value.year

  // In "Dec/Jan 2020", December is in the year before.
  wraps = first.value.offsets.low > second.value.offsets.high
  years_apart = (first.value.year else (if wraps { year - 1 } else { year })) - year
  offsets = second.value.offsets.hull(first.value.months_in(years_apart))
  Found {
    value: Date { ..second.value, offsets, day: none },
    first: first.first,
    next: second.next,
  }
}

fn read_one(tokens: [Token], at: Int, this_year: Int) -> Found<Date>? {
  from = skip(tokens, at, "about around approx approximately roughly circa ~")
  is_rough = from > at
  start = if is_rough { skip(tokens, from, ".") } else { from }
  var found = try (in_figures(tokens, start, this_year) else in_words(tokens, start, this_year))
  found.first = at
  if is_rough {
    slack = if found.value.offsets == whole_year { 6 } else { 1 }
    found.value.offsets = found.value.offsets.plus(Range(-slack, slack))
    found.value.day = none
  }

  found
}

fn small_number(tokens: [Token], at: Int, most: Int) -> Int? {
  text = text_at(tokens, at)
  number = try text.parse_digits(10)
  if text.size <= 2 and 1 <= number <= most { number } else { none }
}

fn long_year(tokens: [Token], at: Int, this_year: Int) -> Int? {
  year = try text_at(tokens, at).parse_digits(10)
  if first_year <= year <= this_year + years_ahead { year } else { none }
}

pub fn short_year(tokens: [Token], at: Int, this_year: Int) -> Int? {
  text = text_at(tokens, at)
  if text.size != 2 { return none }
  digits = try text.parse_digits(10)
  year = if 2000 + digits <= this_year + years_ahead { 2000 + digits } else { 1900 + digits }
  if year >= first_year { year } else { none }
}

// Reads "2019" or "'19".
fn year_at(tokens: [Token], at: Int, this_year: Int) -> Found<Int>? {
  if text_at(tokens, at) == "'" {
    return Found { value: try short_year(tokens, at + 1, this_year), first: at, next: at + 2 }
  }

  Found { value: try long_year(tokens, at, this_year), first: at, next: at + 1 }
}

// Whether the token is a mark with no space on either side, as in "2019-03" but not "2019 - 03".
fn is_joint(tokens: [Token], at: Int) -> Bool {
  is_at(tokens, at, "/ - .")
    and at + 1 < tokens.size
    and tokens[at - 1].end == tokens[at].start
    and tokens[at].end == tokens[at + 1].start
}

fn in_month(year: Int, month: Int, day: Int? = none) -> Date {
  Date { year, offsets: Range.exactly(month - 1), day }
}

// Reads "2019-03", "2019-03-15", "3/2019", "3/19" or "3/15/2019".
fn in_figures(tokens: [Token], at: Int, this_year: Int) -> Found<Date>? {
  if not is_joint(tokens, at + 1) { return none }
  has_three_parts = is_joint(tokens, at + 3) and tokens[at + 3].text == tokens[at + 1].text

  if long_year(tokens, at, this_year) is some(year) {
    // In "2019-03/2020" or "2019-3 months", the number belongs to what follows.
    is_a_count = is_at(tokens, at + 3, "year years yr yrs month months mo mos week weeks wk wks x")
    if is_a_count or (text_at(tokens, at + 3) == "/" and not has_three_parts) { return none }

    month = try small_number(tokens, at + 2, 12)
    day = if has_three_parts { small_number(tokens, at + 4, 31) } else { none }
    return Found {
      value: in_month(year, month, day),
      first: at,
      next: at + if day is none { 3 } else { 5 },
    }
  }

  first = try small_number(tokens, at, 31)
  if has_three_parts and small_number(tokens, at + 2, 31) is some(second) {
    year = try (long_year(tokens, at + 4, this_year) else short_year(tokens, at + 4, this_year))

    // The month comes first, as it does in the United States, unless it can't.
    (month, day) = if first <= 12 { (first, second) } else { (second, first) }
    return if month <= 12 {
      Found { value: in_month(year, month, day), first: at, next: at + 5 }
    } else {
      none
    }
  }

  if first > 12 { return none }
  if long_year(tokens, at + 2, this_year) is some(year) {
    return Found { value: in_month(year, first), first: at, next: at + 3 }
  }

  if tokens[at + 1].text != "/" { return none }
  date = Date { ..in_month(try short_year(tokens, at + 2, this_year), first), is_doubtful: true }
  Found { value: date, first: at, next: at + 3 }
}

// Reads "2019", "early 2019", "summer of 2019", "Q3 '19", "March 15, 2019" and their like.
fn in_words(tokens: [Token], at: Int, this_year: Int) -> Found<Date>? {
  // In "late summer", the finer word is passed over, which can only widen the date.
  finer = skip(tokens, at + 1, "-")
  start = if is_at(tokens, at, "early mid late") and part_of_year(tokens, finer) is not none {
    finer
  } else {
    at
  }

  part = part_of_year(tokens, start) else {
    year = try year_at(tokens, at, this_year)
    return Found {
      value: Date { year: year.value, offsets: whole_year },
      first: at,
      next: year.next,
    }
  }

  var found = with_year(tokens, part, this_year)
  found.first = at
  if text_at(tokens, start) == "winter" and found.value.year is not none {
    widen_winter(tokens, edit found, this_year)
  }

  found
}

fn with_year(tokens: [Token], part: Found<Date>, this_year: Int) -> Found<Date> {
  after = skip(tokens, part.next, ". , of")
  is_hyphenated = is_joint(tokens, part.next) and part.value.day is none
  if year_at(tokens, if is_hyphenated { part.next + 1 } else { after }, this_year) is some(year) {
    return Found {
      ..part,
      value: Date { ..part.value, year: year.value, is_doubtful: false },
      next: year.next,
    }
  }

  if part.value.day is not none {
    date = Date { ..part.value, is_bare: true }
    return Found { ..part, value: date, next: skip(tokens, part.next, ".") }
  }

  if not part.value.offsets.is_exact() { return part }

  number_at = if is_hyphenated { part.next + 1 } else { after }
  is_bare = text_at(tokens, number_at) == "00" or small_number(tokens, number_at, 31) is not none
  next = skip(tokens, number_at + 1, "st nd rd th")

  // With no year after it, the number in "Mar 19" may be the year.
  if next == after + 1 and short_year(tokens, after, this_year) is some(year) {
    return Found { ..part, value: Date { ..part.value, year, is_doubtful: true, is_bare }, next }
  }

  // In "Jan-3/2020", the number begins another date.
  if not is_bare or is_at(tokens, next, "/") { return part }
  Found { ..part, value: Date { ..part.value, is_bare }, next }
}

// "Winter 2019" may be the one that began in 2018 or the one that began in 2019, and
// "winter 2019–20" says which.
fn widen_winter(tokens: [Token], edit found: Found<Date>, this_year: Int) {
  next_year = found.value.year.map(year => year + 1)
  second =
    long_year(tokens, found.next + 1, this_year) else short_year(tokens, found.next + 1, this_year)
  if is_joint(tokens, found.next) and second == next_year {
    found.value.offsets = Range(11, 13)
    found.next += 2
  } else {
    found.value.offsets = Range(-1, 13)
  }
}

table offsets_named(word: Str) -> Range? {
  "spring"               => Range(2, 4)
  "summer"               => Range(5, 7)
  "fall" or "autumn"     => Range(8, 10)
  "winter"               => Range(-1, 1)
  "early" or "beginning" => Range(0, 3)
  "mid" or "middle"      => Range(4, 7)
  "late" or "end"        => Range(8, 11)
  else                   => none
}

// Reads a date up to its year.
fn part_of_year(tokens: [Token], at: Int) -> Found<Date>? {
  word = text_at(tokens, at)
  if offsets_named(word) is some(offsets) {
    return Found { value: Date { year: none, offsets }, first: at, next: at + 1 }
  }

  if word == "q" and small_number(tokens, at + 1, 4) is some(quarter) {
    offsets = Range(3 * quarter - 3, 3 * quarter - 1)
    return Found { value: Date { year: none, offsets }, first: at, next: at + 2 }
  }

  // The day may come first, as in "15 March 2019".
  month_at = skip(tokens, at + 1, "st nd rd th")
  if small_number(tokens, at, 31) is some(day)
      and calendar.offset_named(text_at(tokens, month_at)) is some(offset) {
    return Found {
      value: Date { year: none, offsets: Range.exactly(offset), day },
      first: at,
      next: month_at + 1,
    }
  }

  offsets = Range.exactly(try calendar.offset_named(word))
  day_at = skip(tokens, at + 1, ".")
  after_day = skip(tokens, day_at + 1, "st nd rd th")
  day = if has_year_soon(tokens, after_day) { small_number(tokens, day_at, 31) } else { none }
  Found {
    value: Date { year: none, offsets, day },
    first: at,
    next: if day is none { at + 1 } else { after_day },
  }
}

// A number after a month is a day if a year follows, as in "Jan 6, 2020" or "Jan 6 – Apr 4, 2020".
fn has_year_soon(tokens: [Token], at: Int) -> Bool {
  other = skip(tokens, at, "- to through thru until")
  if calendar.offset_named(text_at(tokens, other)) is none {
    return looks_like_a_year(tokens, skip(tokens, at, ","))
  }

  other_day = skip(tokens, other + 1, ".")
  small_number(tokens, other_day, 31) is not none
    and looks_like_a_year(tokens, skip(tokens, other_day + 1, "st nd rd th ,"))
}

// As "2020" and "'20" do.
fn looks_like_a_year(tokens: [Token], at: Int) -> Bool {
  (digits_at, size) = if text_at(tokens, at) == "'" { (at + 1, 2) } else { (at, 4) }
  text_at(tokens, digits_at).size == size and tokens[digits_at].kind == :number
}
