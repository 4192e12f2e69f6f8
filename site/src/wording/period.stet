// Reads when a job began and ended, as in "summer 2019 – present".
import ../rules/range { Range }
import ./calendar
import ./date { Date }
import ./tokens { Found, Token, is_among, is_at, skip, text_at }

// A period that's `within` one date, such as "summer 2019", both began and ended in it. One that's
// `yearless`, such as "Jan 15 – Mar 20", can't be counted, and has its months in the year 0.
pub type Shape = from_to | within | ongoing | open_ended | yearless

pub const any_length = Range(1, 1200)

pub data Period { shape: Shape, start: Range, end: Range, length: Range = any_length }

// A month that's short by no more than this many days counts as whole.
const days_of_grace = 3

const connectors = "- > to through thru until till til"
const between_labels = ", ; | - • *"
pub const present_words = "present current currently now today ongoing date"

pub fn read(tokens: [Token], at: Int, this_month: Int) -> Found<Period>? {
  start_first(tokens, at, this_month)
    else end_first(tokens, at, this_month)
    else unlabeled(tokens, at, this_month)
}

// Where an end that stands by itself stops, as in "Dec 2021" or "Present".
pub fn after_end(tokens: [Token], at: Int, this_month: Int) -> Int? {
  if is_at(tokens, at, present_words) {
    at + 1
  } else {
    date.read(tokens, at, this_month / 12)?.next
  }
}

// Reads "Start date: 1/2020, End date: 12/2021" or "From: 1/2020 To: 12/2021".
fn start_first(tokens: [Token], at: Int, this_month: Int) -> Found<Period>? {
  first = try date.read(tokens, try after_label(tokens, at, "start from"), this_month / 12)
  last_at = try after_label(tokens, skip(tokens, first.next, between_labels), "end to")
  found = try up_to(tokens, first, last_at, this_month)

  // A bare "from" is as often a word of a sentence as a label.
  if is_at(tokens, at, "from") and first.first == at + 1 {
    found
  } else {
    Found { ..found, first: at }
  }
}

// Reads "End date: 12/2021, Start date: 1/2020".
fn end_first(tokens: [Token], at: Int, this_month: Int) -> Found<Period>? {
  if is_at(tokens, at, "to") and not is_at(tokens, at + 1, ":") { return none }
  last_at = try after_label(tokens, at, "end to")
  label_at = skip(tokens, try after_end(tokens, last_at, this_month), between_labels)
  first = try date.read(tokens, try after_label(tokens, label_at, "start from"), this_month / 12)
  Found { value: try up_to(tokens, first, last_at, this_month)?.value, first: at, next: first.next }
}

// With no colon, "to date" is an end and not a label.
fn after_label(tokens: [Token], at: Int, labels: Str) -> Int? {
  if not is_at(tokens, at, labels) { return none }
  is_to_date = is_at(tokens, at, "to") and not is_at(tokens, at + 2, ":")
  skip(tokens, at + 1, if is_to_date { ": -" } else { "date : -" })
}

fn unlabeled(tokens: [Token], at: Int, this_month: Int) -> Found<Period>? {
  first = try date.read(tokens, at, this_month / 12)
  closed = with_short_year(tokens, at, this_month / 12)

  // By itself, "2010-11" is two years, but in "2010-11 to 2012-03" it's November.
  with_end(tokens, first, this_month)
    else closed
    else with_unread_end(tokens, first, this_month)
    else without_end(tokens, first, this_month)
}

// A start whose end can't be read, as in "Jan 2020 – Presnt", may have run until today.
fn with_unread_end(tokens: [Token], first: Found<Date>, this_month: Int) -> Found<Period>? {
  if first.value.is_doubtful { return none }
  period = up_to_now(:open_ended, first.value, try first.value.year, this_month)
  Found { value: period, first: first.first, next: try after_unread_end(tokens, first) }
}

fn after_unread_end(tokens: [Token], first: Found<Date>) -> Int? {
  from = skip(tokens, first.next, "? ish")
  if is_at(tokens, from, "+ onward onwards") { return from + 1 }
  if is_at(tokens, from, "(")
      and is_at(tokens, from + 1, present_words)
      and is_at(tokens, from + 2, ")") {
    return from + 3
  }

  at = skip(tokens, from, "~ {connectors}")
  if at == from { return none }

  // In "2019 – 13 weeks", the figure isn't part of a date.
  next =
    tokens[at..].find_where(it => not is_part_of_a_date(it)).map(it => at + it) else tokens.size
  if tokens[at..next].any(
    it => is_month(it.text) or it.text == "?" or (it.kind == :number and it.text.size == 4)
  ) {
    return next
  }

  // Any other word may be a name, as in "May 2019 – Banner".
  word = text_at(tokens, at)
  is_an_end = is_among(word, "tbd tba unknown pres curr")
    or (word.size <= 8
      and ["pres", "pers", "cur"].any(it => word.starts_with(it))
      and word.ends_with("t"))
  if is_an_end { at + 1 } else { none }
}

fn is_month(word: Str) -> Bool { calendar.offset_named(word) is not none }

fn is_part_of_a_date(token: Token) -> Bool {
  token.kind == :number
    or is_month(token.text)
    or is_among(token.text, "- / . , ' ? ~ > the start beginning middle end of or ish {connectors}")
}

// Whether the date ends a period whose start can't be read, as in "Jan 202 – Dec 2021".
fn follows_an_unread_start(tokens: [Token], first: Int) -> Bool {
  var at = first - 1
  while at >= 0 and is_part_of_a_date(tokens[at]) { at -= 1 }

  // A "~" between the two has been read as part of the date.
  before = tokens[at + 1..first + 1]
  before.find_where(it => is_month(it.text)) is some(month)
    and before[month..].any(it => is_among(it.text, "~ {connectors}"))
}

fn with_end(tokens: [Token], first: Found<Date>, this_month: Int) -> Found<Period>? {
  up_to(tokens, first, try after_connector(tokens, first), this_month)
}

fn up_to(tokens: [Token], first: Found<Date>, last_at: Int, this_month: Int) -> Found<Period>? {
  if is_at(tokens, last_at, present_words) {
    period = up_to_now(:ongoing, first.value, try first.value.year, this_month)
    return Found { value: period, first: first.first, next: last_at + 1 }
  }

  // A misspelled month, as in "Jan 2020 – Febuary 2021", leaves at least its year.
  is_misspelled = first.value.offsets.is_exact() and tokens.get(last_at)?.kind == :word
  last = try (date.read(tokens, last_at, this_month / 12)
    else if is_misspelled { date.read(tokens, last_at + 1, this_month / 12) } else { none })
  if first.value.is_bare and last.value.is_bare {
    period = Period { shape: :yearless, start: first.value.offsets, end: last.value.offsets }
    return Found { value: period, first: first.first, next: last.next }
  }

  // In "Jan 5 – Mar 2020", the start may have lost its year.
  if first.value.is_bare and first.value.year is none and first.value.day is none { return none }
  end_year = try last.value.year

  // In "Nov–Feb 2020", November is in the year before.
  wraps = first.value.offsets.low > last.value.offsets.high
  start_year = first.value.year else (if wraps { end_year - 1 } else { end_year })
  Found {
    value: from_to(first.value, start_year, last.value, end_year),
    first: first.first,
    next: last.next,
  }
}

// Where the second date would begin, if what follows the first can join two.
fn after_connector(tokens: [Token], first: Found<Date>) -> Int? {
  at = first.next
  if is_at(tokens, first.first - 1, "between") and is_at(tokens, at, "and") { return at + 1 }

  label_at = skip(tokens, at, ", ; |")
  if is_at(tokens, label_at, "end") and is_at(tokens, label_at + 1, "date :") {
    return skip(tokens, label_at + 1, "date :")
  }

  // Two columns of a spreadsheet have only a tab between them.
  is_next_column = tokens.get(at)?.kind == :number and first.value.year is not none
  after = skip(tokens, at, connectors)
  if after > at or is_next_column { skip(tokens, after, "the") } else { none }
}

// Reads "2019–21".
fn with_short_year(tokens: [Token], at: Int, this_year: Int) -> Found<Period>? {
  if text_at(tokens, at).size != 4
      or not is_at(tokens, at + 1, "- /")
      or is_at(tokens, at + 3, "- / hours hrs weeks months") {
    return none
  }

  first = try text_at(tokens, at).to_int()
  last = try date.short_year(tokens, at + 2, this_year)
  if last <= first { return none }
  period = Period { shape: :from_to, start: year_months(first), end: year_months(last) }
  Found { value: period, first: at, next: at + 3 }
}

fn year_months(year: Int) -> Range { Range(12 * year, 12 * year + 11) }

// One date, whose meaning comes from the words around it.
fn without_end(tokens: [Token], found: Found<Date>, this_month: Int) -> Found<Period>? {
  year = try found.value.year
  before = found.first - 1
  if found.value.is_doubtful and text_at(tokens, before) != "since" { return none }

  if text_at(tokens, before) == "since" {
    // "Hasn't worked there since 2019" gives an end, and no start.
    phrase = tokens[..before].find_last_where(it => it.text is "," | ";" | ".") else 0
    if has_any(tokens[phrase..before], "not hasn haven") { return none }

    has_ended = has_any(tokens[found.next..], "left ended resigned quit until")
    return Found {
      value: up_to_now(
        if has_ended { :open_ended } else { :ongoing },
        found.value,
        year,
        this_month,
      ),
      first: before,
      next: found.next,
    }
  }

  has_loose_dash = text_at(tokens, found.next) == "-"
    and (found.next + 1 == tokens.size or is_at(tokens, found.next + 1, "? ) ,"))
  if has_loose_dash
      or has_any(tokens[..found.first], "from start started starting began hired joined") {
    return Found {
      value: up_to_now(:open_ended, found.value, year, this_month),
      first: found.first,
      next: found.next,
    }
  }

  if is_at(tokens, found.next + 1, "street avenue ave road rd blvd drive lane") { return none }

  // With only an end, there's no telling how long the job was.
  if has_any(tokens[..found.first], "until till through left ended before")
      or follows_an_unread_start(tokens, found.first) {
    return none
  }

  months = found.value.months_in(year)
  length = if found.value.day is none { any_length } else { Range(0, 1) }
  end = Range(months.low + length.low - 1, months.high)
  Found {
    value: Period { shape: :within, start: months, end, length },
    first: found.first,
    next: found.next,
  }
}

fn has_any(tokens: [Token], words: Str) -> Bool {
  words.words().list().any(word => tokens.any(token => token.text == word))
}

fn up_to_now(shape: Shape, first: Date, year: Int, this_month: Int) -> Period {
  start = start_months(first, year)
  earliest_end = if shape == :ongoing { this_month } else { min(start.low, this_month) }
  Period { shape, start, end: Range(earliest_end, this_month) }
}

fn from_to(first: Date, start_year: Int, last: Date, end_year: Int) -> Period {
  if first.day is some(first_day) and last.day is some(last_day) {
    return by_days(
      first.months_in(start_year).low,
      first_day,
      last.months_in(end_year).low,
      last_day,
    )
  }

  Period {
    shape: :from_to,
    start: start_months(first, start_year),
    end: end_months(last, end_year),
  }
}

// A month that was only partly worked may or may not count.
fn start_months(first: Date, year: Int) -> Range {
  is_partial = (first.day else 1) - 1 > days_of_grace
  first.months_in(year).plus(Range(0, if is_partial { 1 } else { 0 }))
}

fn end_months(last: Date, year: Int) -> Range {
  is_partial = 30 - (last.day else 30) > days_of_grace
  last.months_in(year).plus(Range(if is_partial { -1 } else { 0 }, 0))
}

// January 15 to April 14 touches four months, but is three long. So the length is counted in days,
// and those months are put where most of the work was.
fn by_days(first_month: Int, first_day: Int, last_month: Int, last_day: Int) -> Period {
  if (last_month, last_day) < (first_month, first_day) {
    return Period {
      shape: :from_to,
      start: Range.exactly(first_month),
      end: Range.exactly(min(last_month, first_month - 1)),
    }
  }

  days = 30 * (last_month - first_month) + min(last_day, 30) - min(first_day, 30) + 1
  length = Range((days + days_of_grace) / 30, max(1, (days - days_of_grace).ceil_div(30)))
  start = if first_day > 15 and first_month + length.high <= last_month {
    first_month + 1
  } else {
    first_month
  }

  Period {
    shape: :from_to,
    start: Range.exactly(start),
    end: length.plus(Range.exactly(start - 1)),
    length,
  }
}

// The lengths that the dates allow, or none if they run backward or have no year.
pub fn Period.possible_lengths(self) -> Range? {
  if @shape == :yearless { return none }
  @length.overlap(Range(@end.low - @start.high + 1, @end.high - @start.low + 1))
}

// From its earliest start to its latest end.
pub fn Period.months(self) -> Range { Range(@start.low, max(@start.low, @end.high)) }

// Takes in a length that's written beside the dates. If the two disagree, either may be right.
pub fn Period.lasting(self, length: Range) -> Period {
  possible = @possible_lengths() else return self
  if possible.overlap(length) is some(both) { return Period { ..self, length: both } }

  // A job that's too long for its one date began in it.
  end = @start.plus(length).plus(Range.exactly(-1))
  if @shape == :within { return Period { ..self, end, length } }
  Period { ..self, end: @end.hull(end), length: possible.hull(length) }
}
