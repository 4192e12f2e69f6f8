// Reads how much of full time a job was, as in "0.6 FTE", "24 hrs/wk" or "per diem".
import ../rules/job { full_month }
import ../rules/range { Range }
import ./limits
import ./tokens { Found, Token, is_among, is_at, skip, text_at, thousandths_at }

// A week is 40 hours, but three 12-hour shifts are full time for a nurse.
const load_of_an_hour = full_month / 40
pub const full_time_hours = 36

pub const full_time = Range.exactly(full_month)
pub const part_time_hours = Range(12, 32)
pub const per_diem_hours = Range(2, 24)

// Call and weekends may be all of a job's hours, or may come on top of them. "Contingent" is about
// the job only in its heading.
pub type Topic = job | call | weekends | status

// Words such as "part-time" are `vague`, and give way to a figure that's written beside them.
// Words such as "as needed" are as often said of a duty, and so are `doubtful` below a heading.
pub data Hours {
  load: Range,
  is_vague: Bool = false,
  is_doubtful: Bool = false,
  topic: Topic = :job,
}

fn capped(load: Int) -> Int {
  if load >= full_time_hours * load_of_an_hour { full_month } else { load }
}

pub fn load_of(weekly_hours: Int) -> Int { capped(weekly_hours * load_of_an_hour) }

// Gives "full time", "24 h a week" or "12–32 h a week".
pub fn describe(load: Range) -> Text {
  if load == full_time { return "full time" }
  if load.is_exact() { return "{weekly_hours(load.low)} h a week" }
  "{weekly_hours(load.low)}–{weekly_hours(load.high)} h a week"
}

fn weekly_hours(load: Int) -> Text {
  (F64(load) / F64(load_of_an_hour)).to_fixed(1).trim_suffix(".0")
}

// What several mentions of hours in one job come to.
pub fn combine(mentions: [Hours]) -> Range? {
  has_figure = mentions.any(it => not it.is_vague and it.load.low < full_month)
  var load: Range? = none
  for it in mentions {
    if not (it.is_vague and has_figure) { load = it.load.hull(load else it.load) }
  }

  load
}

pub fn read(tokens: [Token], at: Int) -> Found<Hours>? {
  if in_words(tokens, at) is some(words) { return words }
  var figure = try (after_label(tokens, at) else in_figures(tokens, at))
  figure.value.load = limits.widen(figure.value.load, any_hours.load, tokens, at, figure.next)
  figure
}

fn loosely(weekly_hours: Range) -> Hours {
  Hours { load: Range(load_of(weekly_hours.low), load_of(weekly_hours.high)), is_vague: true }
}

pub const part_time = loosely(part_time_hours)
pub const per_diem = loosely(per_diem_hours)

pub const any_hours = Hours { load: Range(per_diem.load.low, full_month) }

// Whatever the hours were while the work lasted, it may have lasted for little of the period.
const on_and_off = Hours { load: Range(0, full_month) }

// A phrase is written without its hyphens and slashes.
const phrases: List<(Hours, Str)> = [
  (Hours { load: full_time }, "full time, fulltime, f t, ft"),
  (Hours { load: Range.exactly(full_month / 2) }, "half time"),
  (part_time, "part time, parttime, p t, pt, weekends only, weekend option, job share"),
  (per_diem, "per diem, perdiem, prn, casual, once a week"),
  (Hours { ..per_diem, is_doubtful: true }, "as needed"),
  (Hours { ..per_diem, is_doubtful: true, topic: :call }, "on call"),
  (Hours { ..per_diem, topic: :weekends }, "every other weekend"),
  (Hours { ..per_diem, topic: :status }, "contingent"),
  (on_and_off, "on and off, off and on, seasonal, summers, contracts"),
  (Hours { ..on_and_off, is_doubtful: true }, "intermittent, intermittently"),
]

fn in_words(tokens: [Token], at: Int) -> Found<Hours>? {
  word = text_at(tokens, at)
  if word is "ft" | "pt" and not tokens[at].is_capitals { return none }

  // On a ward, PRN is also said of medicines.
  if word == "prn" and is_at(tokens, at + 1, "medication medications meds orders pain") {
    return none
  }

  if word == "pt" and is_listed_with_ot_or_inr(tokens, at) {
    return Found { value: Hours { ..part_time, is_doubtful: true }, first: at, next: at + 1 }
  }

  if baylor_at(tokens, at) == :schedule {
    return Found { value: part_time, first: at, next: at + 1 }
  }

  for (hours, list) in phrases {
    for phrase in list.split_text(", ") {
      if after_phrase(tokens, at, phrase) is some(next) {
        return Found { value: hours, first: at, next }
      }
    }
  }

  none
}

// The Baylor plan is weekend work, and Baylor is also a large employer.
type Baylor = schedule | employer | either

// Reads a word that may be hours, or may be part of the employer's name. It also finds hours that
// `read` can't put a figure on, so that they aren't taken for full time.
pub fn read_possible(tokens: [Token], at: Int) -> Found<Hours>? {
  if baylor_at(tokens, at) == :either { return Found { value: part_time, first: at, next: at + 1 } }
  Found { value: any_hours, first: at, next: try after_a_rate(tokens, at) }
}

pub const counted =
  "h hr hrs hour hours shift shifts day days night nights weekend weekends times once twice"

// Where words such as "twice a month", "hours per year" or "3/4 time" end.
fn after_a_rate(tokens: [Token], at: Int) -> Int? {
  if is_at(tokens, at, "hpw") { return at + 1 }
  is_a_fraction = is_at(tokens, at - 1, "/") and tokens[at].kind == :number
  if is_a_fraction and is_at(tokens, at + 1, "time") { return at + 2 }
  if not is_at(tokens, at, counted) or not is_at(tokens, at + 1, "/ a per each every") {
    return none
  }

  period_at = skip(tokens, at + 2, "other few two three four 2 3 4 6")
  if is_at(tokens, period_at, "week weeks wk month months mo quarter year yr") {
    period_at + 1
  } else {
    none
  }
}

fn baylor_at(tokens: [Token], at: Int) -> Baylor? {
  if text_at(tokens, at) != "baylor" { return none }
  schedule = "plan program shift shifts weekend weekends"
  if is_at(tokens, at - 1, schedule) or is_at(tokens, at + 1, schedule) { return :schedule }

  // In "Night shift (Baylor Health)", the name is the nearer word.
  (before, after) = (beside(tokens, at, -1), beside(tokens, at, 1))
  if is_among(after, "scott university college st medical health hospital") { return :employer }
  if is_among(before, schedule) or is_among(after, schedule) { :schedule } else { :either }
}

// The token one `step` away, or the next if a mark joins the two. A comma or a spaced dash doesn't.
fn beside(tokens: [Token], at: Int, step: Int) -> Str {
  mark = tokens.get(at + step) else return ""
  is_hyphen = mark.text == "-" and (mark.end == tokens[at].start or mark.start == tokens[at].end)
  text_at(tokens, at + if is_hyphen or mark.text is "/" | "(" { 2 * step } else { step })
}

// There PT is physical therapy or a blood test. In "PT, no OT", it's part-time with no overtime.
fn is_listed_with_ot_or_inr(tokens: [Token], pt_at: Int) -> Bool {
  joints = "/ , & + - and or"
  for at, token in tokens {
    if token.text is not ("ot" | "inr") { continue }
    (first, last) = (min(at, pt_at), max(at, pt_at))
    if last == first + 1 or (is_at(tokens, first + 1, joints) and is_at(tokens, last - 1, joints)) {
      return true
    }
  }

  false
}

fn after_phrase(tokens: [Token], from: Int, phrase: Str) -> Int? {
  var at = from
  for word in phrase.words() {
    if at > from { at = skip(tokens, at, "- /") }
    if text_at(tokens, at) != word { return none }
    at += 1
  }

  at
}

// Reads "FTE 0.6" or "Hours: 24".
fn after_label(tokens: [Token], at: Int) -> Found<Hours>? {
  figure_at = skip(tokens, at + 1, "per week / : = of")
  figure = Range.exactly(try thousandths_at(tokens, figure_at))
  if text_at(tokens, at) == "hours" and text_at(tokens, figure_at - 1) == ":" {
    return in_figures(tokens, figure_at) else by_hours(tokens, figure, at, figure_at)
  }

  if text_at(tokens, at) != "fte" { return none }
  next = skip(tokens, figure_at + 1, "%")
  by_share(if next > figure_at + 1 { scaled(figure, 1, 100) } else { figure }, at, next)
}

// "40 FTE" may be the staff that the nurse managed, and "FTE 50" may be half time.
fn by_share(load: Range, first: Int, next: Int) -> Found<Hours> {
  if load.high < 2 * full_month { return found(load, first, next) }
  Found { value: Hours { ..any_hours, is_doubtful: true }, first, next }
}

// Reads a figure, or two as in "24-32" or "24 or 32", and then what they count.
fn in_figures(tokens: [Token], at: Int) -> Found<Hours>? {
  first = try thousandths_at(tokens, at)
  second = if is_at(tokens, at + 1, "- to or and /") {
    thousandths_at(tokens, at + 2)
  } else {
    none
  }

  amount = Range.exactly(first).hull(Range.exactly(second else first))
  unit_at = limits.skip(tokens, if second is none { at + 1 } else { at + 3 })

  if is_at(tokens, unit_at, "fte") { return by_share(amount, at, unit_at + 1) }
  if is_at(tokens, unit_at, "%") and is_at(tokens, unit_at + 1, "fte time") {
    return found(scaled(amount, 1, 100), at, unit_at + 2)
  }

  // A share that stands by itself, as in "nights, 0.6" or "(50%)", is a share of full time.
  if is_at(tokens, unit_at, "%") and stands_alone(tokens, at, unit_at + 1) {
    return found(scaled(amount, 1, 100), at, unit_at + 1)
  }

  if amount.high < full_month and stands_alone(tokens, at, unit_at) and tokens[at].text.has('.') {
    return found(amount, at, unit_at)
  }

  if is_at(tokens, unit_at, "h hr hrs hour hours") { return by_hours(tokens, amount, at, unit_at) }
  by_shifts(tokens, Range.exactly(first), at, at + 1) else by_shifts(tokens, amount, at, unit_at)
}

fn stands_alone(tokens: [Token], first: Int, next: Int) -> Bool {
  tokens.get(first - 1)?.kind != :word and tokens.get(next)?.kind != :word
}

const longest_shift = 12_000  // Figures are in thousandths.

// `unit_at` is the last token before any "a week".
fn by_hours(tokens: [Token], hours: Range, first: Int, unit_at: Int) -> Found<Hours>? {
  load = scaled(hours, load_of_an_hour, 1000)
  if per_week(tokens, load, unit_at + 1) is some((weekly, next)) {
    return found(weekly, first, next)
  }

  // A bare "24 hrs" is taken as weekly, but "12 hr shifts" and "30 hours of CE" aren't.
  is_bare = if tokens.get(unit_at + 1)?.kind == :word {
    hours.low > longest_shift and is_at(tokens, unit_at + 1, "days nights evenings")
  } else {
    not is_at(tokens, unit_at + 1, "/")
  }

  if not is_bare or hours.high > 60_000 { return none }

  // "Nights (12 hours)" may give the length of a shift.
  found(if hours.high <= longest_shift { load.hull(full_time) } else { load }, first, unit_at + 1)
}

// Reads "3x12", "two 12-hour shifts a week" or "2 shifts a month". A shift is 8 to 12 hours.
fn by_shifts(tokens: [Token], shifts: Range, first: Int, from: Int) -> Found<Hours>? {
  length_at = skip(tokens, from, "x")
  length = if is_at(tokens, length_at, "8 10 12") {
    text_at(tokens, length_at).to_int()
  } else {
    none
  }

  noun_at = if length is none { from } else { skip(tokens, length_at + 1, "- s h hr hour") }
  after = skip(tokens, noun_at, "shift shifts day days night nights")
  load = scaled(
    Range(shifts.low * (length else 8), shifts.high * (length else 12)),
    load_of_an_hour,
    1000,
  )

  if after == from { return none }
  if per_week(tokens, load, after) is some((weekly, next)) { return found(weekly, first, next) }
  is_shorthand = length_at > from and length is not none and not is_at(tokens, after, "week weeks")
  if is_shorthand { found(load, first, after) } else { none }
}

// Reads "a week", "/month" or "biweekly", and gives what the load is each week.
fn per_week(tokens: [Token], load: Range, from: Int) -> (Range, Int)? {
  at = skip(tokens, from, ". / a per each every")
  match text_at(tokens, at) {
    "week" | "wk" if at > from => (load, at + 1)
    "weekly" => (load, at + 1)
    "biweekly" | "fortnight" | "pp" => (scaled(load, 1, 2), at + 1)
    "bi" if is_at(tokens, at + 2, "weekly") => (scaled(load, 1, 2), at + 3)
    "other" | "two" | "2" if at > from and is_at(tokens, at + 1, "week weeks") =>
      (scaled(load, 1, 2), at + 2)
    "pay" if is_at(tokens, at + 1, "period") => (scaled(load, 1, 2), at + 2)
    "month" | "mo" if at > from => (scaled(load, 12, 52), at + 1)
    "monthly" => (scaled(load, 12, 52), at + 1)
    else => none
  }
}

fn scaled(amount: Range, times: Int, divisor: Int) -> Range {
  Range(amount.low * times / divisor, amount.high * times / divisor)
}

fn found(load: Range, first: Int, next: Int) -> Found<Hours> {
  Found { value: Hours { load: Range(capped(load.low), capped(load.high)) }, first, next }
}
