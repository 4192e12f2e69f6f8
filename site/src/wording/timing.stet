// Reads when a change came, as in "since May 2021" or "until Dec 2021".
import ../rules/range { Range }
import ./clause { Place }
import ./cues { beginning_words, change_verbs, later_words, post_words }
import ./date
import ./scan { Scan }
import ./tokens { is_among }

// Each range has the months in which a date may be. What's new holds `from` one, what's old held
// `until` one, and what held `during` some months then gave way again.
pub type When = undated | from(Range) | until(Range) | during(start: Range, end: Range)

// The months in which its date may be, which a job has to have for the change to be within it.
pub table When.months(self) -> Range? {
  :undated => none
  :from(months) or :until(months) or :during(months, _) => months
}

// `place` is where the date is that `when` comes from. `end` is where the line says until when,
// which is the same place unless it has other dates too.
pub data Timing { when: When = :undated, place: Place? = none, end: Place? = none }

pub fn read(line: Scan, this_month: Int) -> Timing {
  ending = ending_in(line, this_month)
  dates = line.said.periods.first() else return ending
  at = line.find(it => line.is_dates(it)) else return Timing { end: ending.end }
  period = dates.value
  is_open = line.is_at(at, "since") or period.shape == :open_ended

  when: When = match period.shape {
    _ if is_for_a_time(line) or line.is_at(at - 1, "by") => :undated
    :within if line.is_at(at - 1, "after") => :from(period.start.plus(Range(0, 1)))
    :from_to | :ongoing if not is_open => :during(period.start, period.end)
    _ if is_open or gives_a_start(line, at) => :from(period.start)
    // "Part-time in 2021" may have ended at any time.
    else => :during(period.start, period.start.hull(Range.exactly(this_month)))
  }

  Timing { when, place: dates.place, end: ending.end }
}

const start_words = """
  {change_verbs} {beginning_words} {later_words} {post_words} effective starting beginning transfer
  licensed
  """

fn gives_a_start(line: Scan, dates_at: Int) -> Bool {
  line.said.says(start_words) or (line.is_at(dates_at - 2, "as") and line.is_at(dates_at - 1, "of"))
}

// A date with only an end, as in "until Dec 2021" or "left the ICU in 2021", isn't a period.
fn ending_in(line: Scan, this_month: Int) -> Timing {
  all = line.tokens
  for at, token in all {
    is_a_leaving = token.text == "in" and line.said.says("left")
    if not (is_a_leaving or is_among(token.text, "until till through thru before")) { continue }
    if line.is_dates(at) { continue }
    found = date.read(all, tokens.skip(all, at + 1, "the"), this_month / 12) else continue
    months = found.value.months_in(found.value.year else continue)
    last = if token.text == "before" { months.plus(Range.exactly(-1)) } else { months }
    end = Place { line: line.said.line, start: token.start, end: all[found.next - 1].end }
    return Timing { when: if is_a_leaving { :from(months) } else { :until(last) }, place: end, end }
  }

  Timing {}
}

// "Moved to the ER for 3 months" doesn't say when she came back.
pub fn is_for_a_time(line: Scan) -> Bool {
  line.said.length is some(length) and not follows_after(length.place, line)
}

// Whether it's something that came before the change, as in "after 2 years in med-surg".
pub fn follows_after(place: Place, line: Scan) -> Bool {
  line.tokens.any(it => it.text is "after" | "following" and it.start < place.start)
}
