// Reads a line that tells of a change of unit, title or hours, as "Transferred to ER in 2021" does.
// Each word up to the change has to be a known one, so that no duty is taken for a change.
import ../rules/range { Range }
import ./clause { Clause, Place, Quote }
import ./cues { beginning_words, change_verbs, later_words }
import ./date
import ./hours { Hours }
import ./names
import ./title_words
import ./tokens { Token, is_among, is_at, text_at }
import ./vocabulary { Term }

// The units, titles and hours that a line gives for one side of a change.
pub data Work { terms: List<Quote<Term>> = [], hours: List<Quote<Hours>> = [] }

// Each range has the months in which a date may be. What's new holds `from` one, what's old held
// `until` one, and what held `during` some months then gave way again.
pub type When = undated | from(Range) | until(Range) | during(start: Range, end: Range)

// A line opens with a word for a `change`, with one for how the job began, or with neither.
pub type Opener = change | beginning | bare

pub data Transition {
  before: Work,
  after: Work,
  when: When,
  opener: Opener,
  is_a_move: Bool,  // Its unit is what's new, and isn't just where a new rank or new hours are.
  is_a_new_rn: Bool,  // Being an RN is what's new.
  is_a_promotion: Bool,  // Its title counts as Other nursing, but she may have stayed in her unit.
  employers: List<Text>,
}

// With these, a unit is where she went.
const move_verbs = "transferred transfered moved switched transitioned reassigned returned joined"

pub const subject_words =
  "i he she they was were has have had been got and in on as of at the effective"

// A change may follow one of these, as in "Passed the NCLEX and was promoted to RN".
const milestones = "passed earned completed obtained finished graduated"
const post_words = "position job role post"

const plain_words = """
  {clause.schedule_words} {names.unit_words} {change_verbs} {beginning_words} {later_words}
  {subject_words} {title_words.ranks} into out within another internally new grad permanent my her his
  starting beginning thru served nursing certified licensed school {milestones} {post_words}
  accepted took transfer
  """

// With these a line is about call or weekends, or may be about work on the side.
const side_words = "call weekend weekends baylor also instructor volunteer teacher mentor"

// With these, the work in a unit may have been only a duty.
const passing_words = """
  temporarily temporary briefly occasionally sometimes needed prn during surge cover covering
  coverage help helping assist assisting float floating
  """

// `whole` has the clause's own tokens.
pub fn read(said: Clause, whole: [Token], this_month: Int) -> Transition? {
  if may_be_something_else(said, whole) { return none }
  verb_at = whole.find_where(it => is_among(it.text, change_verbs)) else 0
  line = whole[if is_at(whole, 0, milestones) { verb_at } else { 0 }..]
  (when, dates) = dating(said, line, this_month)
  opener = opener_of(said, line, dates)
  is_told = opener != :bare or when != :undated or said.says(later_words) or says_at_first(line)
  if not is_told { return none }
  if opener == :bare
      and said.describes_a_duty()
      and not (said.says("as") or said.is_only_about_hours()) {
    return none
  }

  end = ending(said, line, this_month).1
  employers = employers_of(said, whole, end)
  var sides = try sides_of(said, line, dates, end, employers, opener)
  if sides.before.is_empty() and sides.after.is_empty() { return none }

  // In "Transferred to ICU, where she won an award in 2022", the date isn't the move's.
  is_its_date = dates is some(place)
    and (line.get(sides.next) is none
      or place.start < line[sides.next].start
      or is_at(line, sides.next - 1, "after"))
  var own: When = if is_its_date { when } else { :undated }
  if own is :until(_) and opener == :change { own = :undated }
  if own == :undated and opener == :bare and dates is not none { return none }

  is_of_the_past =
    own is :until(_) or (own == :undated and (opener == :beginning or says_at_first(line)))
  if is_of_the_past and sides.before.is_empty() {
    sides.before = replace(edit sides.after, Work {})
  }

  has_rank = has_a_rank(said, line)
  if opener == :bare and has_rank and not said.hours.is_empty() { return none }
  is_plain_rn = not has_rank
    and (said.says("promoted advanced") or (not said.has_unit() and said.hours.is_empty()))
  Transition {
    is_a_new_rn: sides.after.has(:nurse) and (is_plain_rn or sides.before.has(:other_role)),
    is_a_promotion: is_a_promotion(sides.after, line),
    before: sides.before,
    after: sides.after,
    when: own,
    opener,
    is_a_move: said.says("transferred moved")
      or (said.hours.is_empty() and (said.says(move_verbs) or not has_rank)),
    employers,
  }
}

// A school is no employer, and nor is the month of an `end`, which stays in the line's title.
fn employers_of(said: Clause, line: [Token], end: Place?) -> List<Text> {
  others = line.filter(it => not (is_studied(said, it) or end?.has(it.start) == true))
  names.of_employers(said.title)
    .filter(word => others.any(it => it.text == word) and not is_among(word, "{plain_words} while"))
}

pub fn Transition.is_at_the_employer_of(self, heading: [Clause]) -> Bool {
  @employers.all(word => heading.any(it => it.words.has(word)))
}

pub fn Work.is_empty(self) -> Bool { @terms.is_empty() and @hours.is_empty() }

pub fn Work.add(edit self, other: Work) {
  @terms.extend(other.terms)
  @hours.extend(other.hours)
}

pub fn Work.plus(self, other: Work) -> Work {
  Work { terms: @terms + other.terms, hours: @hours + other.hours }
}

fn Work.has(self, term: Term) -> Bool { @terms.any(it => it.value == term) }

// The months in which its date may be, which a job has to have for the change to be within it.
pub table When.months(self) -> Range? {
  :undated => none
  :from(months) or :until(months) or :during(months, _) => months
}

// "Went part-time after maternity leave" is a change, but any other line with a leave is the
// leave's.
fn may_be_something_else(said: Clause, line: [Token]) -> Bool {
  (said.terms.is_empty() and said.hours.is_empty())
    or said.periods.size > 1
    or said.periods.any(it => it.value.possible_lengths() is none)
    or said.terms.any(it => it.value == :leave and not comes_after(it.place, line))
    or said.says(side_words)
    or (said.has_unit() and line.any(it => is_in_passing(it, said)))
    or said.hours.any(it => it.value.topic != :job)
    or not said.possible_hours.is_empty()
}

// The "surge" of "Med Surge" is only a spelling.
fn is_in_passing(word: Token, said: Clause) -> Bool {
  is_among(word.text, passing_words) and not said.terms.any(it => is_within(it.place, word))
}

fn is_within(place: Place, token: Token) -> Bool { place.has(token.start) }

fn is_studied(said: Clause, token: Token) -> Bool {
  said.studies.any(it => is_within(it.place, token))
}

fn comes_after(place: Place, line: [Token]) -> Bool {
  line.any(it => it.text is "after" | "following" and it.start < place.start)
}

// "Moved to the ER for 3 months" doesn't say when she came back.
fn is_for_a_time(said: Clause, line: [Token]) -> Bool {
  said.length is some(length) and not comes_after(length.place, line)
}

fn opener_of(said: Clause, line: [Token], dates: Place?) -> Opener {
  at = line.find_where(it => {
    it.kind == :word
      and not is_among(it.text, "{subject_words} {later_words}")
      and not (dates is some(place) and is_within(place, it))
      and not is_studied(said, it)
  }) else return :bare

  has_a_span = said.length is not none or is_at(line, at + 1, "year few several")
  match line[at].text {
    "first" if has_a_span => :beginning
    "last" if has_a_span => :change
    _ if is_for_a_time(said, line) => :bare
    "accepted" | "took" if said.says(post_words) => :change
    "transfer" if is_at(line, at + 1, "to") => :change
    "licensed" if is_at(line, at + 1, "as") => :change
    word if is_among(word, beginning_words) => :beginning
    word if is_among(word, change_verbs) => :change
    else => :bare
  }
}

fn says_at_first(line: [Token]) -> Bool {
  line.find_where(it => it.text == "first") is some(at) and is_at(line, at - 1, "at")
}

fn has_a_rank(said: Clause, line: [Token]) -> Bool {
  said.says(title_words.ranks)
    or said.has(:unit(:other_nursing))
    or (line.find_where(it => it.text is "rn" | "nurse") is some(at)
      and is_at(line, at + 1, "2 3 4"))
}

// "Became a nurse educator" is one. "Switched to endoscopy" names only a unit, and "Promoted to ER
// nurse manager" says which she was in.
fn is_a_promotion(work: Work, line: [Token]) -> Bool {
  units = work.terms.filter(is_a_unit)
  post = units.first() else return false
  verb = line.last_where(
    it => it.start < post.place.start and is_among(it.text, change_verbs)
  )?.text else ""
  is_a_title = work.has(:nurse)
    or is_among(verb, "promoted promotion advanced became")
    or line.any(it => is_within(post.place, it) and it.text is "nurse" | "manager")
  is_a_title
    and units.all(it => it.value == :unit(:other_nursing))
    and not is_among(verb, "transferred transfered moved left")
}

// Also gives where the date is.
fn dating(said: Clause, line: [Token], this_month: Int) -> (When, Place?) {
  dates = said.periods.first() else return ending(said, line, this_month)
  at = line.find_where(it => is_within(dates.place, it)) else return (:undated, none)
  (period, is_open) = (dates.value, is_at(line, at, "since") or dates.value.shape == :open_ended)
  is_a_start = is_open
    or said.says(
      "{change_verbs} {beginning_words} {later_words} {post_words} effective starting beginning transfer licensed"
    )
    or (is_at(line, at - 2, "as") and is_at(line, at - 1, "of"))

  when: When = match period.shape {
    _ if is_for_a_time(said, line) or is_at(line, at - 1, "by") => :undated
    :within if is_at(line, at - 1, "after") => :from(period.start.plus(Range(0, 1)))
    :from_to | :ongoing if not is_open => :during(period.start, period.end)
    _ if is_a_start => :from(period.start)
    // "Part-time in 2021" may have ended at any time.
    else => :during(period.start, period.start.hull(Range.exactly(this_month)))
  }

  (when, dates.place)
}

// A date with only an end, as in "until Dec 2021" or "left the ICU in 2021", isn't a period.
fn ending(said: Clause, line: [Token], this_month: Int) -> (When, Place?) {
  for at, token in line {
    is_a_leaving = token.text == "in" and said.says("left")
    if not (is_a_leaving or is_among(token.text, "until till through thru before")) { continue }
    if said.periods.any(it => is_within(it.place, token)) { continue }
    found = date.read(line, tokens.skip(line, at + 1, "the"), this_month / 12) else continue
    months = found.value.months_in(found.value.year else continue)
    last = if token.text == "before" { months.plus(Range.exactly(-1)) } else { months }
    return (
      if is_a_leaving { :from(months) } else { :until(last) },
      Place { line: said.line, start: token.start, end: line[found.next - 1].end },
    )
  }

  (:undated, none)
}

// The words from `next` on aren't part of the change, but give a reason or go on to something else.
data Sides { before: Work = Work {}, after: Work = Work {}, next: Int = 0 }

// `end` is where the line says until when, which may be beside other `dates`.
fn sides_of(
  said: Clause,
  line: [Token],
  dates: Place?,
  end: Place?,
  employers: [Text],
  opener: Opener,
) -> Sides? {
  var sides = Sides {}, earlier = Work {}
  var is_old = false, is_dated = false, has_changed = false, follows_work = false
  var is_linked = opener == :bare or said.says("became joined left initially originally")
  for at, token in line {
    edit side = if is_old { sides.before } else { sides.after }
    term = said.terms.first_where(it => is_within(it.place, token))
    mention = said.hours.first_where(it => is_within(it.place, token))
    is_work = mention is not none or term?.value is some(:unit(_) | :nurse | :other_role)

    if end is some(place) and is_within(place, token) {
      // In "Full-time until 2021, then per diem", the rest of the line is about what came next.
      if token.end == place.end and is_at(line, at + 1, ", ; {later_words}") {
        sides.before.add(replace(edit sides.after, Work {}))
      }
    } else if dates is some(place) and is_within(place, token) {
      is_dated = true
    } else if said.length is some(length) and is_within(length.place, token) {
      // It's the span of "First two years in med-surg".
    } else if is_studied(said, token) {
      // A change may follow it.
    } else if mention is some(given) {
      // "Reduced per diem shifts" may be a manager's duty.
      if not (is_linked or opener == :beginning or said.says("went returned switched last")) {
        return none
      }

      if is_old and from_one_to_another(given, line, at) is some((old, new)) {
        sides.before.hours.push(old)
        sides.after.hours.push(new)
      } else if given.place.start == token.start {
        side.hours.push(given)
      }
    } else if is_work and term is some(given) {
      if not is_linked { return none }
      side.terms.push_unique(given)
    } else if is_among(token.text, later_words) and is_dated and not sides.after.is_empty() {
      break
    } else if is_among(
      token.text,
      if has_changed { later_words } else { "{later_words} {change_verbs}" },
    ) {
      // In "Started in med-surg, then moved to ICU", what's been read so far came before.
      if not sides.after.is_empty() and is_dated { return none }
      earlier.add(replace(edit sides.after, Work {}))
      has_changed = is_among(token.text, change_verbs)
    } else if token.kind == :word
        and not (is_plain(line, at, term?.value) or employers.has(token.text)) {
      // "Went to ER codes" is a duty, and so may be whatever goes on with no word for a change.
      gives_a_reason = is_among(token.text, "while due because")
      is_loose = opener == :bare or (said.has_unit() and said.says("went"))
      if (follows_work or is_loose) and not gives_a_reason { return none }
      break
    }

    is_a_date_next = dates is some(place) and place.start == line.get(at + 1)?.start
    match token.text {
      _ if mention is not none or is_studied(said, token) => {}
      "from" | "out" | "left" | "after" => is_old = not is_a_date_next
      "to" | "into" => is_old = false
      "for" if said.says("left") => is_old = false
      else => {}
    }

    // "Increased hours in the ER" isn't a move there.
    may_be_in = opener != :change or not sides.after.is_empty() or said.says("{post_words} last")
    is_linked = is_linked
      or is_among(
        token.text,
        if may_be_in { "from out to into as in on" } else { "from out to into as" },
      )
    follows_work = is_work or (follows_work and is_among(token.text, names.unit_words))
    sides.next = at + 1
  }

  // Whatever isn't replaced by something of its kind stays a doubt about the whole job.
  earlier.terms.retain(it => sides.after.terms.any(other => is_a_unit(it) == is_a_unit(other)))
  if sides.after.hours.is_empty() { earlier.hours = [] }
  sides.before.add(earlier)
  sides
}

pub fn is_a_unit(term: Quote<Term>) -> Bool { term.value is :unit(_) }

fn is_plain(line: [Token], at: Int, term: Term?) -> Bool {
  term is some(:facility | :childrens | :named_agency(_))
    or is_at(line, at, plain_words)
    or (is_at(line, at, "staff") and is_at(line, at + 1, "nurse rn position"))
    or (is_at(line, at, "patient") and is_at(line, at + 1, "care"))
}

// In "from 36 to 24 hours a week", the two figures were read as one range.
fn from_one_to_another(
  given: Quote<Hours>,
  line: [Token],
  at: Int,
) -> (Quote<Hours>, Quote<Hours>)? {
  if given.place.start != line[at].start or text_at(line, at + 1) != "to" { return none }
  (old, new) = (try tokens.thousandths_at(line, at), try tokens.thousandths_at(line, at + 2))
  (fewer, more) = (with_load(given, given.value.load.low), with_load(given, given.value.load.high))
  if old < new { (fewer, more) } else { (more, fewer) }
}

fn with_load(given: Quote<Hours>, load: Int) -> Quote<Hours> {
  Quote { ..given, value: Hours { load: Range.exactly(load) } }
}
