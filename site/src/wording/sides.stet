// Sorts the units, titles and hours in a line into what came before a change and what came after.
// Each word is given its role, and then the roles are read from left to right.
import ../rules/range { Range }
import ./clause { Quote }
import ./cues { change_verbs, later_words, post_words }
import ./hours { Hours }
import ./names
import ./scan { Scan }
import ./timing { Timing }
import ./tokens { is_among, text_at }
import ./transition { Opener }
import ./work { Work, is_a_unit }

// The words from `next` on aren't part of the change, but give a reason or go on to something else.
pub data Sides { before: Work = Work {}, after: Work = Work {}, next: Int = 0 }

type Role =
  | unit_or_title
  | hours
  | dates
  | end_of_before  // The last word of "until 2021", in "Full-time until 2021, then per diem".
  | later_word
  | change_verb
  | filler
  | unknown

// There are none if the line may be about a duty, or about two changes with one date.
pub fn read(line: Scan, timing: Timing, opener: Opener, employers: [Text]) -> Sides? {
  roles = roles_in(line, timing, employers)
  var sides = Sides {}
  var earlier = Work {}  // "Med-surg", in "Started in med-surg, then moved to ICU".

  // The work has to follow a word such as "to", or "Transferred ICU patients" would be a move.
  var is_linked = opener == :bare or line.said.says("became joined left initially originally")

  for at, role in roles {
    is_complete = not sides.after.is_empty() and roles[..at].has(:dates)
    match role {
      :unit_or_title if is_linked => sides.add_term(line, at, timing)
      :hours if is_linked or takes_bare_hours(line, opener) => sides.add_hours(line, at, timing)
      :unit_or_title | :hours => return none
      :end_of_before => sides.before.add(sides.take_after())
      :later_word if is_complete => break
      :change_verb if is_complete => return none
      :later_word | :change_verb => earlier.add(sides.take_after())
      :unknown if makes_it_a_duty(line, at, opener) => return none
      :unknown => break
      :dates | :filler => {}
    }

    is_linked = is_linked or is_a_link(line, at, opener, sides.after)
    sides.next = at + 1
  }

  sides.before.add(replaced(earlier, sides.after))
  sides
}

// They stop at the first word that's unknown.
fn roles_in(line: Scan, timing: Timing, employers: [Text]) -> List<Role> {
  var roles = List<Role>()
  for at in 0..line.tokens.size {
    role = role_of(line, at, timing, employers)

    // In "Moved to the ER and went per diem", both verbs tell of one change.
    is_second_verb = role == :change_verb
      and roles.last_where(it => it is :change_verb | :later_word) == :change_verb
    roles.push(if is_second_verb { :filler } else { role })
    if role == :unknown { break }
  }

  roles
}

fn role_of(line: Scan, at: Int, timing: Timing, employers: [Text]) -> Role {
  token = line.tokens[at]
  if line.is_within(at, timing.end) {
    goes_on = token.end == timing.end?.end and line.is_at(at + 1, ", ; {later_words}")
    return if goes_on { :end_of_before } else { :filler }
  }

  if line.is_dates(at) { return :dates }

  // A length is the span of "First two years in med-surg", and a change may follow a study.
  if line.is_length(at) or line.is_studied(at) { return :filler }
  if line.is_hours(at) { return :hours }
  if line.is_a_unit_or_title(at) { return :unit_or_title }
  if is_among(token.text, later_words) { return :later_word }
  if is_among(token.text, change_verbs) { return :change_verb }
  is_known = token.kind != :word or is_plain(line, at) or employers.has(token.text)
  if is_known { :filler } else { :unknown }
}

fn is_plain(line: Scan, at: Int) -> Bool {
  line.term(at) is some(:facility | :childrens | :named_agency(_))
    or line.is_at(at, transition.plain_words)
    or (line.is_at(at, "staff") and line.is_at(at + 1, "nurse rn position"))
    or (line.is_at(at, "patient") and line.is_at(at + 1, "care"))
}

// "Went per diem" does, but "Reduced per diem shifts" may be a manager's duty.
fn takes_bare_hours(line: Scan, opener: Opener) -> Bool {
  opener == :beginning or line.said.says("went returned switched last")
}

// "In" is a link in "Went part-time in the ER", and not in "Increased hours in the ER".
fn is_a_link(line: Scan, at: Int, opener: Opener, so_far: Work) -> Bool {
  line.is_at(at, "from out to into as")
    or (line.is_at(at, "in on")
      and (opener != :change or not so_far.is_empty() or line.said.says("{post_words} last")))
}

// "Went to ER codes" is a duty, and so may be whatever goes on with no word for a change. A reason,
// as in "Moved to the ER because of the hours", leaves it a change.
fn makes_it_a_duty(line: Scan, unknown: Int, opener: Opener) -> Bool {
  is_loose = opener == :bare or (line.said.has_unit() and line.said.says("went"))
  (is_loose or follows_work(line, unknown)) and not line.is_at(unknown, "while due because")
}

// As "team" does in "the ER trauma team".
fn follows_work(line: Scan, at: Int) -> Bool {
  var before = at - 1
  while not line.is_work(before) and line.is_at(before, names.unit_words) { before -= 1 }
  line.is_work(before)
}

// Whether the work at `at` is what came before. That goes by the last word such as "from" or "to".
fn is_old(line: Scan, at: Int, timing: Timing) -> Bool {
  for word in reverse 0..at {
    if line.is_hours(word) or line.is_studied(word) { continue }
    match line.tokens[word].text {
      "from" | "out" | "left" | "after" => {
        is_about_a_date = timing.place is some(it) and it.start == line.tokens[word + 1].start
        return not is_about_a_date
      }
      "to" | "into" => return false
      "for" if line.said.says("left") => return false
      else => {}
    }
  }

  false
}

fn Sides.add_term(edit self, line: Scan, at: Int, timing: Timing) {
  term = line.quoted_term(at) else panic("its role is a term's")
  edit side = if is_old(line, at, timing) { @before } else { @after }
  side.terms.push_unique(term)
}

fn Sides.add_hours(edit self, line: Scan, at: Int, timing: Timing) {
  given = line.quoted_hours(at) else panic("its role is that of hours")
  if given.place.start != line.tokens[at].start { return }

  if not is_old(line, at, timing) {
    @after.hours.push(given)
  } else if from_one_to_another(given, line, at) is some((old, new)) {
    @before.hours.push(old)
    @after.hours.push(new)
  } else {
    @before.hours.push(given)
  }
}

// In "from 36 to 24 hours a week", the two figures were read as one range.
fn from_one_to_another(given: Quote<Hours>, line: Scan, at: Int) -> (Quote<Hours>, Quote<Hours>)? {
  if text_at(line.tokens, at + 1) != "to" { return none }
  old = try tokens.thousandths_at(line.tokens, at)
  new = try tokens.thousandths_at(line.tokens, at + 2)
  (fewer, more) = (with_load(given, given.value.load.low), with_load(given, given.value.load.high))
  if old < new { (fewer, more) } else { (more, fewer) }
}

fn with_load(given: Quote<Hours>, load: Int) -> Quote<Hours> {
  Quote { ..given, value: Hours { load: Range.exactly(load) } }
}

fn Sides.take_after(edit self) -> Work { replace(edit @after, Work {}) }

// Whatever isn't replaced by something of its kind stays a doubt about the whole job.
fn replaced(earlier: Work, after: Work) -> Work {
  Work {
    terms: earlier.terms.filter(it => after.terms.any(other => is_a_unit(it) == is_a_unit(other))),
    hours: earlier.hours.filter(_ => not after.hours.is_empty()),
  }
}

// "Worked as a CNA until 2021" and "Started in med-surg" give only what came before.
pub fn Sides.look_back(edit self) {
  if @before.is_empty() { @before = @take_after() }
}
