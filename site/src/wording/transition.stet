// Reads a line that tells of a change of unit, title or hours, as "Transferred to ER in 2021" does.
// Each word up to the change has to be a known one, so that no duty is taken for a change.
import ./clause { Clause, Place }
import ./cues { beginning_words, change_verbs, later_words, post_words }
import ./names
import ./scan { Scan }
import ./sides { Sides }
import ./timing { Timing, When }
import ./title_words
import ./tokens { is_among }
import ./work { Work, is_a_unit }

// A line opens with a word for a `change`, with one for how the job began, or with neither.
pub type Opener = change | beginning | bare

pub data Transition {
  before: Work,
  after: Work,
  when: When,
  opener: Opener,
  is_a_move: Bool,  // Its unit is what's new, and isn't just where a new rank or new hours are.
  is_a_new_rn: Bool,  // Being an RN is what's new.
  is_a_promotion: Bool,  // Its title counts as Other nursing, but she may have stayed in her unit.
  employers: List<Text>,
}

// With these, a unit is where she went.
const move_verbs = "transferred transfered moved switched transitioned reassigned returned joined"

pub const subject_words =
  "i he she they was were has have had been got and in on as of at the effective"

// A change may follow one of these, as in "Passed the NCLEX and was promoted to RN".
const milestones = "passed earned completed obtained finished graduated"

// A change may have any of these among its words.
pub const plain_words = """
  {clause.schedule_words} {names.unit_words} {change_verbs} {beginning_words} {later_words}
  {subject_words} {title_words.ranks} into out within another internally new grad permanent my her his
  starting beginning thru served nursing certified licensed school {milestones} {post_words}
  accepted took transfer
  """

// With these a line is about call or weekends, or may be about work on the side.
const side_words = "call weekend weekends baylor also instructor volunteer teacher mentor"

// With these, the work in a unit may have been only a duty.
const passing_words = """
  temporarily temporary briefly occasionally sometimes needed prn during surge cover covering
  coverage help helping assist assisting float floating
  """

pub fn read(whole: Scan, this_month: Int) -> Transition? {
  if may_be_something_else(whole) { return none }
  line = after_any_milestone(whole)
  dated = timing.read(line, this_month)
  opener = opener_of(line, dated)
  if opener == :bare and not needs_no_opener(line, dated) { return none }

  employers = employers_of(whole, dated.end)
  var found = try sides.read(line, dated, opener, employers)
  if found.before.is_empty() and found.after.is_empty() { return none }

  when = try when_of(line, dated, opener, found.next)
  if is_of_the_past(line, when, opener) { found.look_back() }
  Transition {
    is_a_move: is_a_move(line),
    is_a_new_rn: is_a_new_rn(line, found),
    is_a_promotion: is_a_promotion(line, found.after),
    before: found.before,
    after: found.after,
    when,
    opener,
    employers,
  }
}

pub fn Transition.is_at_the_employer_of(self, heading: [Clause]) -> Bool {
  @employers.all(word => heading.any(it => it.words.has(word)))
}

// "Went part-time after maternity leave" is a change, but any other line with a leave is the
// leave's.
fn may_be_something_else(line: Scan) -> Bool {
  said = line.said
  (said.terms.is_empty() and said.hours.is_empty())
    or said.periods.size > 1
    or said.periods.any(it => it.value.possible_lengths() is none)
    or said.terms.any(it => it.value == :leave and not timing.follows_after(it.place, line))
    or said.says(side_words)
    or (said.has_unit() and line.find(at => is_in_passing(line, at)) is not none)
    or said.hours.any(it => it.value.topic != :job)
    or not said.possible_hours.is_empty()
}

// The "surge" of "Med Surge" is only a spelling.
fn is_in_passing(line: Scan, at: Int) -> Bool {
  line.is_at(at, passing_words) and line.quoted_term(at) is none
}

fn after_any_milestone(line: Scan) -> Scan {
  if not line.is_at(0, milestones) { return line }
  verb = line.find(at => line.is_at(at, change_verbs)) else return line
  Scan { said: line.said, tokens: line.tokens[verb..] }
}

fn opener_of(line: Scan, dated: Timing) -> Opener {
  at = line.find(it => {
    line.tokens[it].kind == :word
      and not line.is_at(it, "{subject_words} {later_words}")
      and not (line.is_within(it, dated.place) or line.is_studied(it))
  }) else return :bare

  has_a_span = line.said.length is not none or line.is_at(at + 1, "year few several")
  match line.tokens[at].text {
    "first" if has_a_span => :beginning
    "last" if has_a_span => :change
    _ if timing.is_for_a_time(line) => :bare
    "accepted" | "took" if line.said.says(post_words) => :change
    "transfer" if line.is_at(at + 1, "to") => :change
    "licensed" if line.is_at(at + 1, "as") => :change
    word if is_among(word, beginning_words) => :beginning
    word if is_among(word, change_verbs) => :change
    else => :bare
  }
}

// A date or a word such as "later" is enough, as in "Per diem since 2021". But the hours of a rank,
// as in "Charge nurse PRN since 2021", may be those of a duty.
fn needs_no_opener(line: Scan, dated: Timing) -> Bool {
  said = line.said
  (dated.when != :undated or said.says(later_words) or says_at_first(line))
    and (not said.describes_a_duty() or said.says("as") or said.is_only_about_hours())
    and (said.hours.is_empty() or not has_a_rank(line))
}

// A school is no employer, and nor is the month of an `end`, which stays in the line's title.
fn employers_of(line: Scan, end: Place?) -> List<Text> {
  names.of_employers(line.said.title).filter(word => {
    found = line.find(
      at => line.tokens[at].text == word and not (line.is_studied(at) or line.is_within(at, end))
    )
    found is not none and not is_among(word, "{plain_words} while")
  })
}

// When the change came, whose words stop at `next`. With no opener, a line whose date isn't the
// change's tells of none.
fn when_of(line: Scan, dated: Timing, opener: Opener, next: Int) -> When? {
  place = dated.place else return When.undated

  // In "Transferred to ICU, where she won an award in 2022", the date isn't the move's.
  is_elsewhere = line.tokens.get(next) is some(stop)
    and stop.start <= place.start
    and not line.is_at(next - 1, "after")

  // "Moved to the ER until 2021" doesn't say when she moved.
  is_only_its_end = opener == :change and dated.when is :until(_)
  when: When = if is_elsewhere or is_only_its_end { :undated } else { dated.when }
  if when == :undated and opener == :bare { none } else { when }
}

fn is_of_the_past(line: Scan, when: When, opener: Opener) -> Bool {
  when is :until(_) or (when == :undated and (opener == :beginning or says_at_first(line)))
}

fn says_at_first(line: Scan) -> Bool {
  line.tokens.find_where(it => it.text == "first") is some(at) and line.is_at(at - 1, "at")
}

fn has_a_rank(line: Scan) -> Bool {
  line.said.says(title_words.ranks)
    or line.said.has(:unit(:other_nursing))
    or (line.tokens.find_where(it => it.text is "rn" | "nurse") is some(at)
      and line.is_at(at + 1, "2 3 4"))
}

fn is_a_move(line: Scan) -> Bool {
  said = line.said
  said.says("transferred moved")
    or (said.hours.is_empty() and (said.says(move_verbs) or not has_a_rank(line)))
}

fn is_a_new_rn(line: Scan, found: Sides) -> Bool {
  if not found.after.has(:nurse) { return false }
  said = line.said
  is_only_a_title = not said.has_unit() and said.hours.is_empty()
  found.before.has(:other_role)
    or (not has_a_rank(line) and (said.says("promoted advanced") or is_only_a_title))
}

// "Became a nurse educator" is one. "Switched to endoscopy" names only a unit, and "Promoted to ER
// nurse manager" says which she was in.
fn is_a_promotion(line: Scan, after: Work) -> Bool {
  units = after.terms.filter(is_a_unit)
  post = units.first() else return false
  verb = line.tokens.last_where(
    it => it.start < post.place.start and is_among(it.text, change_verbs)
  )?.text else ""
  is_a_title = after.has(:nurse)
    or is_among(verb, "promoted promotion advanced became")
    or line.tokens.any(it => post.place.has(it.start) and it.text is "nurse" | "manager")
  is_a_title
    and units.all(it => it.value == :unit(:other_nursing))
    and not is_among(verb, "transferred transfered moved left")
}
