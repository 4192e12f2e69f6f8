// Every way of asking whether a line tells of a change, and the words that they go by. How much a
// line has to say depends on what hangs on the answer. From the strictest to the loosest:
//
// - To be told from a heading with no bullet or indent to go by, it has to be *plainly* a change.
// - To split its job, it has to have a `transition`. transition.stet reads one only if it knows
//   each word, and owners.stet keeps it only if the change is that job's.
// - To put a job's unit, title or hours in doubt, it only has to *hint* at a change. The hints are
//   asked of whatever no transition has taken, so a line that wasn't understood still widens the
//   range.
import ./clause { Clause }
import ./tokens

// These may be said of hours, as in "Dropped to 0.5 FTE".
pub const hours_verbs = """
  went became changed switched moved dropped reduced cut increased returned transitioned converted
  """

// A transition may open with any of these.
pub const change_verbs = """
  {hours_verbs} transferred transfered reassigned joined promoted advanced decreased stepped left
  promotion
  """

pub const beginning_words = "started began hired joined initially originally"
pub const later_words = "then later now eventually subsequently"

// As in "Accepted a position in the ER".
pub const post_words = "position job role post"

// A hint may be anywhere in its line, and nothing checks the words around it. So it goes by fewer
// verbs than a transition does: the "Advanced" of "Advanced Care Unit" is no change. It also takes
// "before", "after" and "until", which a transition knows only beside a date.
const hours_hints = "{hours_verbs} started initially originally then later now before after until"

// It has to open with a word for a change, or else speak only of hours. Those may be "while in
// school".
pub fn is_plainly_a_change(line: Clause) -> Bool {
  change = line.transition else return false
  change.opener != :bare
    or line.is_only_about_hours()
    or (not line.studies.is_empty() and change.before.plus(change.after).terms.is_empty())
}

// Until the headings have been gathered, no job's employer is known. So a line that names one may
// still head a job of its own.
pub fn is_plainly_no_heading(line: Clause) -> Bool {
  is_plainly_a_change(line) and line.transition?.employers.is_empty() == true
}

// Whether a unit in the note may have been the job's, as in "Switched to PACU during the surge".
// These verbs are few, since "Reassigned beds in the ER" is a duty.
pub fn hints_at_a_move(note: Clause) -> Bool {
  text = note.text.lower_ascii()
  note.is_dated()
    or hints_at_the_start(note)
    or ["transferred to", "moved to", "switched to"].any(it => text.contains(it))
}

// As in "Started in med-surg" or "Promoted from CNA", and not "Started IVs for the ER". A title in
// a note may have been the job's only then, since "Moved to the ER to train techs" is an RN's.
pub fn hints_at_the_start(note: Clause) -> Bool {
  match note.words {
    ["initially" | "originally", ..] => true
    ["started" | "began" | "hired", "in" | "on" | "as" | "into", ..] => true
    ["promoted" | "transferred" | "moved" | "switched", "from", ..] => true
    else => false
  }
}

// Whether the line's hours may be those of only some of the job. Even "2020 – now" and "on call
// after hours" hint at that, which keeps "part-time" open beside a figure and so is safe.
pub fn hints_at_other_hours(line: Clause) -> Bool { has_an_hours_hint(line.words) }

// The same, without those two. This is for where a false hint would do harm, by letting call take
// the sure months of a full-time job, or by telling the recruiter of a change that never was.
pub fn hints_clearly_at_other_hours(line: Clause) -> Bool {
  var text = copy line.text
  for period in line.periods { text = text.replace(period.text, "") }
  words = tokens.of(text).map(it => copy it.text)
  is_after_hours = words.has("after") and words.has("hours") and not line.is_dated()
  has_an_hours_hint(words.filter(it => not (is_after_hours and it == "after")))
}

// In a heading, "since" or "from" only gives the job's own dates.
pub fn note_hints_clearly_at_other_hours(note: Clause) -> Bool {
  hints_clearly_at_other_hours(note) or (note.is_dated() and note.says("since from"))
}

fn has_an_hours_hint(words: [Text]) -> Bool {
  hours_hints.words().list().any(it => words.has(it))
    or (words.has("first") and not words.has("shift"))
}

// Whether a job gives one thing after another with no date, as "0.8 FTE, then per diem" or "CNA,
// then RN" does. That changes no figure, only how its questions are worded.
pub fn hints_at_an_undated_change(heading: [Clause], notes: [Clause]) -> Bool {
  heading.any(it => it.words.find("then") is some(1..) or gives_other_hours(it))
    or notes.any(it => not it.is_dated() and gives_other_hours(it))
}

fn gives_other_hours(line: Clause) -> Bool {
  line.hours.any(it => it.value.topic == :job) and hints_clearly_at_other_hours(line)
}
