// Finds a summary that has no heading of its own.
import ../wording/clause { Clause, is_lowercase }
import ../wording/tokens { is_among }
import ./entry { Entry }
import ./sections

const links = "at in from since with for as who i am is was has have"

// A heading may have a linking word, as "ICU RN at Mercy" has, or end in a period, but not both.
pub fn is_sentence(clause: Clause) -> Bool {
  count = clause.words.count(word => is_among(word, links))
  count >= 2 or (clause.text.ends_with(".") and (count == 1 or clause.text.contains(" nurse")))
}

const labels = "summary profile objective"
const label_filler = "professional career personal executive clinical nursing of qualifications"

pub fn is_labeled(clause: Clause) -> Bool {
  (label, rest) = clause.text.cut(':')
  words = tokens.of(label).filter(it => not is_among(it.text, label_filler))
  rest is not none and words is [only] and is_among(only.text, labels)
}

// Says of each clause whether it's a summary's. `work_at` is the first heading that begins work.
pub fn find(clauses: [Clause], work_at: Int?) -> List<Bool> {
  var found = List<Bool>(), job_at: Int? = none, block_at = 0
  while found.size < clauses.size {
    at = found.size
    passage = clauses[at..passage_end(clauses, at)]
    if sections.follows_a_gap(clauses, at) { block_at = at }

    is_a_note = job_at is some(job) and is_note_on(clauses[job], passage[0], job >= block_at)
    is_opening =
      at < (work_at else 0) and not is_a_note and is_prose(passage, clauses.get(at + passage.size))
    is_summary = is_labeled(passage[0]) or is_opening
    if not is_summary and not is_a_note and passage.any(dates_a_job) { job_at = at }
    found.grow_by(passage.size, is_summary)
  }

  found
}

// A passage is a line, with the lines that it wraps onto.
fn passage_end(clauses: [Clause], from: Int) -> Int {
  var end = from + 1
  while end < clauses.size and goes_on(clauses[end - 1], clauses[end]) { end += 1 }
  end
}

pub fn goes_on(above: Clause, below: Clause) -> Bool {
  if below.line == above.line { return true }
  if below.line > above.last_line + 1 or below.is_bullet or is_labeled(below) { return false }
  if is_among(above.text.cut_last(' ').1 else "", "{links} a an the of and to") {
    return is_lowercase(below.text)
      or ((below.is_dated() or has_a_stop(below)) and not is_heading(below))
  }

  is_begun = is_labeled(above) or (above.says(links) and not is_heading(above))
  is_begun and below.continues(above) and (below.says(links) or has_a_stop(below))
}

fn is_prose(passage: [Clause], next: read Clause?) -> Bool {
  (first, last) = (passage[0], passage[passage.size - 1])
  if last.line > first.line or first.says("seeking looking who she he my") { return true }

  // With no employer on its line or the next, "ICU nurse since 2015" sums up the jobs below.
  is_over_employer = next is some(below)
    and below.line == last.line + 1
    and below.has(:facility)
    and not (below.is_dated() or is_sentence(below))
  is_bare =
    first.says("since") and first.has_rn_title() and not sections.names_an_employer(Entry(passage))
  if is_bare and not is_over_employer { return true }

  // "ER RN at County in Salem" may have its dates on the next line.
  is_over_dates = next is some(line) and line.is_dated() and line.title.is_empty()
  if is_over_dates and not (first.is_dated() or has_a_stop(last)) { return false }
  passage.any(it => {
    is_told = has_a_stop(it) and (it.says("worked {links}") or plain_words(it) >= 3)
    (is_told or is_sentence(it)) and not is_heading(it)
  })
}

// Whatever its linking words, a heading has an employer's name, and dates that are set off from it.
fn is_heading(line: Clause) -> Bool {
  if line.title.is_empty() { return true }
  dates = line.periods.first() else return false
  before = line.text.cut_text(dates.text).0.trim().trim_suffix("from").trim()
  is_set_off = before.is_empty() or [",", "|", "(", "-", "–"].any(mark => before.ends_with(mark))
  names_an_employer = line.has(:facility) or line.has_agency() or line.has_a_name()
  is_set_off
    and names_an_employer
    and plain_words(line) <= 1
    and not line.says("am is was has have")
}

// How many of its words are neither names nor links.
fn plain_words(line: Clause) -> Int {
  line.unknown_words()
    .count(word => is_lowercase(word) and not is_among(word, "at in for from of and"))
}

fn has_a_stop(line: Clause) -> Bool { line.text.ends_with(".") or line.text.ends_with("!") }

fn dates_a_job(line: Clause) -> Bool {
  line.periods.any(it => it.value.shape != :within or line.has_role() or line.has_unit())
}

// A job above the first heading keeps its duties, its hours and its leaves.
fn is_note_on(job: Clause, line: Clause, is_in_its_block: Bool) -> Bool {
  is_indented = line.depth > job.depth
  could_be_a_job = line.is_dated() or line.has_rn_title() or line.length is not none
  line.has(:leave)
    or line.is_only_about_hours()
    or if could_be_a_job { is_indented and is_in_its_block } else { is_indented or is_in_its_block }
}
