// Call and weekends are *extras*, which most nurses work on top of a job's hours.
import ../rules/range { Range }
import ../wording/clause { Clause, Quote }
import ../wording/cues
import ../wording/hours { Hours }
import ./entry { Entry }
import ./mapping
import ./sections
import ./version { Version }
import ./weighting

// In a heading, "on call" gives the job's own hours. That leaves out a line that was only gathered
// with the heading, and a spell that names no employer and so is below its job's heading.
pub fn read_heading(heading: [Clause], is_under_a_job: Bool) -> List<Clause> {
  var lines = heading.list()
  own = List.filled_by(heading.size, at => at).filter(at => adds_to(heading[..at], heading[at]))
  (first, last) = (own.first() else return lines, own.last() else return lines)
  is_a_spell = is_under_a_job and not sections.names_an_employer(Entry(heading[first..last + 1]))
  if is_a_spell or heading.all(it => it.is_only_about_hours()) { return lines }

  for edit line in lines[first..last + 1] {
    for edit mention in line.hours {
      if mention.value.topic == :call { mention.value.topic = :job }
    }
  }

  lines
}

// Whether the line gives the job's dates, title, unit or employer.
fn adds_to(above: [Clause], line: Clause) -> Bool {
  if line.is_dated() or line.has_role() { return true }
  if line.has_unit() and not above.any(it => it.has_unit()) { return true }
  if line.names_a_hospital() and not above.any(it => it.names_a_hospital()) { return true }
  if line.is_only_about_hours() or line.words is ["on", "call", ..] { return false }
  above.is_empty() or not sections.names_an_employer(Entry(above))
}

fn is_extra(mention: Quote<Hours>) -> Bool { mention.value.topic is :call | :weekends }

fn has_extras(line: Clause) -> Bool {
  line.hours.any(is_extra) or line.possible_hours.any(is_extra)
}

fn drop_extras(edit line: Clause) {
  line.hours.retain(it => not is_extra(it))
  line.possible_hours.retain(it => not is_extra(it))
}

// The line with no hours but its extras.
pub fn only(line: Clause) -> Clause {
  Clause {
    ..line,
    hours: line.hours.filter(is_extra),
    possible_hours: line.possible_hours.filter(is_extra),
  }
}

pub fn are_in(job: Version) -> Bool {
  [job.heading[..], job.notes, job.possible_notes].any(lines => lines.any(has_extras))
}

pub fn without(take job: Version) -> Version {
  for edit line in job.heading { drop_extras(edit line) }
  for edit line in job.notes { drop_extras(edit line) }
  for edit line in job.possible_notes { drop_extras(edit line) }
  job
}

// The job with just the extras that may have been all of its hours for a time.
pub fn in_doubt(take job: Version, above: [Version]) -> Version {
  load = whole_load(job) else above.filter_map(whole_load).first()
  if load != hours.full_time { return job }

  for edit line in job.heading {
    if not cues.hints_clearly_at_other_hours(line) { drop_extras(edit line) }
  }

  for edit note in job.notes { keep_if_changed(edit note) }
  for edit note in job.possible_notes { keep_if_changed(edit note) }
  job
}

fn keep_if_changed(edit note: Clause) {
  if not cues.note_hints_clearly_at_other_hours(note) { drop_extras(edit note) }
}

// Any hours that it gives for the whole job, apart from its extras.
fn whole_load(job: Version) -> Range? {
  if job.corrected_load() is some(load) { return load }
  (schedule, duties) = weighting.sort_notes(job.notes)
  notes = (schedule + duties.filter(has_extras)).filter(
    it => not (it.is_dated() or cues.hints_clearly_at_other_hours(it))
  )
  written = (job.heading + notes).flat_map(line => line.hours.filter(it => not is_extra(it)))
  hours.combine(written.map(it => it.value) + job.given.hours.map(it => it.value))
}

// "ER, every other weekend" may be all of a second job, where the first is in another unit.
pub fn may_be_on_the_side(entry: Entry, job: Entry) -> Bool {
  in_doubt(Version.of(entry), []).heading.any(it => it.hours.any(is_extra))
    and mapping.units_named(entry.heading).any(it => not mapping.units_named(job.heading).has(it))
}
