// Call and weekends are *extras*, which most nurses work on top of a job's hours.
import ../wording/clause { Clause, Quote }
import ../wording/cues { hints_clearly_at_other_hours }
import ../wording/hours { Hours }
import ./entry { Entry }
import ./mapping
import ./sections
import ./weighting

// In a heading, "on call" gives the job's own hours. That leaves out a line that was only gathered
// with the heading, and a spell that names no employer and so is below its job's heading.
pub fn read_heading(heading: [Clause], is_under_a_job: Bool) -> List<Clause> {
  var lines = heading.list()
  own = List.filled_by(heading.size, at => at).filter(at => adds_to(heading[..at], heading[at]))
  (first, last) = (own.first() else return lines, own.last() else return lines)
  is_a_spell = is_under_a_job and not sections.names_an_employer(Entry(heading[first..last + 1]))
  if is_a_spell or heading.all(it => it.is_only_about_hours()) { return lines }

  for edit line in lines[first..last + 1] {
    for edit mention in line.hours {
      if mention.value.topic == :call { mention.value.topic = :job }
    }
  }

  lines
}

// Whether the line gives the job's dates, title, unit or employer.
fn adds_to(above: [Clause], line: Clause) -> Bool {
  if line.is_dated() or line.has_role() { return true }
  if line.has_unit() and not above.any(it => it.has_unit()) { return true }
  if line.names_a_hospital() and not above.any(it => it.names_a_hospital()) { return true }
  if line.is_only_about_hours() or line.words is ["on", "call", ..] { return false }
  above.is_empty() or not sections.names_an_employer(Entry(above))
}

fn is_extra(mention: Quote<Hours>) -> Bool { mention.value.topic is :call | :weekends }

fn has_extras(line: Clause) -> Bool {
  line.hours.any(is_extra) or line.possible_hours.any(is_extra)
}

fn plain(line: Clause) -> Clause {
  Clause {
    ..line,
    hours: line.hours.filter(it => not is_extra(it)),
    possible_hours: line.possible_hours.filter(it => not is_extra(it)),
  }
}

// The line with no hours but its extras.
pub fn only(line: Clause) -> Clause {
  Clause {
    ..line,
    hours: line.hours.filter(is_extra),
    possible_hours: line.possible_hours.filter(is_extra),
  }
}

pub fn are_in(entry: Entry) -> Bool {
  [entry.heading[..], entry.notes, entry.possible_notes].any(lines => lines.any(has_extras))
}

pub fn without(entry: Entry) -> Entry {
  Entry {
    ..entry,
    heading: entry.heading.map(plain),
    notes: entry.notes.map(plain),
    possible_notes: entry.possible_notes.map(plain),
  }
}

// The entry with just the extras that may have been all of its hours for a time.
pub fn in_doubt(entry: Entry, above: [Entry]) -> Entry {
  if not says_full_time([copy entry] + above) { return entry }
  Entry {
    ..entry,
    heading: entry.heading.map(it => if hints_clearly_at_other_hours(it) {
      copy it
    } else {
      plain(it)
    }),
    notes: entry.notes.map(if_changed),
    possible_notes: entry.possible_notes.map(if_changed),
  }
}

fn if_changed(note: Clause) -> Clause {
  if cues.note_hints_clearly_at_other_hours(note) { note } else { plain(note) }
}

// It goes by the first of the entries that gives any hours for the whole job.
fn says_full_time(entries: [Entry]) -> Bool {
  entries
      .filter_map(entry => {
        if entry.corrected_load() is some(load) { return load }
        (schedule, duties) = weighting.sort_notes(entry.notes)
        notes = (schedule + duties.filter(has_extras)).filter(
          it => not (it.is_dated() or hints_clearly_at_other_hours(it))
        )
        hours.combine((entry.heading + notes).flat_map(it => plain(it).hours.map(own => own.value)))
      })
      .first()
    == hours.full_time
}

// "ER, every other weekend" may be all of a second job, where the first is in another unit.
pub fn may_be_on_the_side(entry: Entry, job: Entry) -> Bool {
  in_doubt(entry, []).heading.any(it => it.hours.any(is_extra))
    and mapping.units_named(entry.heading).any(it => not mapping.units_named(job.heading).has(it))
}
