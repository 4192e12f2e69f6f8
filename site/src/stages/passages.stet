// Puts the lines that were set aside back together, since a job's unit and its dates may each have
// their own line.
import ../rules/specialty { Specialty }
import ../wording/clause { Clause }
import ./entry { Entry }
import ./finding { Reason, Skipped }
import ./headings
import ./mapping { Mapping }
import ./sections
import ./segment { Segment }
import ./summaries

// A position or a line that was set aside and has dates, with the units that it names. A correction
// finds it by `key`.
pub data Passage { line: Size, text: Text, reason: Reason, units: List<Specialty>, key: Text? }

// The lines that were set aside, as headings and sentences, from one gap to the next.
pub fn blocks(skipped: [Skipped]) -> List<List<Entry>> {
  clauses = skipped.map(it => copy it.clause)
  var found = List<List<Entry>>(), from = 0
  for at in 1..=clauses.size {
    if at < clauses.size and not sections.follows_a_gap(clauses, at) { continue }
    found.push(gather(clauses[from..at]))
    from = at
  }

  found
}

pub fn of(skipped: [Skipped]) -> List<Passage> {
  var found = List<Passage>()
  for groups in blocks(skipped) {
    for index, group in groups {
      dated = group.heading.first_where(it => it.is_dated()) else continue
      own = skipped.first_where(it => it.clause == dated) else panic("every line was set aside")
      lines = with_its_unit(group, groups[..index], groups[index + 1..])
      found.push(Passage {
        line: lines[0].line,
        text: lines.map(it => copy it.text).join(" "),
        reason: own.reason,
        units: mapping.units_named(lines),
        key: own.key,
      })
    }
  }

  found
}

// A position that was left out has the units that it was counted in, and any that it only names.
pub fn of_position(segment: Segment, mapped: Mapping, reason: Reason) -> Passage? {
  if segment.entry.dates is none { return none }
  var units = copy mapped.named
  if segment.part is none and not segment.is_corrected_in(:specialty) {
    for unit in mapping.units_named(segment.entry.heading) { units.push_unique(unit) }
  }

  Passage { line: segment.line(), text: segment.text(), reason, units, key: segment.key() }
}

// Gathers each heading, and each sentence that wraps.
fn gather(block: [Clause]) -> List<Entry> {
  var groups = List<List<Clause>>()
  for group in headings.gather(block) {
    if edit groups.last() is some(above)
        and above.last() is some(line)
        and line.line < group[0].line
        and summaries.goes_on(line, group[0]) {
      above.extend(group)
    } else {
      groups.push(group)
    }
  }

  groups.map(it => Entry(it))
}

// A job may have its unit on the line that it's indented under, or in its notes. A degree's notes
// give it none.
fn with_its_unit(job: Entry, above: [Entry], below: [Entry]) -> List<Clause> {
  if job.has_unit() { return job.heading }

  if unit_above(job, above) is some(parent) { return parent.heading + job.heading }

  end = below.find_where(it => it.depth() <= job.depth() or it.dates is not none) else below.size
  is_work = job.has_rn_title() or job.has_hospital()
  notes = below[..end].filter(it => it.has_unit() and (is_work or it.has_rn_title()))
  job.heading + notes.flat_map(it => copy it.heading)
}

// The line with no dates that gives its unit to a job that's indented under it.
pub fn unit_above(job: Entry, above: [Entry]) -> read Entry? {
  parent = try above.last_where(it => it.depth() < job.depth())
  if not job.has_unit() and parent.dates is none and parent.has_unit() { parent } else { none }
}
