// Makes a position of something that was set aside. Only the lines that are under it are read
// again, so every other position stays as it was.
import ../wording/clause { Clause }
import ./corrections { Correction }
import ./entry { Entry }
import ./finding { Findings, Reason, Skipped }
import ./passages

// A heading or a sentence that was set aside, with the entries that it would give. `lead` is the
// line above that gives it its unit, and `name` is what its keys are made from.
pub data Aside {
  spells: List<Entry>,
  name: Text,
  reason: Reason,
  lead: List<Clause>,
  is_like_a_position: Bool,
} where spells.size > 0

fn Aside.heading(self) -> [Clause] { @spells[0].heading }

fn Aside.has(self, line: Clause) -> Bool { @heading().any(it => it.is_at(line)) }

pub fn Aside.gives(self, entry: Entry) -> Bool { @spells.any(it => it.key == entry.key) }

pub fn asides(skipped: [Skipped]) -> List<Aside> {
  var found = List<Aside>()
  for block in passages.blocks(skipped) {
    headings = block.map(it => copy it.heading)
    for at, entry in block {
      own = entry.heading.first_where(it => it.is_dated()) else entry.heading[0]
      parent: read Entry? = block[..at].last_where(it => it.depth() < entry.depth())
      found.push(Aside {
        spells: entry.spells(),
        name: if entry.dates is none and parent is some(above) {
          "{above.text()}\n{entry.text()}"
        } else {
          entry.text()
        },
        reason: skipped.first_where(it => it.clause == own)?.reason
          else panic("every line was set aside"),
        lead: passages.unit_above(entry, block[..at])?.heading else [],
        is_like_a_position: entry.dates is not none
          or finding.is_position(entry, [], headings[at + 1..]),
      })
    }
  }

  found
}

// Gives its key to each dated line, and to the first line of a position that has no dates.
pub fn mark(edit skipped: List<Skipped>, all: [Aside]) {
  for edit it in skipped {
    aside = all.first_where(other => other.has(it.clause)) else continue
    is_its_start = aside.spells[0].dates is none and aside.heading()[0].is_at(it.clause)
    if it.clause.is_dated() or (aside.is_like_a_position and is_its_start) {
      it.key = copy aside.spells[0].key
    }
  }
}

// `clauses` has the whole history.
pub fn apply(
  take findings: Findings,
  all: [Aside],
  made: [Correction],
  clauses: [Clause],
) -> Findings {
  for aside in all {
    key = aside.spells[0].key
    if corrections.find(made, key, :count) is none { continue }

    // It may have come along with something above it already.
    if not findings.entries.any(it => it.key == key) { count(edit findings, aside, all, clauses) }
    for edit entry in findings.entries {
      if entry.key == key { entry.fixes.push(:count) }
    }
  }

  findings
}

fn count(edit findings: Findings, aside: Aside, all: [Aside], clauses: [Clause]) {
  own = aside.spells[0]
  at = place_for(own, findings.entries)
  under = lines_under(aside, findings, all, clauses)
  is_lead_counted = findings.entries.any(it => it.heading.all(line => is_among(line, aside.lead)))
  heading = (if is_lead_counted { [] } else { copy aside.lead }) + own.heading

  below = all.filter(it => is_among(it.heading()[0], under.lines)).map(it => as_work(it.heading()))
  is_under_a_job = finding.is_indented_under_a_job(own, findings.entries[..at])
  var read = finding.as_a_position(as_work(heading), below, is_under_a_job)
  for edit entry in read.entries { entry.key = key_of(entry, all) }
  mark(edit read.skipped, all)

  // What was taken for a note on another job is still a note, but on this one.
  notes = under.lines.filter(line => not all.any(it => it.has(line)))
  for note in notes {
    owner = copy read.entries.last_where(it => it.line() <= note.line and it.depth() <= note.depth)
    for edit entry in read.entries {
      if entry.heading == owner?.heading { entry.notes.push(note) }
    }
  }

  for edit entry in read.entries { entry.notes.sort_by(it => it.line) }

  taken = heading + below.flat_map(it => copy it) + notes
  findings.skipped.retain(it => not is_among(it.clause, taken))
  findings.skipped = (findings.skipped + read.skipped).sorted_by(it => it.line)
  for edit entry in findings.entries {
    entry.notes.retain(it => not is_among(it, taken))
    entry.possible_notes.retain(it => not is_among(it, taken))
  }

  // A repeated heading's new placements were put under the original, and now follow the repeat.
  moved = findings.entries.filter(it => under.positions.has(it.key))
  findings.entries.retain(it => not under.positions.has(it.key))
  from = place_for(own, findings.entries)
  findings.entries = findings.entries[..from]
    + (read.entries + moved).sorted_by(it => it.line())
    + findings.entries[from..]
}

fn is_among(line: Clause, lines: [Clause]) -> Bool { lines.any(it => it.is_at(line)) }

fn as_work(lines: [Clause]) -> List<Clause> { lines.map(it => Clause { ..it, listed_under: none }) }

fn key_of(entry: Entry, all: [Aside]) -> Text {
  last = entry.heading[entry.heading.size - 1]
  all
      .filter(it => it.has(last))
      .flat_map(it => copy it.spells)
      .first_where(it => it.dates == entry.dates)?.key
    else panic("only what was set aside is read again")
}

// It goes after the entry that's nearest above it in the text.
fn place_for(entry: Entry, entries: [Entry]) -> Int {
  line = entries.map(it => it.line()).filter(it => it <= entry.line()).max() else return 0
  1 + (entries.find_last_where(it => it.line() == line) else panic("that line is an entry's"))
}

// The lines that a heading takes with it, and the keys of the positions that are among them.
data Under { lines: List<Clause> = [], positions: List<Text> = [] }

fn lines_under(aside: Aside, findings: Findings, all: [Aside], clauses: [Clause]) -> Under {
  own = aside.spells[0]
  last = own.heading[own.heading.size - 1]
  from = 1 + (clauses.find_where(it => it.is_at(last)) else panic("it's a line of the history"))

  // In a list, or among a job's duties, the next line isn't about this one unless it's indented.
  is_in_a_list = own.heading[0].is_bullet
    or (aside.reason == :dated_note
      and finding.is_indented_under_a_job(
        own,
        findings.entries[..place_for(own, findings.entries)],
      ))

  var under = Under {
    lines: clauses[..from].filter(
      it => it.is_in_brackets and it.line >= own.line() and all.any(other => other.has(it))
    ),
  }

  for at in from..clauses.size {
    line = clauses[at]
    if line.depth < own.depth() { break }
    is_indented = line.depth > own.depth()

    positions = findings.entries.filter(it => is_among(line, it.heading))
    if not positions.is_empty() {
      if not is_indented { break }
      under.positions.extend(positions.map(it => copy it.key))
      continue
    }

    owner: read Entry? = findings.entries.last_where(it => is_among(line, it.notes))
    if owner is some(job) and under.positions.has(job.key) { continue }

    // A line that's neither set aside nor a note is the title of the next section.
    other: read Aside? = all.first_where(it => it.has(line))
    if other is none and owner is none { break }
    if other?.reason == :summary and aside.reason != :summary { break }

    is_next_to_it = not is_in_a_list
      and (line.line <= clauses[at - 1].last_line + 1 or other?.reason == :under_skipped)
      and (other?.is_like_a_position != true or other?.spells[0].is_only_a_leave() == true)
    if not (is_indented or is_next_to_it) { break }
    under.lines.push(
      if owner?.notes.first_where(it => it.is_at(line)) is some(note) {
        copy note
      } else {
        copy line
      }
    )
  }

  under
}
