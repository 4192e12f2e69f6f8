// Gives each entry the key by which a correction finds it. A key comes from the text alone, so no
// correction can move another to a different position.
import ./entry { Entry }
import ./finding { Findings }
import ./keys
import ./nesting { Arranged, Nesting }
import ./reinstating { Aside }

// The positions are named first, so that a line which repeats one doesn't take its key.
pub fn name(edit findings: Findings, edit all: Arranged, edit asides: List<Aside>) {
  names = List.filled_by(findings.entries.size, at => name_of(at, all.entries, all.nested))
  unique = keys.of(names + asides.flat_map(aside => aside.spells.map(_ => copy aside.name)))
  for at in 0..names.size {
    findings.entries[at].key = copy unique[at]
    all.entries[at].key = copy unique[at]
  }

  var next = names.size
  for edit aside in asides {
    for edit spell in aside.spells {
      spell.key = unique[next]
      next += 1
    }
  }

  reinstating.mark(edit findings.skipped, asides)
}

// Placements with no dates, and leaves, are often worded alike. Only what they're written under
// tells them apart.
fn name_of(at: Int, entries: [Entry], nested: Nesting) -> Text {
  entry = entries[at]
  above = if entry.is_only_a_leave() {
    is_plain = entry.dates is not none and entries.count(it => it.text() == entry.text()) == 1
    job = (if is_plain { none } else { job_above(at, entries) }) else return entry.text()
    [job] + if entries[job].dates is none { nested.tree.above[job] } else { [] }
  } else if entry.dates is none {
    nested.tree.above[at] + nested.parents[at].possible.first_items(1)
  } else {
    []
  }

  (above.map(it => entries[it].text()) + [entry.text()]).join("\n")
}

// The job that a leave is indented under, or else the one that it follows with no gap.
fn job_above(leave: Int, entries: [Entry]) -> Int? {
  if nesting.outdented_from(leave, entries) is some(job) { return job }
  if not nesting.follows_closely(leave, entries) { return none }
  entries[..leave].find_last_where(it => not it.is_only_a_leave())
}
