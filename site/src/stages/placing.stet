// Puts each position where the recruiter has said it is, in place of where the nesting found it.
import ./entry { Entry }
import ./nesting { Parents }

pub fn picked(entry: Entry, entries: [Entry]) -> Int? {
  key = try entry.picked_parent()
  entries.find_where(it => it.key == key)
}

pub fn overrule(edit parents: List<Parents>, entries: [Entry]) {
  claim parents.size == old parents.size

  moved = nesting.places(entries, it => it.is_corrected_in(:place))
  if moved.is_empty() { return }

  as_found = copy parents
  for at in moved {
    parents[at] = Parents { sure: [picked(entries[at], entries)].filter_map(it => it) }
  }

  cut_circles(edit parents, moved, as_found)
  for at in moved.filter(it => not entries[it].is_only_a_leave()) {
    spells = other_spells(at, parents, entries)
    parents[at].sure.append(spells)
  }

  take_in_jobs(edit parents, entries)
}

// Placing the leaves may have closed another circle.
pub fn untangle(edit parents: List<Parents>, entries: [Entry]) {
  claim parents.size == old parents.size

  moved = nesting.places(entries, it => it.is_corrected_in(:place))
  if not moved.is_empty() { cut_circles(edit parents, moved, copy parents) }
}

// The positions that have a placement because the recruiter put one under them.
pub fn picked_agencies(parents: [Parents], entries: [Entry]) -> List<Int> {
  nesting
    .places(entries, it => it.is_corrected_in(:place) and not it.is_only_a_leave())
    .flat_map(at => copy parents[at].sure)
}

// What the recruiter said stands. A position that was found under its own placement goes up to
// whatever that was found under.
fn cut_circles(edit parents: List<Parents>, moved: [Int], as_found: [Parents]) {
  found = nesting.tree_of(as_found)
  var settled =
    List.filled_by(parents.size, at => if moved.has(at) { copy parents[at] } else { Parents {} })

  for at in 0..parents.size {
    if moved.has(at) or parents[at] == Parents {} { continue }
    tree = nesting.tree_of(settled)
    for parent in parents[at].sure {
      if ([parent] + found.above[parent]).first_where(it => not tree.is_within(it, at))
          is some(it) {
        settled[at].sure.push_unique(it)
      }
    }

    settled[at].named = parents[at].named
    settled[at].is_by_dates = parents[at].is_by_dates
    settled[at].possible = parents[at].possible.filter(it => not tree.is_within(it, at))
  }

  parents = settled
}

// A placement that runs into another spell with its agency mustn't be added to that one either.
fn other_spells(placement: Int, parents: [Parents], entries: [Entry]) -> List<Int> {
  agency = parents[placement].sure.first() else return []
  inner = entries[placement].period() else return []
  tree = nesting.tree_of(parents)
  nesting
    .places(entries, it => {
      it.period() is some(outer)
        and nesting.shared_months(outer, inner) > 0
        and nesting.is_another_spell(entries[agency], it)
    })
    .filter(at => not (tree.is_within(at, agency) or tree.is_within(agency, at)))
}

// Like any agency, one that was picked takes the jobs that stand by themselves within its dates.
fn take_in_jobs(edit parents: List<Parents>, entries: [Entry]) {
  agencies = picked_agencies(parents, entries)
  marked = List.filled_by(entries.size, at => Entry {
    ..entries[at],
    lists_hospitals: entries[at].lists_hospitals or agencies.has(at),
  })

  for at, job in marked {
    if job.has(:leave) or job.is_corrected_in(:place) or not parents[at].all().is_empty() {
      continue
    }

    around = agencies.filter(it => nesting.surrounds(marked[it], job))
    if around.is_empty() { continue }

    tree = nesting.tree_of(parents)
    holders = nesting.innermost(around.filter(it => not tree.is_within(it, at)), tree)
    parents[at] = nesting.choose(holders, :dates, at, marked, tree)
  }
}
