// Takes out the positions that the recruiter has left out, with all that's under them.
import ./entry { Entry }
import ./nesting { Nesting, Parents }

pub fn find(entries: [Entry], nested: Nesting) -> List<Int> {
  var gone = nesting.places(entries, it => it.is_corrected_in(:leave_out))
  if gone.is_empty() { return gone }

  all = List.filled_by(entries.size, at => at)
  loop {
    next =
      all.filter(at => not gone.has(at) and goes_along(entries[at], nested.parents_above(at), gone))
    if next.is_empty() { return gone.sorted() }
    gone.append(next)
  }
}

// A leave stays for as long as it may be from a job that's left, and so does a placement with no
// dates that may be in another spell.
fn goes_along(entry: Entry, parents: Parents, gone: [Int]) -> Bool {
  if entry.nests_as_a_leave() {
    return are_all_among(parents.named, gone)
      or (are_all_among(parents.sure, gone) and not entry.is_corrected_in(:place))
  }

  parents.sure.any(it => gone.has(it))
    or (entry.dates is none and are_all_among(parents.possible, gone))
}

fn are_all_among(some_of: [Int], gone: [Int]) -> Bool {
  not some_of.is_empty() and some_of.all(it => gone.has(it))
}

// What's taken out leaves no gap, so the rest of an agency's list is still its list.
pub fn without(entries: [Entry], gone: [Int]) -> List<Entry> {
  var kept = List<Entry>()
  for at, entry in entries {
    if not gone.has(at) {
      kept.push(entry)
    } else if edit kept.last() is some(above) and entry.line() <= above.last_line() + 1 {
      above.skipped_to = max(above.skipped_to, entry.last_line())
    }
  }

  kept
}
