// The last stage follows each job through the changes that it tells of.
import ./course
import ./entry { Entry }
import ./nesting { Arranged }

// What's under a job takes its work from there, so the jobs are followed from the top down.
pub fn cut(take all: Arranged) -> Arranged {
  tree = copy all.nested.tree
  for at in nesting
      .places(all.entries, it => not it.is_only_a_leave())
      .sorted_by(it => tree.depth(it)) {
    (entry, above) = (all.entries[at], tree.above[at].map(it => copy all.entries[it]))
    is_steady = (entry.notes + entry.possible_notes).all(it => it.transition is none)
      and above.first()?.versions.is_empty() != false
    if is_steady { continue }

    aboves =
      above.first()?.as_read_under(above[1..]).map(it => [copy it.entry] + it.above) else [[]]
    followed = course.of(entry, aboves[0])
    all.entries[at].versions = followed.versions(aboves)
    all.entries[at].has_undated_change =
      followed.has_undated_change or above.first()?.has_undated_change == true
  }

  all
}
