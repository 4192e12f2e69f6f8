// Finds the jobs that a leave was, or may have been, taken from.
import ../rules/tree { Tree }
import ./entry { Entry }
import ./nesting { Parents }

// `named` has the jobs that the leave is written under. With none, it may be from any job that its
// dates reach.
pub fn parents_of(index: Int, named: [Int], entries: [Entry], tree: Tree) -> Parents {
  leave = entries[index]
  jobs = nesting.places(entries, it => not it.is_only_a_leave()).filter(at => {
    not tree.is_within(at, index) and (named.is_empty() or named.any(it => tree.is_within(at, it)))
  })

  if leave.dates is none {
    if named.is_empty() { return Parents {} }
    dated = jobs.filter(at => entries[at].period() is not none)
    if dated.size == 1 and dated == named { return Parents { sure: named } }

    // Only so many starts can be tried, and a placement has more to lose than its agency.
    return Parents { possible: dated.sorted_by(at => -tree.depth(at)) }
  }

  // A leave from a placement is one from its agency too.
  reached = nesting.innermost(jobs.filter(at => reaches(leave, entries[at])), tree)
  if reached is [only] and nesting.surrounds(entries[only], leave) {
    return Parents { sure: reached }
  }

  Parents { sure: named, possible: reached.filter(at => not named.has(at)) }
}

// A job that ends as a leave begins, begins as it ends or lies within it was worked in full.
fn reaches(leave: Entry, job: Entry) -> Bool {
  if nesting.surrounds(job, leave) { return true }
  away = leave.period() else return false
  work = job.period() else return false
  is_within = nesting.holds(away, work) and away.months().count() > work.months().count()
  away.start.low < work.end.low and work.start.high < away.end.high and not is_within
}
