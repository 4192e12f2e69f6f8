// Finds the jobs that a leave was, or may have been, taken from.
import ../rules/tree { Tree }
import ../wording/tokens { is_among }
import ./entry { Entry }
import ./nesting { Parents }

// `named` has the jobs that the leave is written under. With none, it may be from any job that its
// dates reach, or if it has no usable dates, from any job at all.
pub fn parents_of(index: Int, named: [Int], entries: [Entry], tree: Tree) -> Parents {
  leave = entries[index]
  jobs = nesting.places(entries, it => not it.is_only_a_leave()).filter(at => {
    not tree.is_within(at, index) and (named.is_empty() or named.any(it => tree.is_within(at, it)))
  })

  if leave.period() is none {
    dated = jobs.filter(at => entries[at].period() is not none)
    has_only_a_length = leave.dates is none and leave.length() is not none
    if has_only_a_length and dated.size == 1 and dated == named { return Parents { sure: named } }

    // Only so many starts can be tried, and a placement has more to lose than its agency.
    return Parents { possible: dated.sorted_by(at => -tree.depth(at)) }
  }

  // A leave from a placement is one from its agency too.
  reached = nesting.innermost(jobs.filter(at => reaches(leave, entries[at])), tree)
  if reached is [only] and nesting.surrounds(entries[only], leave) {
    return Parents { sure: reached }
  }

  Parents { sure: named, possible: reached.filter(at => not named.has(at)) }
}

// A job that ends as a leave begins, begins as it ends or lies within it was worked in full.
fn reaches(leave: Entry, job: Entry) -> Bool {
  if nesting.surrounds(job, leave) { return true }
  away = leave.period() else return false
  work = job.period() else return false
  is_within = nesting.holds(away, work) and away.months().count() > work.months().count()
  away.start.low < work.end.low and work.start.high < away.end.high and not is_within
}

const plain_words = """
  a an one of on i she he was took absence medical family parental paternity personal extended short
  day days
  """

// "Took medical leave" does, and "Scheduled the staff's leave" doesn't.
pub fn tells_of_a_leave(entry: Entry) -> Bool {
  is_plain = entry.heading.all(line => {
    line.terms.all(it => it.value == :leave)
      and line.unknown_words().all(word => is_among(word.lower_ascii(), plain_words))
  })

  entry.has(:leave) and (entry.dates is not none or entry.length() is not none or is_plain)
}
