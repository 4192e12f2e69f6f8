// The least and the most credit that a history earns over many months.
import ./credit
import ./earning { Target }
import ./history { History }
import ./job { Job, Stint, full_month }
import ./range { Range }

// How many arrangements of overlapping sliding jobs are tried. Past that, the answer is still safe,
// but may be wider than it needs to be. A longer history gets fewer, since each costs more and
// there are more questions to try it for. A job that's somewhere in one year always gets its
// twelve.
fn max_arrangements(history: History) -> Int {
  (150_000 / history.jobs.size.clamp(1, 100).pow(3)).clamp(12, 400)
}

// Whether every reading that the wording supports earns an amount that's within `bounds`.
pub spec fn holds_every_reading(
  bounds: Range,
  history: History,
  from: Int,
  to: Int,
  target: Target,
) -> Bool {
  every reading: List<Stint> {
    if history.allows(reading) {
      bounds.low <= earning.earned(reading, history.tree, from, to, target) <= bounds.high
    }
  }
}

pub fn over(history: History, months: Range, target: Target) -> Range {
  claim 0 <= result.low and result.high <= months.count() * full_month
  claim holds_every_reading(result, history, months.low, months.high + 1, target)

  doubled_over(history, months, target).halved()
}

// From here on, credit is counted double, so that work at half adds up exactly.
spec fn holds_doubled(bounds: Range, history: History, from: Int, to: Int, target: Target) -> Bool {
  every reading: List<Stint> {
    if history.allows(reading) {
      bounds.low <= earning.doubled(reading, history.tree, from, to, target) <= bounds.high
    }
  }
}

fn doubled_over(history: History, months: Range, target: Target) -> Range {
  claim 0 <= result.low and result.high <= months.count() * 2 * full_month
  claim holds_doubled(result, history, months.low, months.high + 1, target)

  // Nothing is earned before the first job.
  first = (history.first_month() else months.high).clamp(months.low, months.high)
  proof earns_nothing_early(history, months.low, first, target)

  // The months are cut around the sliding jobs, so that each piece has few to arrange.
  sliding = history.jobs.filter(job => job.slides())
  var total = Range.exactly(0), from = first
  for month in first..months.high {
    invariant first <= from <= month
    invariant 0 <= total.low and total.high <= (from - months.low) * 2 * full_month
    invariant holds_doubled(total, history, months.low, from, target)

    if not is_edge(sliding, month) { continue }
    total = total.plus(arranged(history, Range(from, month), target, max_arrangements(history)))
    from = month + 1
  }

  total.plus(arranged(history, Range(from, months.high), target, max_arrangements(history)))
}

// Whether a sliding job ends or begins after this month, while none goes on across.
fn is_edge(sliding: [Job], month: Int) -> Bool {
  sliding.any(job => job.end.high == month or job.start.low == month + 1)
    and not sliding.any(job => job.start.low <= month < job.end.high)
}

// Tries each start of a sliding job, and keeps the least and the most of what they give.
fn arranged(history: History, months: Range, target: Target, budget: Int) -> Range {
  claim 0 <= result.low and result.high <= months.count() * 2 * full_month
  claim holds_doubled(result, history, months.low, months.high + 1, target)

  index =
    next_to_arrange(history, months, target, budget) else return in_steps(history, months, target)
  starts = history.jobs[index].start
  var found: Range? = none
  for start in starts.low..=starts.high {
    invariant if found is some(bounds) {
      0 <= bounds.low and bounds.high <= months.count() * 2 * full_month
    }

    invariant every reading: List<Stint> {
      if history.allows(reading) and reading[index].start < start {
        found is some(bounds)
          and bounds.low
            <= earning.doubled(reading, history.tree, months.low, months.high + 1, target)
            <= bounds.high
      }
    }

    pinned = history.given(index, :start(start)) else continue
    credit = arranged(pinned, months, target, budget / starts.count())
    found = credit.hull(found else credit)
  }

  found else panic("a job always has a start that fits")
}

// The budget may not reach every sliding job, so the choice goes by what they are, and not by the
// order that they're listed in.
fn next_to_arrange(history: History, months: Range, target: Target, budget: Int) -> Size? {
  claim if result is some(index) { index < history.jobs.size }

  var found = List<Size>()
  for index, job in history.jobs {
    if job.may_cover(months) and job.slides() and job.start.count() <= budget { found.push(index) }
  }

  found.min_by(index => turn(history.jobs[index], history.tree.depth(index), target))
}

// Those that can change the figures go first, and of those, the cheapest. The rest settles ties.
// What's at half has no say, or adding to it could take another job's turn and lower the figures.
fn turn(job: Job, depth: Int, target: Target) -> (Bool, List<Int>) {
  matters = depth > 0 or job.may_be_in(target.wanted) or job.may_be_in(target.ahead)
  ranges = [job.load, job.length, job.start, job.end].flat_map(it => [-it.low, -it.high])
  (not matters, [job.start.count(), -depth] + ranges + job.specialties.map(it => Int(it)).sorted())
}

// Goes from one month where some job may begin or end to the next.
fn in_steps(history: History, months: Range, target: Target) -> Range {
  claim 0 <= result.low and result.high <= months.count() * 2 * full_month
  claim holds_doubled(result, history, months.low, months.high + 1, target)

  var total = Range.exactly(0), from = months.low
  while from <= months.high {
    invariant months.low <= from <= months.high + 1
    invariant 0 <= total.low and total.high <= (from - months.low) * 2 * full_month
    invariant holds_doubled(total, history, months.low, from, target)

    var last = months.high
    for job in history.jobs { last = job.steady_until(from, last) }
    total = total.plus(steady(history, Range(from, last), target))
    from = last + 1
  }

  total
}

fn steady(history: History, months: Range, target: Target) -> Range {
  claim 0 <= result.low and result.high <= months.count() * 2 * full_month
  claim holds_doubled(result, history, months.low, months.high + 1, target)

  each = credit.doubled_in_each(history, months, target)
  prove every reading: List<Stint> {
    if history.allows(reading) {
      each.low * months.count()
        <= earning.doubled(reading, history.tree, months.low, months.high + 1, target)
        <= each.high * months.count()
    }
  } by {
    sum_bounds(
      range_list(months.low, months.high + 1),
      month => earning.doubled_in(reading, history.tree, month, target),
      each.low,
      each.high,
    )
  }

  Range(each.low * months.count(), each.high * months.count())
}

proof fn earns_nothing_early(history: History, from: Int, to: Int, target: Target) {
  require from == to or every job in history.jobs { to <= job.start.low }
  claim holds_doubled(Range.exactly(0), history, from, to, target)

  prove every reading: List<Stint> {
    every month in from..to {
      if history.allows(reading) {
        earning.doubled_in(reading, history.tree, month, target) == 0
      }
    }
  }
}
