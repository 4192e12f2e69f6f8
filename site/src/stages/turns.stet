// Puts the changes within a job in order, as far as their dates allow, and dates what's between.
import ../rules/range { Range }
import ../wording/period { Period }

// A moment at which the work changed. `months` has those that may be the first of what's new, and
// if it `is_within` the job, that's one of the job's. Turns of one `series` came in the order that
// they're listed in. `before` and `after` name the parts on either side, and `words` and `line` say
// where it's written.
pub data Turn {
  months: Range,
  is_within: Bool = false,
  series: Int,
  before: Text,
  after: Text,
  words: Text,
  line: Size,
}

// Two that are both just "in 2021" may have come in either order.
pub fn is_before(all: [Turn], one: Int, other: Int) -> Bool {
  (first, second) = (all[one].months, all[other].months)
  if all[one].series == all[other].series or (first == second and first.is_exact()) {
    return one < other
  }

  first.high <= second.low
}

// Whether the turn may be one of the first `count`.
pub fn may_have_come(all: [Turn], turn: Int, count: Int) -> Bool {
  Range(0, all.size - 1).values().count(it => is_before(all, it, turn)) < count
}

pub fn has_come(all: [Turn], turn: Int, count: Int) -> Bool {
  Range(0, all.size - 1).values().count(it => not is_before(all, turn, it)) <= count
}

// The months in which the turn that has `count` others before it may be, whichever that is.
fn months_of(all: [Turn], count: Int) -> Range {
  Range(all.map(it => it.months.low).sorted()[count], all.map(it => it.months.high).sorted()[count])
}

// The part of a job that follows its first `count` turns, or none if that surely has no months.
pub fn part_of(job: Period, all: [Turn], count: Int) -> Period? {
  has_a_month = count == all.size and all.all(it => it.is_within)
  var part = Period {
    ..job,
    length: Range(if has_a_month { 1 } else { 0 }, period.any_length.high),
  }

  if count > 0 {
    from = months_of(all, count - 1)
    if from.low > job.end.high { return none }
    last_start = min(max(from.high, job.start.high), job.end.high + 1)
    part.start = Range(max(from.low, job.start.low), last_start)
  }

  if count < all.size {
    next = months_of(all, count)
    if next.high <= part.start.low { return none }
    if next.low <= job.end.high { part.shape = :from_to }
    part.end =
      Range(min(max(next.low, job.start.low) - 1, job.end.low), min(next.high - 1, job.end.high))
  }

  part
}

// Gives "before “Went per diem in 2021”" for the part that follows the first `count` turns.
pub fn label(all: [Turn], count: Int) -> Text {
  rank = max(count, 1)
  tied = Range(0, all.size - 1)
    .values()
    .filter(it => may_have_come(all, it, rank) and not has_come(all, it, rank - 1))
  if tied is [only] {
    return if count == 0 { all[only].before } else { all[only].after }
  }

  words = tied.map(it => "“{all[it].words}”").join(" and ")
  earlier = Range(0, all.size - 1).values().count(it => has_come(all, it, rank - 1))
  if count == 0 { return "before {words}" }
  if count - earlier == tied.size { "after {words}" } else { "after {count - earlier} of {words}" }
}
