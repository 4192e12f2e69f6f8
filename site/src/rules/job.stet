// What the wording says about one job, and so which versions of that job could be true.
import json { Json }
import ./range { Range }
import ./specialty { Specialty }

// Work and credit are counted in thousandths of a full-time month.
pub const full_month = 1000

// One version of a job, with nothing left vague. It runs from the month `start` through `end`.
pub data Stint { start: Int, end: Int, load: Int, specialty: Specialty }

// `length` is in months, and `load` is the share of full time. The job was in one of `specialties`.
pub type Job {
  pub readonly start: Range,
  pub readonly end: Range,
  pub readonly length: Range,
  pub readonly load: Range,
  pub readonly specialties: List<Specialty>,
}
  claim 0 <= @load.low and @load.high <= full_month and @specialties.size > 0

// Whether the wording supports this version of the job.
pub spec fn Job.allows(self, stint: Stint) -> Bool {
  @start.has(stint.start)
    and @end.has(stint.end)
    and @length.low <= stint.end - stint.start + 1 <= @length.high
    and @load.has(stint.load)
    and @specialties.has(stint.specialty)
}

// Each of the start, the end and the length is cut down to what the other two leave possible.
// Returns none if they contradict each other.
pub fn Job.of(
  start: Range,
  end: Range,
  length: Range,
  load: Range,
  specialties: [Specialty],
) -> Job? {
  claim every stint: Stint {
    (result is some(job) and job.allows(stint))
      == (start.has(stint.start)
        and end.has(stint.end)
        and length.low <= stint.end - stint.start + 1 <= length.high
        and 0 <= load.low
        and load.high <= full_month
        and load.has(stint.load)
        and specialties.has(stint.specialty))
  }

  if load.low < 0 or load.high > full_month or specialties.is_empty() { return none }
  Job {
    start: try start.overlap(Range(end.low - length.high + 1, end.high - length.low + 1)),
    end: try end.overlap(Range(start.low + length.low - 1, start.high + length.high - 1)),
    length: try length.overlap(Range(end.low - start.high + 1, end.high - start.low + 1)),
    load,
    specialties,
  }
}

// Whether every version of the job covers all of these months.
pub fn Job.surely_covers(self, months: Range) -> Bool {
  @start.high <= months.low and months.high <= @end.low
}

// Whether some version covers any of them.
pub fn Job.may_cover(self, months: Range) -> Bool {
  @start.low <= months.high and months.low <= @end.high
}

// The last month, up to `limit`, that the job covers just as it does `month`.
pub fn Job.steady_until(self, month: Int, limit: Int) -> Int {
  var last = limit
  for edge in [@start.low - 1, @start.high - 1, @end.low, @end.high] {
    if month <= edge < last { last = edge }
  }

  last
}

pub fn Job.may_be_in(self, wanted: [Specialty]) -> Bool { @specialties.any(it => wanted.has(it)) }

pub fn Job.is_surely_in(self, wanted: [Specialty]) -> Bool {
  @specialties.all(it => wanted.has(it))
}

// Something that the candidate could say about a job.
pub type Fact = start(Int) | end(Int) | load(Int) | specialty(Specialty)
pub Fact is Json

pub spec fn Fact.is_true_of(self, stint: Stint) -> Bool {
  match self {
    :start(month) => stint.start == month
    :end(month) => stint.end == month
    :load(load) => stint.load == load
    :specialty(specialty) => stint.specialty == specialty
  }
}

// The job once a fact is known, or none if the wording rules that fact out.
pub fn Job.given(self, fact: Fact) -> Job? {
  // It keeps just the versions that the fact is true of, so an answer never adds a new one.
  claim every stint: Stint {
    (result is some(job) and job.allows(stint)) == (@allows(stint) and fact.is_true_of(stint))
  }

  match fact {
    :start(month) if @start.has(month) =>
      Job.of(Range.exactly(month), @end, @length, @load, @specialties)
    :end(month) if @end.has(month) =>
      Job.of(@start, Range.exactly(month), @length, @load, @specialties)
    :load(load) if @load.has(load) =>
      Job.of(@start, @end, @length, Range.exactly(load), @specialties)
    :specialty(one) if @specialties.has(one) => Job.of(@start, @end, @length, @load, [one])
    else => none
  }
}

// Whether the job's length ties its end to its start, as in "six months in 2019". No one month of
// such a job may be sure, and yet six of them are.
pub fn Job.slides(self) -> Bool {
  not @start.is_exact()
    and (@length.low > @end.low - @start.high + 1 or @length.high < @end.high - @start.low + 1)
}
