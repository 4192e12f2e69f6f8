import ./samples { exact_job, job, side_by_side }
import ./specialty { Specialty }

const icu = Target { wanted: [:icu] }

fn in_months(low: Int, high: Int) -> Range { Range(low * full_month, high * full_month) }

test "overlapping jobs earn each month once" {
  history = side_by_side([exact_job(1, 12, :icu), exact_job(7, 18, :icu)])
  expect over(history, Range(1, 30), icu) == in_months(18, 18)
  expect over(history, Range(10, 30), icu) == in_months(9, 9)
}

test "six months somewhere in a year are six months" {
  vague = job(Range(1, 12), Range(1, 12), [:icu], length: Range.exactly(6))
  expect over(side_by_side([vague]), Range(1, 12), icu) == in_months(6, 6)
  expect over(side_by_side([vague]), Range(5, 12), icu) == in_months(2, 6)
  expect over(side_by_side([vague, vague]), Range(1, 12), icu) == in_months(6, 12)
}

test "sliding jobs in different years don't use up each other's arrangements" {
  jobs = List.filled_by(9, year => {
    months = Range(year * 12, year * 12 + 11)
    job(months, months, [:icu], length: Range.exactly(3))
  })

  expect over(side_by_side(jobs), Range(0, 200), icu) == in_months(27, 27)
}

test "with too many sliding jobs to arrange, the bounds are wider but still hold" {
  vague = job(Range(1, 60), Range(1, 60), [:icu], length: Range.exactly(3))
  bounds = over(side_by_side(List.filled(5, vague)), Range(1, 60), icu)
  expect bounds == in_months(3, 60)  // The five could come to 15 at the most.
}

// The rest compares the bounds with a model that tries every reading of a small history.
type Small = Int where 0 <= it <= 2
type Units = just_icu | just_emergency | either

data Sketch {
  start: Small,
  start_slack: Small,
  length: Small,
  end_slack: Small,
  is_length_known: Bool,
  is_part_time: Bool,
  units: Units,
}

fn Sketch.job(self) -> Job {
  end = @start + @length
  specialties: List<Specialty> = match @units {
    :just_icu => [:icu]
    :just_emergency => [:emergency]
    :either => [:icu, :emergency]
  }

  job(
    Range(@start, @start + @start_slack),
    Range(end, end + @end_slack),
    specialties,
    load: if @is_part_time { Range(300, 700) } else { Range.exactly(1000) },
    length: if @is_length_known { Range.exactly(@length + 1) } else { Range(1, 9) },
  )
}

fn versions(of: Job) -> List<Stint> {
  var found = List<Stint>()
  for start in of.start.values() {
    for end in of.end.values().filter(end => of.length.has(end - start + 1)) {
      for load in Set.of([of.load.low, of.load.high]) {
        for specialty in of.specialties { found.push(Stint { start, end, load, specialty }) }
      }
    }
  }

  found
}

// Hands out each month's credit, first to the emergency room if that's ahead, and counts the ICU's.
fn model(first: Stint, second: Stint, other: Stint, is_placed: Bool, is_behind: Bool) -> Int {
  Range(1, 6).values().sum(month => {
    is_replaced = is_placed and second.start <= month <= second.end
    stints: List<Stint> = if is_replaced { [second, other] } else { [first, second, other] }
    working = stints.filter(it => it.start <= month <= it.end)
    var left = 1000
    if is_behind {
      for it in working.filter(it => it.specialty == :emergency) { left -= min(left, it.load) }
    }

    min(left, working.filter(it => it.specialty == :icu).sum(it => it.load))
  })
}

test "the bounds are those of the lowest and the highest reading" (
  first: Sketch,
  second: Sketch,
  other: Sketch,
  is_placed: Bool,
  is_behind: Bool,
) {
  history = History(
    [first.job(), second.job(), other.job()],
    [none, if is_placed { 0 } else { none }, none],
  )
  var totals = List<Int>()
  for a in versions(first.job()) {
    for b in versions(second.job()) {
      for c in versions(other.job()) { totals.push(model(a, b, c, is_placed, is_behind)) }
    }
  }

  truth = Range(totals.min() else 0, totals.max() else 0)
  target = Target { wanted: [:icu], ahead: if is_behind { [:emergency] } else { [] } }
  bounds = over(history, Range(1, 6), target)

  // A vague placement may help in one month and hurt in another, so there the bounds may be wider.
  if is_placed { expect bounds.hull(truth) == bounds } else { expect bounds == truth }
}
