import ./samples { exact_job, job, side_by_side }
import ./specialty { Specialty }

const icu = Target { wanted: [:icu] }

fn in_months(low: Int, high: Int) -> Range { Range(low * full_month, high * full_month) }

test "overlapping jobs earn each month once" {
  history = side_by_side([exact_job(1, 12, :icu), exact_job(7, 18, :icu)])
  expect over(history, Range(1, 30), icu) == in_months(18, 18)
  expect over(history, Range(10, 30), icu) == in_months(9, 9)
}

test "six months somewhere in a year are six months" {
  vague = job(Range(1, 12), Range(1, 12), [:icu], length: Range.exactly(6))
  expect over(side_by_side([vague]), Range(1, 12), icu) == in_months(6, 6)
  expect over(side_by_side([vague]), Range(5, 12), icu) == in_months(2, 6)
  expect over(side_by_side([vague, vague]), Range(1, 12), icu) == in_months(6, 12)
}

test "sliding jobs in different years don't use up each other's arrangements" {
  jobs = List.filled_by(9, year => {
    months = Range(year * 12, year * 12 + 11)
    job(months, months, [:icu], length: Range.exactly(3))
  })

  expect over(side_by_side(jobs), Range(0, 200), icu) == in_months(27, 27)
}

test "with too many sliding jobs to arrange, the bounds are wider but still hold" {
  vague = job(Range(1, 60), Range(1, 60), [:icu], length: Range.exactly(3))
  bounds = over(side_by_side(List.filled(5, vague)), Range(1, 60), icu)
  expect bounds == in_months(3, 60)  // The five could come to 15 at the most.
}

// The rest compares the bounds with a model that tries every reading of a small history.
type Small = Int where 0 <= it <= 2
type Units = just_icu | just_emergency | either

table specialties_of(units: Units) -> List<Specialty> {
  :just_icu       => [:icu]
  :just_emergency => [:emergency]
  :either         => [:icu, :emergency]
}

data Sketch {
  start: Small,
  start_slack: Small,
  length: Small,
  end_slack: Small,
  is_length_known: Bool,
  is_part_time: Bool,
  units: Units,
}

fn Sketch.job(self) -> Job {
  end = @start + @length
  job(
    Range(@start, @start + @start_slack),
    Range(end, end + @end_slack),
    specialties_of(@units),
    load: if @is_part_time { Range(300, 700) } else { Range.exactly(1000) },
    length: if @is_length_known { Range.exactly(@length + 1) } else { Range(1, 9) },
  )
}

fn versions(of: Job) -> List<Stint> {
  var found = List<Stint>()
  for start in of.start.values() {
    for end in of.end.values().filter(end => of.length.has(end - start + 1)) {
      for load in Set.of([of.load.low, of.load.high]) {
        for specialty in of.specialties { found.push(Stint { start, end, load, specialty }) }
      }
    }
  }

  found
}

// Every way that three jobs can be under each other.
type Layout = apart | one_placed | both_placed | in_a_chain

table agencies(layout: Layout) -> List<Int?> {
  :apart       => [none, none, none]
  :one_placed  => [none, 0, none]
  :both_placed => [none, 0, 0]
  :in_a_chain  => [none, 0, 1]
}

const span = Range(1, 6)

// Hands out each month's credit, first to the emergency room if that's ahead, and gives the ICU's.
fn model(stints: [Stint; 3], layout: Layout, is_behind: Bool) -> List<Int> {
  span.values().map(month => {
    is_on = stints.map(it => it.start <= month <= it.end)
    var working = List<Stint>()
    is_first_replaced = match layout {
      :apart => false
      :one_placed => is_on[1]
      :both_placed | :in_a_chain => is_on[1] or is_on[2]
    }

    if is_on[0] and not is_first_replaced { working.push(stints[0]) }
    if is_on[1] and not (layout == :in_a_chain and is_on[2]) { working.push(stints[1]) }
    if is_on[2] { working.push(stints[2]) }

    var left = 1000
    if is_behind {
      for it in working.filter(it => it.specialty == :emergency) { left -= min(left, it.load) }
    }

    min(left, working.filter(it => it.specialty == :icu).sum(it => it.load))
  })
}

fn extremes(amounts: [Int]) -> Range { Range(amounts.min() else 0, amounts.max() else 0) }

// Gives the page's bounds, and what the model earns in each month of each reading.
fn compared(sketches: [Sketch; 3], layout: Layout, is_behind: Bool) -> (Range, List<List<Int>>) {
  jobs = sketches.map(it => it.job())
  var readings = List<List<Int>>()
  for a in versions(jobs[0]) {
    for b in versions(jobs[1]) {
      for c in versions(jobs[2]) { readings.push(model([a, b, c], layout, is_behind)) }
    }
  }

  target = Target { wanted: [:icu], ahead: if is_behind { [:emergency] } else { [] } }
  (over(History(jobs, agencies(layout)), span, target), readings)
}

test "with no vague dates on a placement, the bounds are the lowest and the highest reading" (
  drawn: [Sketch; 3],
  layout: Layout,
  is_behind: Bool,
) {
  set_time_limit(120s)
  var sketches = drawn
  for at, agency in agencies(layout) {
    if agency is not none {
      sketches[at] = Sketch { ..drawn[at], start_slack: 0, end_slack: 0 }
    }
  }

  (bounds, readings) = compared(sketches, layout, is_behind)
  expect bounds == extremes(readings.map(it => it.sum()))
}

// A vague placement may help in one month and hurt in another, though no one reading does both.
test "with them, the bounds are no wider than each month's lowest and highest reading" (
  sketches: [Sketch; 3],
  layout: Layout,
  is_behind: Bool,
) {
  set_time_limit(120s)
  (bounds, readings) = compared(sketches, layout, is_behind)
  expect bounds.hull(extremes(readings.map(it => it.sum()))) == bounds

  var widest = Range.exactly(0)
  for at in 0..span.count() { widest = widest.plus(extremes(readings.map(it => it[at]))) }
  expect widest.hull(bounds) == widest
}

type Length = Int where 1 <= it <= 6

test "which sliding jobs get arranged doesn't depend on their order" (
  drawn: [(Length, Small, Units); 4],
) {
  set_time_limit(120s)
  jobs = drawn.map(
    ((length, hours, units)) => job(
      Range(1, 12),
      Range(1, 12),
      specialties_of(units),
      load: Range.exactly(300 + 300 * hours),
      length: Range.exactly(length),
    )
  )

  expect over(side_by_side(jobs), Range(1, 12), icu)
    == over(side_by_side(jobs.reversed()), Range(1, 12), icu)
}
