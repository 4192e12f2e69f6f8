import ./samples { exact_job, job, side_by_side }
import ./specialty { Specialty }

const icu = Target { wanted: [:icu] }

fn in_months(low: Int, high: Int) -> Range { Range(low * full_month, high * full_month) }

test "overlapping jobs earn each month once" {
  history = side_by_side([exact_job(1, 12, :icu), exact_job(7, 18, :icu)])
  expect over(history, Range(1, 30), icu) == in_months(18, 18)
  expect over(history, Range(10, 30), icu) == in_months(9, 9)
}

test "six months somewhere in a year are six months" {
  vague = job(Range(1, 12), Range(1, 12), [:icu], length: Range.exactly(6))
  expect over(side_by_side([vague]), Range(1, 12), icu) == in_months(6, 6)
  expect over(side_by_side([vague]), Range(5, 12), icu) == in_months(2, 6)
  expect over(side_by_side([vague, vague]), Range(1, 12), icu) == in_months(6, 12)
}

test "sliding jobs in different years don't use up each other's arrangements" {
  jobs = List.filled_by(9, year => {
    months = Range(year * 12, year * 12 + 11)
    job(months, months, [:icu], length: Range.exactly(3))
  })

  expect over(side_by_side(jobs), Range(0, 200), icu) == in_months(27, 27)
}

test "with too many sliding jobs to arrange, the bounds are wider but still hold" {
  vague = job(Range(1, 60), Range(1, 60), [:icu], length: Range.exactly(3))
  bounds = over(side_by_side(List.filled(5, vague)), Range(1, 60), icu)
  expect bounds == in_months(3, 60)  // The five could come to 15 at the most.
}

const icu_or_half = Target { wanted: [:icu], at_half: [:step_down] }

test "work at half is added up before it's halved, so an odd load loses nothing" {
  history = side_by_side([exact_job(1, 16, :step_down, load: 375)])
  expect over(history, Range(1, 30), icu_or_half) == in_months(3, 3)
}

test "a sliding job has the same start for the wanted work as for the work at half" {
  // It adds least to the ICU's months if it's early, and least to both units' if it's late.
  vague = job(Range(1, 12), Range(1, 12), [:icu], length: Range.exactly(6))
  history = side_by_side([exact_job(1, 4, :icu), exact_job(7, 12, :step_down), vague])
  expect over(history, Range(1, 12), icu_or_half).low == 9 * full_month
}

test "sliding jobs at half don't use up a wanted job's arrangements" {
  wanted = job(Range(1, 60), Range(1, 60), [:icu], length: Range.exactly(20))
  brief = job(Range(1, 20), Range(1, 20), [:step_down], length: Range.exactly(1))
  history = side_by_side([brief, brief, wanted])
  expect over(history, Range(1, 60), icu).low == 20 * full_month
  expect over(history, Range(1, 60), icu_or_half).low == 20 * full_month
}

// The rest compares the bounds with a model that tries every reading of a small history.
type Small = Int where 0 <= it <= 2
type Units = just_icu | just_emergency | either

table specialties_of(units: Units) -> List<Specialty> {
  :just_icu       => [:icu]
  :just_emergency => [:emergency]
  :either         => [:icu, :emergency]
}

data Sketch {
  start: Small,
  start_slack: Small,
  length: Small,
  end_slack: Small,
  is_length_known: Bool,
  is_part_time: Bool,
  units: Units,
}

fn Sketch.job(self) -> Job {
  end = @start + @length
  job(
    Range(@start, @start + @start_slack),
    Range(end, end + @end_slack),
    specialties_of(@units),
    load: if @is_part_time { Range(300, 700) } else { Range.exactly(1000) },
    length: if @is_length_known { Range.exactly(@length + 1) } else { Range(1, 9) },
  )
}

fn versions(of: Job) -> List<Stint> {
  var found = List<Stint>()
  for start in of.start.values() {
    for end in of.end.values().filter(end => of.length.has(end - start + 1)) {
      for load in Set.of([of.load.low, of.load.high]) {
        for specialty in of.specialties { found.push(Stint { start, end, load, specialty }) }
      }
    }
  }

  found
}

// Every way that three jobs can be under each other.
type Layout = apart | one_placed | both_placed | in_a_chain

table agencies(layout: Layout) -> List<Int?> {
  :apart       => [none, none, none]
  :one_placed  => [none, 0, none]
  :both_placed => [none, 0, 0]
  :in_a_chain  => [none, 0, 1]
}

const span = Range(1, 6)

// What the emergency room is to the ICU.
type Standing = ignored | ahead | at_half

// Hands out each month's credit, first to the emergency room if that's ahead, and gives the ICU's.
// If it's at half, it adds half of what it gets after the ICU.
fn model(stints: [Stint; 3], layout: Layout, standing: Standing) -> List<Int> {
  span.values().map(month => {
    is_on = stints.map(it => it.start <= month <= it.end)
    var working = List<Stint>()
    is_first_replaced = match layout {
      :apart => false
      :one_placed => is_on[1]
      :both_placed | :in_a_chain => is_on[1] or is_on[2]
    }

    if is_on[0] and not is_first_replaced { working.push(stints[0]) }
    if is_on[1] and not (layout == :in_a_chain and is_on[2]) { working.push(stints[1]) }
    if is_on[2] { working.push(stints[2]) }

    var left = 1000
    if standing == :ahead {
      for it in working.filter(it => it.specialty == :emergency) { left -= min(left, it.load) }
    }

    in_icu = min(left, working.filter(it => it.specialty == :icu).sum(it => it.load))
    related = working.filter(it => standing == :at_half and it.specialty == :emergency)
    in_icu + min(left - in_icu, related.sum(it => it.load)) / 2
  })
}

fn extremes(amounts: [Int]) -> Range { Range(amounts.min() else 0, amounts.max() else 0) }

// Gives the page's bounds, and what the model earns in each month of each reading.
fn compared(sketches: [Sketch; 3], layout: Layout, standing: Standing) -> (Range, List<List<Int>>) {
  jobs = sketches.map(it => it.job())
  var readings = List<List<Int>>()
  for a in versions(jobs[0]) {
    for b in versions(jobs[1]) {
      for c in versions(jobs[2]) { readings.push(model([a, b, c], layout, standing)) }
    }
  }

  target = Target {
    wanted: [:icu],
    ahead: if standing == :ahead { [:emergency] } else { [] },
    at_half: if standing == :at_half { [:emergency] } else { [] },
  }

  (over(History(jobs, agencies(layout)), span, target), readings)
}

test "with no vague dates on a placement, the bounds are the lowest and the highest reading" (
  drawn: [Sketch; 3],
  layout: Layout,
  standing: Standing,
) {
  set_time_limit(120s)
  var sketches = drawn
  for at, agency in agencies(layout) {
    if agency is not none {
      sketches[at] = Sketch { ..drawn[at], start_slack: 0, end_slack: 0 }
    }
  }

  (bounds, readings) = compared(sketches, layout, standing)
  expect bounds == extremes(readings.map(it => it.sum()))
}

// A vague placement may help in one month and hurt in another, though no one reading does both.
test "with them, the bounds are no wider than each month's lowest and highest reading" (
  sketches: [Sketch; 3],
  layout: Layout,
  is_behind: Bool,
) {
  set_time_limit(120s)
  (bounds, readings) = compared(sketches, layout, if is_behind { :ahead } else { :ignored })
  expect bounds.hull(extremes(readings.map(it => it.sum()))) == bounds

  var widest = Range.exactly(0)
  for at in 0..span.count() { widest = widest.plus(extremes(readings.map(it => it[at]))) }
  expect widest.hull(bounds) == widest
}

test "with them and work at half, the bounds hold every reading, and are halfway to its being wanted" (
  sketches: [Sketch; 3],
  layout: Layout,
) {
  set_time_limit(120s)
  (bounds, readings) = compared(sketches, layout, :at_half)
  expect bounds.hull(extremes(readings.map(it => it.sum()))) == bounds

  history = History(sketches.map(it => it.job()), agencies(layout))
  halfway = over(history, span, icu)
    .plus(over(history, span, Target { wanted: [:icu, :emergency] }))
    .halved()
  expect halfway.hull(bounds) == halfway
}

type Length = Int where 1 <= it <= 6

test "which sliding jobs get arranged doesn't depend on their order" (
  drawn: [(Length, Small, Units); 4],
) {
  set_time_limit(120s)
  jobs = drawn.map(
    ((length, hours, units)) => job(
      Range(1, 12),
      Range(1, 12),
      specialties_of(units),
      load: Range.exactly(300 + 300 * hours),
      length: Range.exactly(length),
    )
  )

  expect over(side_by_side(jobs), Range(1, 12), icu)
    == over(side_by_side(jobs.reversed()), Range(1, 12), icu)
}

const mixes: List<List<Specialty>> = [
  [:icu],
  [:step_down],
  [:telemetry],
  [:icu, :step_down],
  [:step_down, :telemetry],
]

type Mix = Int where 0 <= it < mixes.size

// There are more sliding jobs here than can be arranged.
test "adding a specialty at half never lowers the least or the most" (
  drawn: [(Length, Length, Small, Mix); 5],
  layout: Layout,
) {
  set_time_limit(120s)
  jobs = drawn.map(
    ((start, length, hours, mix)) => job(
      Range(start, 14),
      Range(start, 14),
      mixes[mix],
      load: Range(325 * hours, 350 + 325 * hours),
      length: Range.exactly(length),
    )
  )

  history = History(jobs, agencies(layout) + [none, none])
  var target = icu, before = over(history, Range(1, 14), icu)
  for added in [Specialty.step_down, :telemetry] {
    target.at_half.push(added)
    after = over(history, Range(1, 14), target)
    expect before.low <= after.low and before.high <= after.high
    before = after
  }
}
