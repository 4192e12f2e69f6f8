import ./samples { exact_job, job, side_by_side }
import ./specialty

const any_nursing = Target { wanted: specialty.nursing }
const icu = Target { wanted: [:icu] }

test "two full-time jobs earn one month between them" {
  history = side_by_side([exact_job(1, 6, :icu), exact_job(4, 9, :emergency)])
  expect load(history, Range.exactly(5), specialty.nursing) == Range.exactly(2000)
  expect in_month(history, 5, any_nursing) == Range.exactly(1000)
  expect in_month(history, 10, any_nursing) == Range.exactly(0)
}

test "part-time jobs add up, and the specialty that's ahead takes its share first" {
  history = side_by_side([exact_job(1, 6, :icu, load: 600), exact_job(1, 6, :emergency, load: 500)])
  expect in_month(history, 1, icu) == Range.exactly(600)
  expect in_month(history, 1, Target { wanted: [:emergency], ahead: [:icu] }) == Range.exactly(400)
}

test "a vague month or an unsure unit counts toward the most and not the least" {
  history = side_by_side([job(Range(1, 3), Range.exactly(9), [:icu, :telemetry])])
  expect in_month(history, 2, any_nursing) == Range(0, 1000)
  expect in_month(history, 3, any_nursing) == Range.exactly(1000)
  expect in_month(history, 3, icu) == Range(0, 1000)
}

test "a placement takes its agency's place, even where there's room in the month for both" {
  agency = exact_job(1, 12, :icu, load: 300)
  placement = job(Range(3, 4), Range.exactly(6), [:icu], load: Range.exactly(500))
  history = History([agency, placement], [none, 0])
  expect in_month(history, 2, icu) == Range.exactly(300)
  expect in_month(history, 3, icu) == Range(300, 500)
  expect in_month(history, 4, icu) == Range.exactly(500)
}

test "a placement in another unit takes the month from its agency's unit" {
  history = History([exact_job(1, 12, :icu), exact_job(3, 6, :emergency)], [none, 0])
  expect in_month(history, 4, icu) == Range.exactly(0)
}

test "an agency under another gives way to its placement, and the outer one gives way to both" {
  (outer, inner) = (exact_job(1, 12, :icu, load: 200), exact_job(3, 6, :icu, load: 300))
  history = History([outer, inner, exact_job(5, 8, :icu, load: 400)], [none, 0, 1])
  expect [2, 4, 6, 8, 10].map(month => in_month(history, month, icu))
    == [200, 300, 400, 400, 200].map(Range.exactly)
}

test "work at half earns half of what the wanted work leaves it" {
  target = Target { wanted: [:icu], at_half: [:step_down, :telemetry] }
  for (icu_load, step_down, telemetry, expected) in [
    (0, 1000, 0, 500),
    (0, 500, 0, 250),
    (0, 1000, 1000, 500),
    (300, 400, 0, 500),
    (500, 1000, 0, 750),
    (1000, 1000, 0, 1000),
  ] {
    history = side_by_side([
      exact_job(1, 6, :icu, load: icu_load),
      exact_job(1, 6, :step_down, load: step_down),
      exact_job(1, 6, :telemetry, load: telemetry),
    ])
    expect in_month(history, 1, target) == Range.exactly(expected)
  }
}

test "a placement at half takes the month from its agency's wanted unit" {
  history = History([exact_job(1, 12, :icu), exact_job(3, 6, :step_down)], [none, 0])
  expect in_month(history, 4, Target { wanted: [:icu], at_half: [:step_down] })
    == Range.exactly(500)
}
