import ./samples { exact_job, side_by_side }

fn credits(history: History, groups: [List<Specialty>]) -> List<Int> {
  lines(history, Range(1, 12), groups).map(line => line.credit.low)
}

test "a side job gets what's left of each month, unless it's served first" {
  history = side_by_side([exact_job(1, 10, :icu), exact_job(1, 12, :emergency, load: 250)])
  expect credits(history, [[:icu], [:emergency]]) == [10_000, 500]
  expect credits(history, [[:emergency], [:icu]]) == [3_000, 7_500]
}

test "a specialty that's listed twice is served once" {
  history = side_by_side([exact_job(1, 10, :icu, load: 500)])
  expect credits(history, [[:icu], [:icu, :emergency]]) == [5_000, 0]
}
