const full_time = Range.exactly(full_month)

fn six_months_in_a_year() -> Job {
  Job.of(Range(1, 12), Range(1, 12), Range.exactly(6), full_time, [:icu, :emergency])
    else panic("six months fit in a year")
}

test "a known length narrows the start and the end" {
  job = six_months_in_a_year()
  expect job.start == Range(1, 7) and job.end == Range(6, 12)
  expect not job.surely_covers(Range.exactly(6))
  expect job.may_cover(Range(12, 20)) and not job.may_cover(Range(13, 20))
}

test "dates that can't hold the length make no job" {
  expect Job.of(Range(1, 3), Range(1, 3), Range.exactly(6), full_time, [:icu]) is none
}

test "knowing the start of a job of known length settles its end" {
  expect six_months_in_a_year().given(:start(3))?.end == Range.exactly(8)
}

test "a fact that the wording rules out is refused" {
  job = six_months_in_a_year()
  expect job.given(:start(8)) is none
  expect job.given(:end(5)) is none
  expect job.given(:load(500)) is none
  expect job.given(:specialty(:nicu)) is none
  expect job.given(:specialty(:icu))?.is_surely_in([:icu]) == true
}
