import ./samples { exact_job, job, side_by_side }

fn verdict(history: History, months: Months, has_undated_work: Bool = false) -> Verdict {
  Requirement { months, specialties: [:icu] }.judge(history, 100, has_undated_work).verdict
}

test "a requirement is met by the lowest reading, and missed only by the highest" {
  history = side_by_side([job(Range(1, 3), Range.exactly(14), [:icu])])
  expect [12, 13, 14, 15].map(months => verdict(history, months)) == [:met, :open, :open, :not_met]
}

test "work with no dates keeps a requirement open, and never meets it" {
  history = side_by_side([exact_job(1, 12, :icu)])
  expect verdict(history, 12, has_undated_work: true) == :met
  expect verdict(history, 13, has_undated_work: true) == :open
}

test "this month and the future earn nothing" {
  history = side_by_side([exact_job(98, 200, :icu)])
  expect Requirement { months: 3 }.judge(history, 100, false).credit == Range.exactly(2000)
}

test "a look back of one year covers the twelve months before this one" {
  recent = Requirement { months: 1, within_years: 1 }
  expect recent.judge(side_by_side([exact_job(1, 200, :icu)]), 100, false).credit.low == 12_000
  expect recent.judge(side_by_side([exact_job(1, 88, :icu)]), 100, false).verdict == :met
  expect recent.judge(side_by_side([exact_job(1, 87, :icu)]), 100, false).verdict == :not_met
}

test "work that isn't an RN's doesn't count as any nursing" {
  history = side_by_side([exact_job(1, 50, :not_nursing)])
  expect Requirement { months: 1 }.judge(history, 100, false).verdict == :not_met
}

const with_step_down = Requirement { months: 9, specialties: [:icu], at_half: [:step_down] }

test "work at half is added to the wanted work, within the look back" {
  history = side_by_side([exact_job(70, 93, :step_down), exact_job(94, 99, :icu)])
  expect with_step_down.judge(history, 100, false).credit == Range.exactly(18_000)
  recent = Requirement { ..with_step_down, within_years: 1 }
  expect recent.judge(history, 100, false)
    == Judgment { credit: Range.exactly(9000), verdict: :met }
}

test "half a thousandth short is Not met" {
  history = side_by_side([exact_job(1, 17, :step_down), exact_job(18, 18, :step_down, load: 999)])
  expect with_step_down.judge(history, 100, false).verdict == :not_met
}

test "what's at half is never wanted or other than an RN's work" {
  expect with_step_down.halving([:pacu, :icu, :not_nursing, :telemetry]).at_half
    == [:pacu, :telemetry]
  expect with_step_down.wanting([:icu, :step_down]).wanting([:icu]).at_half == []
}

test "while any nursing will do, what's at half is kept and counts in full" {
  any_nursing = with_step_down.wanting([])
  history = side_by_side([exact_job(1, 12, :step_down)])
  expect any_nursing.judge(history, 100, false).credit == Range.exactly(12_000)
  expect any_nursing.wanting([:icu]) == with_step_down
}
