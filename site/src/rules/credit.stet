// The least and the most credit that one calendar month can earn.
import ./earning { Target }
import ./history { Employer, History }
import ./job { Job, Stint, full_month }
import ./range { Range }
import ./specialty { Specialty }

pub fn in_month(history: History, month: Int, target: Target) -> Range {
  in_each(history, Range.exactly(month), target)
}

// Bounds that hold for each one of `months`. They're as close as they can be if no job may begin or
// end partway through.
pub fn in_each(history: History, months: Range, target: Target) -> Range {
  // No calendar month earns more than one month.
  claim 0 <= result.low and result.high <= full_month
  claim every reading: List<Stint> {
    every month in months.low..=months.high {
      if history.allows(reading) {
        result.has(earning.earned_in(reading, history.employers, month, target))
      }
    }
  }

  wanted = load(history, months, target.wanted)
  ahead = if target.ahead.is_empty() {
    Range.exactly(0)
  } else {
    load(history, months, target.ahead)
  }

  Range(
    min(wanted.low, full_month - min(full_month, ahead.high)),
    min(wanted.high, full_month - min(full_month, ahead.low)),
  )
}

// All the work in a month, which passes one month where jobs overlap.
pub fn load(history: History, months: Range, wanted: [Specialty]) -> Range {
  claim result.low >= 0
  claim every reading: List<Stint> {
    every month in months.low..=months.high {
      if history.allows(reading) {
        result.has(earning.load(reading, history.employers, month, wanted))
      }
    }
  }

  var total = Range.exactly(0)
  for employer in history.employers {
    total = total.plus(employer_load(history, employer, months, wanted))
  }

  total
}

fn employer_load(
  history: History,
  employer: Employer,
  months: Range,
  wanted: [Specialty],
) -> Range {
  proved require history.employers.has(employer)
  claim result.low >= 0
  claim every reading: List<Stint> {
    every month in months.low..=months.high {
      if history.allows(reading) {
        result.has(earning.employer_load(reading, employer, month, wanted))
      }
    }
  }

  // An agency and its placements are never added together.
  claim result.high
    <= max(
      history.jobs[employer.own].load.high,
      employer.placements.sum(index => if history.jobs[index].may_cover(months) {
        history.jobs[index].load.high
      } else {
        0
      }),
    )

  jobs = history.jobs
  placed = Range(
    employer.placements.sum(index => least_load(jobs[index], months, wanted)),
    employer.placements.sum(index => most_load(jobs[index], months, wanted)),
  )
  if employer.placements.any(index => jobs[index].surely_covers(months)) { return placed }

  // The month went either to the agency or to a placement that may have reached into it.
  var least = least_load(jobs[employer.own], months, wanted)
  for at, index in employer.placements {
    invariant 0 <= least <= least_load(jobs[employer.own], months, wanted)
    invariant every earlier in employer.placements[..at] {
      if jobs[earlier].may_cover(months) { least <= lightest_load(jobs[earlier], wanted) }
    }

    if jobs[index].may_cover(months) { least = min(least, lightest_load(jobs[index], wanted)) }
  }

  Range(least, max(most_load(jobs[employer.own], months, wanted), placed.high))
}

fn lightest_load(job: Job, wanted: [Specialty]) -> Int {
  if job.is_surely_in(wanted) { job.load.low } else { 0 }
}

fn least_load(job: Job, months: Range, wanted: [Specialty]) -> Int {
  if job.surely_covers(months) { lightest_load(job, wanted) } else { 0 }
}

fn most_load(job: Job, months: Range, wanted: [Specialty]) -> Int {
  if job.may_cover(months) and job.may_be_in(wanted) { job.load.high } else { 0 }
}
