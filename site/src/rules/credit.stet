// The least and the most credit that one calendar month can earn.
import ./branches
import ./earning { Target }
import ./history { History }
import ./job { Job, Stint, full_month }
import ./range { Range }
import ./specialty { Specialty }

pub fn in_month(history: History, month: Int, target: Target) -> Range {
  // No calendar month earns more than one month.
  claim 0 <= result.low and result.high <= full_month
  claim every reading: List<Stint> {
    if history.allows(reading) {
      result.has(earning.earned_in(reading, history.tree, month, target))
    }
  }

  claim every ceilings: List<Int> {
    if are_ceilings(ceilings, history, Range.exactly(month)) {
      result.high <= sum_at(ceilings, history.employers)
    }
  }

  doubled_in_each(history, Range.exactly(month), target).halved()
}

// Bounds on twice the credit of each one of `months`. They're closest if no job may begin or end
// partway through.
pub fn doubled_in_each(history: History, months: Range, target: Target) -> Range {
  // No calendar month earns more than one month.
  claim 0 <= result.low and result.high <= 2 * full_month
  claim every reading: List<Stint> {
    every month in months.low..=months.high {
      if history.allows(reading) {
        result.has(earning.doubled_in(reading, history.tree, month, target))
      }
    }
  }

  claim every ceilings: List<Int> {
    if are_ceilings(ceilings, history, months) {
      result.high <= 2 * sum_at(ceilings, history.employers)
    }
  }

  ahead = if target.ahead.is_empty() {
    Range.exactly(0)
  } else {
    load(history, months, target.ahead)
  }

  // Wanted work is in both shares, and work at half is in just one.
  in_full = share(load(history, months, target.wanted), ahead)
  if target.at_half.is_empty() { return in_full.plus(in_full) }
  in_full.plus(share(load(history, months, target.wanted + target.at_half), ahead))
}

// What some work gets of a month, once the work that's ahead has been served.
fn share(wanted: Range, ahead: Range) -> Range {
  Range(
    min(wanted.low, full_month - min(full_month, ahead.high)),
    min(wanted.high, full_month - min(full_month, ahead.low)),
  )
}

// All the work in a month, which passes one month where jobs overlap.
pub fn load(history: History, months: Range, wanted: [Specialty]) -> Range {
  claim result.low >= 0
  claim every reading: List<Stint> {
    every month in months.low..=months.high {
      if history.allows(reading) {
        result.has(earning.load(reading, history.tree, month, wanted))
      }
    }
  }

  // An agency and its placements are never added together.
  claim every ceilings: List<Int> {
    if are_ceilings(ceilings, history, months) {
      result.high <= sum_at(ceilings, history.employers)
    }
  }

  prove every reading: List<Stint> {
    every month in months.low..=months.high {
      if history.allows(reading) {
        earning.load(reading, history.tree, month, wanted)
          == history.employers.sum(own => branches.load(reading, history.tree, own, month, wanted))
      }
    }
  } by {
    branches.make_the_whole(reading, history.tree, month, wanted)
  }

  together(history, history.employers, months, wanted).load
}

// Whether each job's ceiling is the greater of its own hours and its placements' ceilings together.
pub spec fn are_ceilings(ceilings: [Int], history: History, months: Range) -> Bool {
  every own in 0..history.jobs.size {
    job = history.jobs[own]
    hours = if job.may_cover(months) { job.load.high } else { 0 }
    ceilings.get(own) == max(hours, sum_at(ceilings, history.placements[own]))
  }
}

pub spec fn sum_at(ceilings: [Int], jobs: [Int]) -> Int {
  jobs.sum(job => ceilings.get(job) else 0)
}

// The work of some jobs and all that's under them. `is_sure` says that one of them covers the
// months, and `lightest` is the least that they come to in a month that one does cover.
type Work { load: Range, lightest: Int, is_sure: Bool }
  claim @load.low >= 0 and @lightest >= 0

spec fn Work.allows(self, amount: Int, is_active: Bool) -> Bool {
  @load.low <= amount <= @load.high
    and if is_active { @lightest <= amount } else { amount == 0 and not @is_sure }
}

spec fn Work.bounds(
  self,
  history: History,
  jobs: [Int],
  months: Range,
  wanted: [Specialty],
) -> Bool {
  every reading: List<Stint> {
    every month in months.low..=months.high {
      if history.allows(reading) {
        @allows(
          jobs.sum(own => branches.load(reading, history.tree, own, month, wanted)),
          any own in jobs { branches.is_active(reading, history.tree, own, month) },
        )
      }
    }
  }
}

fn together(history: History, jobs: [Int], months: Range, wanted: [Specialty]) -> Work {
  proved require every own in jobs { 0 <= own < history.jobs.size }
  claim result.bounds(history, jobs, months, wanted)
  claim every ceilings: List<Int> {
    if are_ceilings(ceilings, history, months) { result.load.high <= sum_at(ceilings, jobs) }
  }

  var total = Work { load: Range.exactly(0), lightest: full_month, is_sure: false }
  for at, own in jobs {
    invariant total.bounds(history, jobs[..at], months, wanted)

    work = with_placements(history, own, months, wanted)
    total = Work {
      load: total.load.plus(work.load),
      lightest: min(total.lightest, work.lightest),
      is_sure: total.is_sure or work.is_sure,
    }
  }

  total
}

fn with_placements(history: History, own: Int, months: Range, wanted: [Specialty]) -> Work {
  proved require 0 <= own < history.jobs.size
  claim every reading: List<Stint> {
    every month in months.low..=months.high {
      if history.allows(reading) {
        result.allows(
          branches.load(reading, history.tree, own, month, wanted),
          branches.is_active(reading, history.tree, own, month),
        )
      }
    }
  } by {
    branches.split(reading, history.tree, own, month, wanted)
  }

  claim every ceilings: List<Int> {
    if are_ceilings(ceilings, history, months) { result.load.high <= ceilings[own] }
  }

  job = history.jobs[own]
  placed = together(history, history.placements[own], months, wanted)
  if placed.is_sure or not job.may_cover(months) { return placed }

  // The month went either to the agency or to a placement that may have reached into it.
  lightest = min(lightest_load(job, wanted), placed.lightest)
  is_sure = job.surely_covers(months)
  most = max(heaviest_load(job, wanted), placed.load.high)
  Work { load: Range(if is_sure { lightest } else { 0 }, most), lightest, is_sure }
}

fn lightest_load(job: Job, wanted: [Specialty]) -> Int {
  if job.is_surely_in(wanted) { job.load.low } else { 0 }
}

fn heaviest_load(job: Job, wanted: [Specialty]) -> Int {
  if job.may_be_in(wanted) { job.load.high } else { 0 }
}
