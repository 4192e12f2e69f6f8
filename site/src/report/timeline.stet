// What the timeline draws: a lane for each position, and the credit that each month earns.
import ../rules/credit
import ../rules/earning { Target }
import ../rules/history { History }
import ../rules/job { Job, full_month }
import ../rules/range { Range }
import ../rules/requirement { Month, Requirement }
import ../rules/specialty

// Months in a row that are all alike. `share` is how much of each is worked or earned.
pub data Run { months: Range, share: Range }

// `job` is a place in the history's list of jobs.
pub data Lane { job: Size, runs: List<Run> }

pub data Timeline {
  months: Range,  // These are always whole years.
  lanes: List<Lane>,
  earned: List<Run>,
  overlaps: List<Run>,  // Where the jobs surely add up to more than a month can earn.
  toward_posting: List<Run>,
  too_early: Range?,  // The months that the posting doesn't look back to.
}

// There's nothing to draw until some job has begun.
pub fn of(history: History, requirement: Requirement, this_month: Month) -> Timeline? {
  last_worked = min(try history.jobs.map(job => job.end.high).max(), this_month - 1)
  worked = try Range.between(try history.first_month(), last_worked)
  months = Range(worked.low / 12 * 12, worked.high / 12 * 12 + 11)
  (nursing, toward) = (Target { wanted: specialty.nursing }, requirement.target())
  first_counted = requirement.first_month(this_month)

  Timeline {
    months,
    lanes: lanes(history, worked),
    earned: runs(worked, month => credit.in_month(history, month, nursing)),
    overlaps: runs(
      worked,
      month => Range.exactly(
        if credit.load(history, Range.exactly(month), specialty.nursing).low > full_month {
          full_month
        } else {
          0
        }
      ),
    ),
    toward_posting: runs(worked, month => if month < first_counted {
      Range.exactly(0)
    } else {
      credit.in_month(history, month, toward)
    }),
    too_early: Range.between(months.low, min(months.high, first_counted - 1)),
  }
}

fn lanes(history: History, months: Range) -> List<Lane> {
  history.in_order(history.employers).map(job => {
    placements = history.tree.descendants(job).map(index => copy history.jobs[index])
    Lane {
      job,
      runs: runs(months, month => worked(history.jobs[job], placements, Range.exactly(month))),
    }
  })
}

// An agency's lane is left empty where a placement takes its place.
fn worked(job: Job, placements: [Job], month: Range) -> Range {
  if not job.may_cover(month) or placements.any(it => it.surely_covers(month)) {
    return Range.exactly(0)
  }

  is_sure = job.surely_covers(month) and not placements.any(it => it.may_cover(month))
  Range(if is_sure { job.load.low } else { 0 }, job.load.high)
}

// Months with no share are left out.
fn runs(months: Range, share_of: fn(Int) -> Range) -> List<Run> {
  var found = List<Run>()
  for month in months.low..=months.high {
    share = share_of(month)
    if edit found.last() is some(run) and run.share == share and run.months.high == month - 1 {
      run.months.high = month
    } else if share.high > 0 {
      found.push(Run { months: Range.exactly(month), share })
    }
  }

  found
}

// The years to label, thinned so that there are no more than `most`.
pub fn Timeline.years(self, most: Int) -> List<Int> {
  all = Range(@months.low / 12, @months.high / 12)
  all.values().filter(year => (year - all.low) % all.count().ceil_div(most) == 0)
}
