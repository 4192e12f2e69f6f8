// What a job has had "since" some date lasts only as long as that job.
import ../rules/range { Range }
import ../wording/period { Period }
import ./entry { Entry }
import ./nesting

pub fn bound(take entries: List<Entry>) -> List<Entry> {
  for at in 0..entries.size {
    period = within_its_job(at, entries) else continue
    if edit entries[at].dates is some(dates) { dates.value = period }
  }

  entries
}

fn within_its_job(at: Int, entries: [Entry]) -> Period? {
  entry = entries[at]
  dates = try entry.dates
  if not dates.is_since() { return none }

  above = try nesting.outdented_from(at, entries)
  employer = nesting.lines_over(above, entries)
  if entry.heading.any(it => it.names_another_employer(employer)) { return none }

  // A heading may give several spells, and "since" goes by the last that its date may be in.
  own = dates.value
  job = try entries
    .filter(it => it.heading == entries[above].heading)
    .filter_map(it => it.period())
    .filter(it => it.months().overlap(own.start) is not none)
    .max_by(it => it.end.high)

  Period {
    shape: if job.shape == :ongoing { own.shape } else { :from_to },
    start: try job.months().overlap(own.start),
    end: Range(min(own.end.low, job.end.low), min(own.end.high, job.end.high)),
  }
}
