// Reads what depends on when each job ended. It goes by the dates as they've been corrected.
import ../rules/range { Range }
import ../wording/clause { Clause }
import ../wording/period { Period }
import ./entry { Entry }
import ./nesting

pub fn apply(take entries: List<Entry>) -> List<Entry> {
  bound_since(edit entries)
  drop_next_jobs(edit entries)
  entries
}

// What a job has had "since" some date lasts only as long as that job.
fn bound_since(edit entries: List<Entry>) {
  for at in 0..entries.size {
    period = within_its_job(at, entries) else continue
    if edit entries[at].dates is some(:written(dates)) { dates.value = period }
  }
}

fn within_its_job(at: Int, entries: [Entry]) -> Period? {
  entry = entries[at]
  dates = try entry.dates?.quote()
  if not dates.is_since() { return none }

  above = try nesting.outdented_from(at, entries)
  employer = nesting.lines_over(above, entries)
  if entry.heading.any(it => it.names_another_employer(employer)) { return none }

  // A heading may give several spells, and "since" goes by the last that its date may be in.
  own = dates.value
  job = try entries
    .filter(it => it.heading == entries[above].heading)
    .filter_map(it => it.period())
    .filter(it => it.months().overlap(own.start) is not none)
    .max_by(it => it.end.high)

  Period {
    shape: if job.shape == :ongoing { own.shape } else { :from_to },
    start: try job.months().overlap(own.start),
    end: Range(min(own.end.low, job.end.low), min(own.end.high, job.end.high)),
  }
}

// A note about the job that she left for says nothing of the one that she left.
fn drop_next_jobs(edit entries: List<Entry>) {
  for at in 0..entries.size {
    heading = copy entries[at].heading
    spells = entries.filter(it => it.heading == heading).filter_map(it => it.period())
    drop_next_job(edit entries[at].notes, heading, spells)
    drop_next_job(edit entries[at].possible_notes, heading, spells)
  }
}

fn drop_next_job(edit notes: List<Clause>, heading: [Clause], spells: [Period]) {
  for edit note in notes {
    if note.departure?.may_end(heading, spells) != true { continue }
    note.terms = []
    note.hours = []
    note.possible_hours = []
    note.transition = none
  }
}
