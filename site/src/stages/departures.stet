// A line about the job that she left for says nothing of the one that she left.
import ../rules/range { Range }
import ../wording/clause { Clause }
import ../wording/departure
import ../wording/period { Period }
import ./entry { Entry }
import ./finding
import ./nesting

// Where the job is that the lines may tell of the end of. It's the first around them that their
// date is in.
pub fn job_of(lines: [Clause], jobs: [Entry]) -> Int? {
  line = lines[0]
  months = (try line.departure).months
  if lines[1..].any(it => it.is_dated() or it.has_role() or it.has(:facility)) { return none }
  nearest = try jobs.find_last_where(it => it.depth() <= line.depth)
  owners = [
    finding.job_around(jobs[nearest], Entry(lines), jobs),
    nearest,
    nesting.outdented_from(nearest, jobs),
  ]
  job = try owners.filter_map(it => it).first_where(at => may_be_within(months, jobs[at]))
  if departure.ends(line, jobs[job].heading) { job } else { none }
}

fn may_be_within(months: Range?, job: Entry) -> Bool {
  dates = months else return true
  job.spells().any(it => (it.period()?.months() else dates).overlap(dates) is not none)
}

// Takes the work out of each such note. It goes by the job's dates as they've been corrected.
pub fn drop(take entries: List<Entry>) -> List<Entry> {
  for at in 0..entries.size {
    heading = copy entries[at].heading
    spells = entries.filter(it => it.heading == heading).filter_map(it => it.period())
    empty(edit entries[at].notes, heading, spells)
    empty(edit entries[at].possible_notes, heading, spells)
  }

  entries
}

fn empty(edit notes: List<Clause>, heading: [Clause], spells: [Period]) {
  for edit note in notes {
    if note.departure?.may_end(heading, spells) != true { continue }
    note.terms = []
    note.hours = []
    note.possible_hours = []
    note.transition = none
  }
}
