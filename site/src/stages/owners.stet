// Finds the job that a line belongs to, where it tells of a change in that job or of leaving it.
import ../rules/range { Range }
import ../wording/clause { Clause }
import ../wording/cues
import ../wording/departure
import ../wording/hours
import ../wording/transition { Transition }
import ./entry { Entry }
import ./finding { Skipped }
import ./mapping
import ./nesting

pub fn job_told_of(lines: [Clause], jobs: [Entry], skipped: [Skipped]) -> Int? {
  job_changed_by(lines, jobs, skipped) else job_left_by(lines, jobs)
}

// A change splits its job, so it needs a date that may be within dates that the job has.
fn job_changed_by(lines: [Clause], jobs: [Entry], skipped: [Skipped]) -> Int? {
  line = lines[0].without_studies()
  months = try line.transition?.when.months()
  nearest = try nearest_above(line, jobs)

  // A date may also be the first line of another job's heading.
  employer = nesting.lines_over(nearest, jobs)
  if lines[1..].any(it => it.has_role() or it.names_another_employer(employer)) { return none }

  // A change that's indented under a placement is never its agency's.
  is_level = line.depth == jobs[nearest].depth()
  candidates(lines, nearest, jobs, with_its_parent: is_level).first_where(at => {
    is_about(line, at, jobs, skipped)
      and jobs.any(it => it.heading == jobs[at].heading and may_be_within(months, it))
  })
}

// Leaving splits nothing, so neither the line nor the job needs a date. The job may be given its
// dates later, by a correction.
fn job_left_by(lines: [Clause], jobs: [Entry]) -> Int? {
  line = lines[0]
  months = (try line.departure).months
  if lines[1..].any(it => it.is_dated() or it.has_role() or it.has(:facility)) { return none }

  nearest = try nearest_above(line, jobs)
  job = try candidates(lines, nearest, jobs, with_its_parent: true).first_where(at => {
    dates = months else return true
    jobs[at].spells().any(it => it.period() is none or may_be_within(dates, it))
  })

  if departure.ends(line, jobs[job].heading) { job } else { none }
}

fn nearest_above(line: Clause, jobs: [Entry]) -> Int? {
  jobs.find_last_where(it => it.depth() <= line.depth)
}

// The jobs that the lines may be about, the likeliest first.
fn candidates(lines: [Clause], nearest: Int, jobs: [Entry], with_its_parent: Bool) -> List<Int> {
  around = finding.job_around(jobs[nearest], Entry(lines), jobs)
  parent = if with_its_parent { nesting.outdented_from(nearest, jobs) } else { none }
  [around, nearest, parent].filter_map(it => it)
}

fn may_be_within(months: Range, job: Entry) -> Bool {
  job.period()?.months().overlap(months) is not none
}

// "First two years in med-surg" would otherwise be a position that needs dates.
pub fn is_an_undated_change(entry: Entry, jobs: [Entry], skipped: [Skipped]) -> Bool {
  entry.heading is [line]
    and not line.is_dated()
    and line.transition?.opener is some(:change | :beginning)
    and nearest_above(line, jobs) is some(at)
    and is_about(line.without_studies(), at, jobs, skipped)
}

// The line as a note on the job at `at`, with its change only if that's the job's.
pub fn as_a_note(line: Clause, at: Int, jobs: [Entry], skipped: [Skipped]) -> Clause {
  note = line.without_studies()
  if is_about(note, at, jobs, skipped) { note } else { Clause { ..note, transition: none } }
}

fn is_about(line: Clause, at: Int, jobs: [Entry], skipped: [Skipped]) -> Bool {
  change = line.transition else return false
  job = jobs[at]
  employer = nesting.lines_over(at, jobs)
  is_indented = line.depth > job.depth() or (line.is_bullet and not job.heading[0].is_bullet)

  // As the second is in "Moved to the ER in 2021, then to the PACU in 2022".
  goes_on =
    job.notes.last() is some(note) and note.line == line.line and note.transition is not none
  is_in_its_place = is_indented or goes_on or cues.is_plainly_a_change(line)
  is_never_a_job = is_indented and (line.describes_a_duty() or line.is_only_about_hours())

  is_in_its_place
    and not job.is_only_a_leave()
    and change.is_at_the_employer_of(employer)
    and not (is_part_of_a_duty(line, job) or is_under_another_line(line, job, skipped))
    and not (is_only_a_rank(change, job, employer) or may_be_another_position(line, change, job))
    and (is_never_a_job or not runs_past(change, jobs.filter(it => it.heading == job.heading)))
}

fn is_part_of_a_duty(line: Clause, job: Entry) -> Bool {
  job.notes.last() is some(note)
    and note.describes_a_duty()
    and note.transition is none
    and (line.continues(note) or line.depth > note.depth > job.depth())
}

// A degree's "Part-time since 2021" isn't about the job above the degree.
fn is_under_another_line(line: Clause, job: Entry, skipped: [Skipped]) -> Bool {
  skipped.any(it => {
    job.line() < it.line < line.line
      and it.reason is not (:dated_note | :repeated | :summary)
      and (it.clause.depth < line.depth or it.clause.depth <= job.depth())
  })
}

// "Promoted to charge nurse" changes nothing that's counted, in an RN's job.
fn is_only_a_rank(change: Transition, job: Entry, employer: [Clause]) -> Bool {
  takes_another_title = not job.has_title()
    and employer.any(it => it.has(:other_role) or not it.section_titles.is_empty())
  not (change.is_a_new_rn or job.has(:other_role) or takes_another_title)
    and [change.before, change.after].all(
      side => side.hours.is_empty() and side.terms.all(it => it.value == :nurse)
    )
}

// With no word for a change, a line with dates of its own may be a spell, a placement or a job on
// the side.
fn may_be_another_position(line: Clause, change: Transition, job: Entry) -> Bool {
  if change.opener == :change or not line.is_dated() { return false }
  is_on_the_side = line.hours.any(it => it.value.load != hours.full_time)
    and mapping.units_named([line]).any(it => not mapping.units_named(job.heading).has(it))
  if is_on_the_side or change.opener == :beginning { return is_on_the_side }

  if change.after.terms.is_empty() {
    return job.has_agency() and change.when is :during(_, _) and line.title.is_empty()
  }

  change.when is :during(_, _) or job.has_agency() or not (job.has_title() or job.has_unit())
}

// "Moved to the ER, 2021 – present" is more than a change in a job that has ended.
fn runs_past(change: Transition, spells: [Entry]) -> Bool {
  change.when is :during(_, end)
    and spells.all(it => it.period() is some(job) and job.end.high < end.low)
}
