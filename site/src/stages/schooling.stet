// What she's certified in, or is at school for, is neither a job nor any job's unit or title.
import ../rules/range { Range }
import ../wording/clause { Clause }
import ../wording/names
import ../wording/study { Study }
import ../wording/tokens { is_among }
import ./credentials
import ./entry { Entry }
import ./nesting

// Whether the lines tell only of a certificate or of schooling, below one of the `earlier` jobs.
pub fn is_a_note(entry: Entry, earlier: [Entry]) -> Bool {
  line = entry.heading[0]
  goes_on_to_a_job = entry.heading[1..].any(it => it.has_role() or it.names_another_employer([]))
  if earlier.is_empty() or goes_on_to_a_job or not line.is_about_studies { return false }
  if line.is_plainly_about_studies() { return true }

  job: read Entry? = earlier.last_where(it => it.depth() < entry.depth())
  if line.says("student") {
    return job?.period() is some(outer)
      and entry.period() is some(inner)
      and nesting.shared_months(outer, inner) > 0
  }

  names_an_employer = names.of_employers(line.title)
    .any(word => not (is_among(word, credentials.issuer_words) or job?.says(word) == true))
  not names_an_employer
    and if job is some(above) {
      above.dates is not none
    } else {
      entry.dates?.quote()?.is_since() == true
    }
}

// The heading without its studies, whose hours may lower only the least. One that may be a title,
// or has a title that isn't an RN's, is the job's unless the job has another.
pub fn read_heading(heading: [Clause]) -> List<Clause> {
  if heading.all(it => it.is_about_studies) { return heading.list() }
  has_a_title = heading.any(line => {
    line.terms.any(it => it.value is :nurse | :other_role and not line.is_studied(it.place))
  })

  heading.map(written => {
    studies = written.studies.filter(it => has_a_title or not may_be_the_jobs(it, written))
    line = Clause { ..written, studies }
    Clause {
      ..line.without_studies(),
      hours: line.hours.filter(it => not line.is_studied(it.place)),
      possible_hours: line.possible_hours + line.hours.filter(it => line.is_studied(it.place)),
    }
  })
}

fn may_be_the_jobs(study: Study, line: Clause) -> Bool {
  study.may_be_a_title
    or line.terms.any(it => it.value == :other_role and study.place.has(it.place.start))
}

// Being a student may have been her work, in a job with no RN's title or at the start of one.
pub fn may_be_its_title(note: Clause, job_start: Range?, has_rn_title: Bool) -> Bool {
  if not note.terms.any(it => it.value == :other_role and note.is_studied(it.place)) {
    return false
  }

  is_from_the_start = note.says("until") or note.periods.any(it => {
    it.value.shape == :from_to and it.value.start.low <= (job_start?.high else it.value.start.low)
  })

  (note.is_dated() and not has_rn_title)
    or (is_from_the_start and note.hours.is_empty() and not note.has(:letters))
}
