// Tells the lines about work from a résumé's other sections.
import ../wording/clause { Clause, Listing, Quote, is_lowercase }
import ../wording/hours
import ../wording/title_words
import ../wording/tokens { is_among }
import ../wording/vocabulary { Term }
import ./credentials
import ./entry { Entry }
import ./headings
import ./lookalikes
import ./memberships
import ./summaries

// Volunteering and rotations are `unpaid`.
type Topic = work | summary | credentials | unpaid | other

// A section on another topic `is_work` once a job has turned up in it.
data Section { topic: Topic, is_work: Bool, title: Clause? = none }

const work_words = "experience employment history positions work background assignments"
const unpaid_words = "volunteer volunteering voluntary rotation rotations practicum clinicals"
const school_words = "education educational academic school student"
const summary_words = "summary objective profile"

const credential_words = """
  education certifications certification licenses licensure credentials awards honors memberships
  affiliations
  """

// A line that has one of these, and nothing else but filler, is a title wherever it is.
const usual_titles = """
  experience employment history positions {summary_words} {credential_words} skills references
  volunteer volunteering rotations languages publications
  """

const title_filler = """
  and work professional nursing relevant clinical travel career key other additional prior rn
  activities service
  """

const education_words = "education educational academic"

const license_words = """
  license licenses licence licences licensure licensing certification certifications certificate
  certificates credentials
  """

// With these, a line on licenses or education is still just a title.
const listing_filler = """
  {education_words} {license_words} {title_filler} state active current held board registration
  registrations training continuing qualifications skills awards honors memberships affiliations
  """

const max_title_words = 6

// `summary` has a summary's lines that stand among the work. A section's title is in none of these.
pub data Split { work: List<Clause>, summary: List<Clause>, others: List<Clause> }

pub fn split(take clauses: List<Clause>) -> Split {
  mark_listings(edit clauses)
  hand_down_hours(edit clauses)
  is_summary = summaries.find(clauses, first_work_heading(clauses))
  var work = List<Clause>(), summary = List<Clause>(), others = List<Clause>()
  var section = Section { topic: :work, is_work: true }, credential: Clause? = none
  var titles = List<Quote<Term>>()
  for at, clause in clauses {
    if is_summary[at] and not is_usual_title(clause) {
      if section.is_work { summary.push(clause) } else { others.push(clause) }

      // The lines around it are read as if it weren't there.
      if edit work.last() is some(above) and above.last_line + 1 == clause.line {
        above.last_line = clause.last_line
      }

      continue
    }

    is_over_jobs = is_over_new_jobs(clauses, at, section)
    if is_over_jobs { titles = titles_for_jobs(clause) }

    // Once "LPN Experience" has given its title to the jobs, it has nothing more to say of them.
    is_spent =
      is_over_jobs and not (titles.is_empty() or clause.has_rn_title() or clause.is_dated())
    if opened_by(clauses, at, section) is some(next) {
      is_only_title = not next.is_work or is_spent or not is_part_of_a_job(clauses, at, section)
      section = next
      if is_only_title { continue }
    } else if section.is_work and (is_spent or is_listing_title(clauses, at)) {
      continue
    } else if not section.is_work and is_unknown_title(clauses, at, section) {
      section = Section { topic: :other, is_work: false, title: clause }
    }

    if not section.is_work and section.topic != :unpaid {
      section.is_work = begins_a_job(clauses[at..], section.topic)
    }

    if not section.is_work or is_note_on(clause, credential) {
      others.push(clause)
    } else if stays_aside(clauses[at..], section.topic) {
      others.push(clause)
      credential = if clause.listed_under is none { none } else { clause }
    } else {
      work.push(Clause { ..clause, section_titles: titles })
      credential = none
    }
  }

  Split { work, summary, others }
}

// Whether the line begins a section, as "LPN Experience" or "RN Roles" does. An agency's
// "Assignments:" doesn't, and nor does a remark such as "Has CNA experience".
fn is_over_new_jobs(clauses: [Clause], at: Int, current: Section) -> Bool {
  line = clauses[at]
  if line.says("has have had she he no some") { return false }
  if opened_by(clauses, at, current) is not none {
    return is_usual_title(line)
      or ((line.has_role() or not labels_assignments(line))
        and (stands_apart(clauses, at) or is_among(line.words.last() else "", work_words)))
  }

  if not current.is_work and is_unknown_title(clauses, at, current) { return true }
  line.has_role()
    and line.says("experience jobs roles")
    and stands_apart(clauses, at)
    and not (line.is_bullet or line.is_prose() or line.has(:facility))
}

// The titles that a section gives to its jobs, if one of them isn't an RN's.
fn titles_for_jobs(title: Clause) -> List<Quote<Term>> {
  if not title.has(:other_role) { return [] }
  title.terms.filter(it => it.value is :other_role | :nurse)
}

// A remark among some notes, such as "Wants night work", is no such heading, and nor is the
// label on an agency's list.
fn first_work_heading(clauses: [Clause]) -> Int? {
  var section = Section { topic: :work, is_work: true }
  for at, title in clauses {
    section = opened_by(clauses, at, section) else continue
    if not section.is_work { continue }
    is_remark = summaries.is_sentence(title)
      or not (is_capitalized(title) or near_start(clauses[at + 1..]).any(dates_a_position))
    is_label = labels_assignments(title)
      and at > 0
      and clauses[at - 1].has_agency()
      and not follows_a_gap(clauses, at)
    if is_usual_title(title) or not (is_remark or is_label) { return at }
  }

  none
}

fn dates_a_position(line: Clause) -> Bool {
  line.is_dated() and not (summaries.is_sentence(line) or memberships.is_membership([line]))
}

fn labels_assignments(title: Clause) -> Bool {
  title.says("assignments") and title.text.ends_with(":")
}

// A degree's "Part-time" isn't about the job above the degree.
fn is_note_on(clause: Clause, credential: read Clause?) -> Bool {
  credential is some(above)
    and clause.listed_under is not none
    and clause.depth > above.depth
    and not (clause.is_dated() or clause.has_role() or clause.has(:facility))
}

// Marks the lines under each heading on licenses, certifications or education. A job that turns up
// there doesn't end the list.
fn mark_listings(edit clauses: List<Clause>) {
  var section = Section { topic: :work, is_work: true }, listing: Listing? = none
  for at in 0..clauses.size {
    opened = opened_by(clauses, at, section) else opened_by_name(clauses, at, section, listing)
    if opened is some(next) {
      listing = if next.is_work { none } else { listing_of(clauses[at]) }
      section = next
    }

    is_labeled = clauses[at].is_labeled("education {license_words}")
    clauses[at].listed_under = if is_labeled {
      listing else listing_of(clauses[at])
    } else {
      listing
    }
  }
}

// Hours over some jobs, as in "Per Diem Experience" or "Part-time:", may be those of each one until
// the next section. With no colon and no word for work, they reach only to the next blank line.
fn hand_down_hours(edit clauses: List<Clause>) {
  for at in 0..clauses.size {
    if not labels_hours(clauses, at) { continue }
    given = clauses[at].doubted().possible_hours
    is_a_title = clauses[at].says(work_words) or clauses[at].text.ends_with(":")
    var has_jobs = false
    for below in at + 1..clauses.size {
      is_next_title = opened_by(clauses, below, Section { topic: :work, is_work: true }) is not none
      if is_next_title
          or labels_hours(clauses, below)
          or (not is_a_title and follows_a_gap(clauses, below)) {
        break
      }

      if not clauses[below].is_dated() { continue }
      clauses[below].possible_hours.extend(given)
      has_jobs = true
    }

    if not has_jobs { continue }

    // A title isn't a note on the job above, and any other line only may be.
    clauses[at].hours = []
    clauses[at].possible_hours = if is_a_title { [] } else { given }
  }
}

fn labels_hours(clauses: [Clause], at: Int) -> Bool {
  line = clauses[at]
  line.hours.any(it => it.value.load != hours.full_time)
    and follows_a_gap(clauses, at)
    and not (line.is_bullet or line.is_dated())
    and tokens.of(line.title)
      .all(it => it.kind == :mark or is_among(it.text, "{work_words} {title_filler} jobs"))
}

fn listing_of(title: Clause) -> Listing? {
  if title.says(education_words) { return :education }
  if title.says(license_words) { :licenses } else { none }
}

// The section that a title such as "State Licenses" or "Career Highlights" opens.
fn opened_by_name(clauses: [Clause], at: Int, current: Section, listing: Listing?) -> Section? {
  is_title = is_listing_title(clauses, at)
    or (not current.is_work
      and is_unknown_title(clauses, at, current)
      and (listing is none or not could_be_listed(clauses, at)))
  if is_title {
    Section { topic: :other, is_work: false, title: clauses[at] }
  } else {
    none
  }
}

// "Active RN License" is a license, and not a title over some.
fn is_listing_title(clauses: [Clause], at: Int) -> Bool {
  title = clauses[at]
  listing_of(title) is not none
    and not (title.is_bullet or title.is_dated())
    and title.words.all(word => is_among(word, listing_filler))
    and not (title.says("active current") and title.says("license certification"))
    and (stands_apart(clauses, at) or title.text.ends_with(":") or title.words.size == 1)
}

// "CPR", a state or the name of a school is laid out like a title, but is part of the list.
fn could_be_listed(clauses: [Clause], at: Int) -> Bool {
  line = clauses[at]
  if line.says("career roles jobs") { return false }
  not follows_a_gap(clauses, at)
    or (line.words.size == 1 and (line.text.size <= 6 or not is_in_capitals(line)))
    or line.words.any(word => word != "nursing" and is_among(word, credentials.issuer_words))
    or line.has_role()
    or credentials.is_course(line)
    or first_entry(clauses[at..])?.dates is not none
    or (clauses.get(at + 1) is some(next) and next.is_dated() and not has_own_name(next))
}

fn has_own_name(line: Clause) -> Bool {
  line.unknown_words().any(
    word => not (is_lowercase(word) or is_among(word.lower_ascii(), "registered professional"))
  )
}

// The section that the line is the title of, if it says what that's about.
fn opened_by(clauses: [Clause], at: Int, current: Section) -> Section? {
  title = clauses[at]
  if not is_usual_title(title) and not is_free_title(clauses, at, current) { return none }

  is_work = title.says(work_words) and not title.says(unpaid_words) and not title.says(school_words)

  // A volunteer's own "Skills:" doesn't end the volunteering.
  is_label = title.text.ends_with(":") and not follows_a_gap(clauses, at)
  if current.topic == :unpaid and is_label and not is_work { return current }

  // "ICU experience" may be just a line of a summary, whose sentences go on below it.
  is_unsure =
    current.topic == :summary and not is_usual_title(title) and not stands_apart(clauses, at)
  Section {
    topic: if is_unsure and is_work { :summary } else { topic_of(title, is_work) },
    is_work,
    title,
  }
}

fn topic_of(title: Clause, is_work: Bool) -> Topic {
  if title.says(unpaid_words) { return :unpaid }
  if title.says(summary_words) { return :summary }
  if title.says(credential_words) or title.says(school_words) { return :credentials }
  if is_work { :work } else { :other }
}

fn is_usual_title(clause: Clause) -> Bool {
  not clause.is_bullet
    and not clause.is_dated()
    and clause.says(usual_titles)
    and clause.words.all(word => is_among(word, usual_titles) or is_among(word, title_filler))
}

// A title in the writer's own words, such as "Healthcare Experience", has to look like one.
fn is_free_title(clauses: [Clause], at: Int, current: Section) -> Bool {
  clause = clauses[at]
  if not could_be_title(clauses, at, current) { return false }

  // Among jobs, "Hospital Volunteer" or "Work-Study Student" is just the title of one.
  if clause.words.last() == "student" { return false }
  if clause.says(unpaid_words) and not clause.says(work_words) {
    return stands_apart(clauses, at)
      and (not current.is_work or clause.says("volunteering rotations"))
  }

  clause.says(work_words)
    and (stands_apart(clauses, at)
      or is_capitalized(clause)
      or (not current.is_work
        and clause.words.size <= 3
        and is_among(clause.words.last() else "", work_words)))
}

// A line such as "Career Highlights" ends the section above, though it may not begin work.
fn is_unknown_title(clauses: [Clause], at: Int, current: Section) -> Bool {
  clause = clauses[at]
  if current.topic == :unpaid and ends_unpaid_work(clauses, at) { return true }
  if not could_be_title(clauses, at, current) or clause.has(:letters) or clause.has(:paperwork) {
    return false
  }

  if clause.says("career roles jobs") { return true }
  is_styled_alike = is_in_capitals(clause) or not is_in_capitals(current.title else clause)
  stands_apart(clauses, at)
    and (clause.says("professional nursing") or (clause.terms.is_empty() and is_styled_alike))
}

// No job begins work again under volunteering, so there even "Experience (10 years)" or "CRITICAL
// CARE" has to be taken for a title.
fn ends_unpaid_work(clauses: [Clause], at: Int) -> Bool {
  clause = clauses[at]
  if not follows_a_gap(clauses, at) or clause.says(unpaid_words) { return false }
  if clause.is_dated() {
    return clause.says(work_words) and is_in_capitals(clause) and not clause.has_role()
  }

  (clause.says(work_words) and not clause.text.ends_with("."))
    or (clause.has_unit() and is_in_capitals(clause) and not clause.has_role())
}

// The first line of a section that isn't work is never the title of the next.
fn could_be_title(clauses: [Clause], at: Int, current: Section) -> Bool {
  clause = clauses[at]
  is_first = at > 0 and not current.is_work and current.title?.line == clauses[at - 1].line
  not (is_first or clause.is_bullet or clause.is_dated() or clause.is_duty())
    and clause.length is none
    and clause.words.size <= max_title_words
    and not clause.text.ends_with(".")
    and not clause.text.trim_suffix(":").has(':')
}

fn stands_apart(clauses: [Clause], at: Int) -> Bool {
  follows_a_gap(clauses, at) or is_in_capitals(clauses[at])
}

pub fn follows_a_gap(clauses: [Clause], at: Int) -> Bool {
  at == 0 or clauses[at].line > clauses[at - 1].last_line + 1
}

fn is_capitalized(clause: Clause) -> Bool {
  clause.text.words().list().all(word => word.size < 4 or not is_lowercase(word))
}

fn is_in_capitals(clause: Clause) -> Bool { clause.text == clause.text.upper_ascii() }

// A title that begins work may also be an agency's "Assignments:", or say something that the job
// below it doesn't, as "ICU Experience" may. It's then read with the jobs.
fn is_part_of_a_job(clauses: [Clause], at: Int, current: Section) -> Bool {
  title = clauses[at]
  if is_usual_title(title) { return false }
  if current.is_work and (labels_assignments(title) or not stands_apart(clauses, at)) {
    return true
  }

  below = first_entry(clauses[at + 1..]) else return false
  (title.has_unit() and not below.has_unit())
    or (title.has_role() and not below.has_role())
    or (title.has_agency() and below.depth() > title.depth)
}

// Whether the lines open with an RN's title, an employer, a start and an end.
fn begins_a_job(clauses: [Clause], topic: Topic) -> Bool {
  entry = first_entry(clauses) else return false
  if not is_rn_job(entry, topic) or memberships.is_membership(entry.heading) { return false }
  if credentials.names_no_workplace(entry.heading) {
    below = headings.gather(near_start(clauses[entry.heading.size..]))
    if not lookalikes.is_listed_agency(entry, below) { return false }
  }

  // The last line of a list of skills would otherwise be taken for part of the job's heading.
  first = clauses[0]
  if first.is_dated() or first.has_role() or first.has(:facility) or first.has_agency() {
    return true
  }

  rest = first_entry(clauses[1..]) else return true
  is_its_unit = first.has_unit() and not rest.has_unit() and not first.text.has(',')
  is_its_unit or not is_rn_job(rest, topic)
}

fn is_rn_job(entry: Entry, topic: Topic) -> Bool {
  entry.has_rn_title()
    and entry.dates?.period().shape is some(:from_to | :ongoing | :yearless)
    and names_an_employer(entry)
    and not entry.heading[0].is_duty()
    and not belongs_to(topic, entry)
}

// Once work has begun in a summary or among licenses, their own lines still aren't jobs.
fn stays_aside(clauses: [Clause], topic: Topic) -> Bool {
  first = clauses[0]
  if topic is :work | :other or not first.is_dated() or not first.has_rn_title() { return false }
  entry = first_entry(clauses) else return false
  belongs_to(topic, entry)
    or (not names_an_employer(entry) and entry.says(credentials.issuer_words))
}

fn belongs_to(topic: Topic, entry: Entry) -> Bool {
  credentials.may_be_credential(entry, topic == :credentials)
    or (topic == :summary and entry.heading.any(summaries.is_sentence))
}

// The heading that the lines open with. An employer may have the line above it to itself.
fn first_entry(clauses: [Clause]) -> Entry? {
  groups = headings.gather(near_start(clauses))
  first = Entry(try groups.first())
  second = Entry(groups.get(1) else return first)
  name = first.heading[0]
  is_its_employer = first.heading.size == 1
    and not (name.is_bullet or name.is_dated() or name.has_role() or name.text.ends_with("."))
    and second.line() == name.line + 1
    and not names_an_employer(second)
  if is_its_employer { Entry(first.heading + second.heading) } else { first }
}

// Enough of the lines to hold a heading, short of the next section.
fn near_start(clauses: [Clause]) -> [Clause] {
  near = clauses[..min(clauses.size, headings.max_lines + 1)]
  near[..near.find_where(it => is_usual_title(it) or summaries.is_labeled(it)) else near.size]
}

// Any word that isn't part of a title or of a license is taken for an employer's name.
pub fn names_an_employer(entry: Entry) -> Bool {
  if entry.has(:facility) or entry.has_agency() or entry.says("university college") { return true }
  words = entry.heading.flat_map(it => it.unknown_words()).map(it => it.lower_ascii())
  words.any(word => {
    // Two letters may be a state, as in "RN, TX".
    is_name = word.size > 2 or (entry.has_unit() and not is_among(word, "a i ii at in of to"))
    is_name
      and not is_among(word, title_words.not_an_employer)
      and not is_among(word, credentials.issuer_words)
  })
}
