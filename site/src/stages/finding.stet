// Finds the positions, and sets aside the lines that aren't about one.
import ../wording/clause { Clause }
import ../wording/hours
import ../wording/period { Period }
import ./credentials { is_credential }
import ./entry { Entry }
import ./extras
import ./headings
import ./leaves
import ./lookalikes { Lookalike, Setting }
import ./memberships { is_membership }
import ./owners
import ./schooling
import ./sections { Split }

pub type Reason =
  | other_section
  | credential
  | no_workplace
  | membership
  | summary
  | under_skipped
  | repeated
  | dated_note
  | no_job
  | left_out
  | under_left_out

// A line that can be counted has the `key` by which a correction finds it.
pub data Skipped { line: Size, text: Text, reason: Reason, clause: Clause, key: Text? = none }

pub data Findings { entries: List<Entry> = [], skipped: List<Skipped> = [] }

// What follows a repeated heading is read as if it followed the entry at `last`. That's the
// original, or the latest to be put under it. `depth` is the repeated heading's own.
data Repeat { last: Int, depth: Size }

pub fn find(take clauses: List<Clause>) -> Findings {
  var found = Findings {}
  Split { work, summary, others } = sections.split(clauses)
  found.skip(summary, :summary)
  found.skip(others, :other_section)

  found.read(headings.gather(work), lookalikes.block_starts(work))
  found.skipped.sort_by(it => it.line)
  found
}

// Takes the heading for a position, whatever it says, and reads what's below it as usual.
pub fn as_a_position(heading: [Clause], below: [List<Clause>], is_under_a_job: Bool) -> Findings {
  var found = Findings { entries: spells_of(heading, below, is_under_a_job) }
  found.read(below, [heading[0].line])
  found
}

fn Findings.read(edit self, groups: [List<Clause>], block_starts: [Size]) {
  var latest: Lookalike? = none, repeat: Repeat? = none
  for index, heading in groups {
    (entry, below) = (Entry(heading), groups[index + 1..])
    block_start = block_starts.last_where(line => line <= entry.line()) else 0
    setting = Setting { jobs: @entries, below, block_start }

    if latest is some(above) and above.takes_along(entry, setting) {
      @pass_over(entry, :under_skipped)
    } else if owners.job_told_of(heading, @entries[..@in_reach(repeat)], @skipped) is some(job) {
      @add_notes(heading, job, none)
    } else if lookalikes.of(entry, setting) is some(lookalike) {
      @pass_over(entry, lookalike.reason)
      latest = lookalike
    } else {
      @add(heading, below, edit repeat)
      latest = none
    }
  }
}

fn Findings.pass_over(edit self, entry: Entry, reason: Reason) {
  @skip(entry.heading, reason)
  for edit job in @entries {
    if job.last_line() + 1 == entry.line() { job.skipped_to = entry.last_line() }
  }
}

fn Findings.skip(edit self, clauses: [Clause], reason: Reason) {
  for clause in clauses {
    @skipped.push(Skipped { line: clause.line, text: clause.text, reason, clause })
  }
}

// How many of the entries are above the next line.
fn Findings.in_reach(self, repeat: Repeat?) -> Int {
  if repeat is some(it) { it.last + 1 } else { @entries.size }
}

// The lines are the notes of the entry at `owner`, and may be those of the one at `job` too.
fn Findings.add_notes(edit self, lines: [Clause], owner: Int, job: Int?) {
  notes = lines.map(it => owners.as_a_note(it, owner, @entries, @skipped))
  possible = job.map(at => lines.map(it => owners.as_a_note(it, at, @entries, @skipped))) else []
  (owner_heading, job_heading) =
    (copy @entries[owner].heading, job.map(at => copy @entries[at].heading))

  // What's listed under a change may be about only the months after it.
  is_under_a_change = notes[0].transition is none
    and @entries[owner].notes.last_where(it => it.depth < notes[0].depth)?.transition?.when.months()
      is not none
  for edit other in @entries {
    if other.heading == owner_heading and is_under_a_change {
      other.possible_notes.extend(notes)
      other.skipped_to = lines[lines.size - 1].last_line
    } else if other.heading == owner_heading {
      other.notes.extend(notes)
    }

    if other.heading == job_heading { other.possible_notes.extend(possible) }
  }

  if lines.any(it => it.is_dated()) { @skip(lines, :dated_note) }
}

fn Findings.add(edit self, heading: [Clause], below: [List<Clause>], edit repeat: Repeat?) {
  entry = Entry(heading)
  above = @entries[..@in_reach(repeat)]
  is_a_change = owners.is_an_undated_change(entry, above, @skipped)
  is_beside_studies = is_a_change and not heading[0].studies.is_empty()
  if is_credential(entry) and not is_beside_studies { return @skip(heading, :credential) }

  if is_position(entry, above, below) and not is_a_change {
    // A job that's pasted twice would otherwise double its part-time hours. One leave may well be
    // written under each of two jobs, and an agency may list two placements alike.
    may_repeat = (repeat is some(it) and entry.depth() > it.depth)
      or (entry.dates is not none and not entry.is_only_a_leave())
    if may_repeat and @entries.find_where(it => it.is_same_as(entry)) is some(original) {
      repeat = Repeat {
        last: original,
        depth: min(entry.depth(), repeat?.depth else entry.depth()),
      }

      return @skip(heading, :repeated)
    }

    added = spells_of(heading, below, is_indented_under_a_job(entry, above))
    if edit repeat is some(it) and entry.depth() > it.depth {
      for next in added {
        it.last += 1
        @entries.insert(it.last, next)
      }
    } else {
      repeat = none
      @entries.append(added)
    }
  } else if above.find_last_where(other => other.depth() <= entry.depth()) is some(owner) {
    @add_notes(heading, owner, job_around(above[owner], entry, above))
  } else {
    @skip(heading, :no_job)
  }
}

pub fn is_indented_under_a_job(entry: Entry, above: [Entry]) -> Bool {
  above.last_where(it => it.depth() < entry.depth())?.dates is not none
}

fn spells_of(heading: [Clause], below: [List<Clause>], is_under_a_job: Bool) -> List<Entry> {
  var entry = Entry(heading)
  entry.lists_hospitals = lists_hospitals(entry, below)
  entry.heading = extras.read_heading(schooling.read_heading(heading), is_under_a_job)
  entry.spells()
}

// A note that's level with the leave or the spell above it may be about the job that those are in.
// Under an agency, one that follows a placement is the placement's.
pub fn job_around(owner: Entry, note: Entry, entries: [Entry]) -> Int? {
  if note.depth() > owner.depth() { return none }
  if owner.is_only_a_leave() {
    return entries.find_last_where(it => it.depth() <= owner.depth() and not it.is_only_a_leave())
  }

  job = try entries.find_last_where(it => it.depth() < owner.depth() and it.line() <= owner.line())
  if entries[job].has_agency() or owner.has_hospital() { none } else { job }
}

// Whether it names no hospital, and has one indented under it with dates that touch its own.
pub fn lists_hospitals(entry: Entry, below: [List<Clause>]) -> Bool {
  periods = entry.heading.flat_map(line => line.periods.map(it => it.value))
  lists_hospitals_in(entry, periods, below, it => Entry(it))
}

// The same, for a job with these `periods`. `as_entry` is asked only of what has to be looked at.
pub fn lists_hospitals_in<T>(
  entry: Entry,
  periods: [Period],
  below: [T],
  as_entry: fn(T) -> Entry,
) -> Bool {
  if entry.has_hospital() or entry.has(:leave) { return false }
  spans = periods.filter(it => it.shape != :yearless).map(it => it.months())
  for next in below {
    other = as_entry(next)
    if other.depth() <= entry.depth() {
      // A label or a sentence may come between an agency and its list.
      is_a_job = other.has_role() or other.has_agency() or other.has_hospital()
      if other.dates is not none or (is_a_job and not other.heading[0].is_prose()) { break }
    } else if is_dated_hospital(other) {
      if other.is_undated() { return true }
      months = other.period()?.months() else continue
      if spans.is_empty() or spans.any(span => span.overlap(months) is not none) { return true }
    }
  }

  false
}

fn is_dated_hospital(entry: Entry) -> Bool {
  is_redated = entry.dates is some(:corrected(_))
  entry.dates is not none
    and entry.has_hospital()
    and not (is_credential(entry) or is_membership(entry.heading, is_redated: is_redated))
    and not entry.says("wide employee")  // "Hospital-wide project" or "Employee of the month".
    and not is_hours_of_a_duty(entry.heading[0])
    and (entry.has(:placement) or not entry.heading[0].describes_a_duty())
}

pub fn is_position(entry: Entry, earlier: [Entry], below: [List<Clause>]) -> Bool {
  if leaves.tells_of_a_leave(entry) { return true }
  if schooling.is_a_note(entry, earlier) { return false }

  first = entry.heading[0]
  is_specific = entry.has(:facility) or entry.length() is not none
  parent: read Entry? = earlier.last_where(other => other.depth() < entry.depth())

  if parent is not none and is_hours_of_a_duty(first) { return false }
  if parent?.has_agency() == true {
    return if entry.dates is none {
      is_specific and not first.is_prose()
    } else {
      is_specific or not (first.describes_a_duty() or is_change_of_hours(first))
    }
  }

  names_work = entry.has_role() or entry.has_unit()
  if parent is some(job) {
    if job.has_rn_title() and entry.says("preceptorship") { return false }
    return entry.dates is not none and (names_work or is_specific) and not first.describes_a_duty()
  }

  // A lone date with nothing about work beside it, as in "Updated May 2026", isn't a job.
  if entry.dates is some(dates) {
    return dates.period().shape != :within or names_work or is_specific or entry.has_agency()
  }

  is_undated_position(entry, below)
}

// As in "Went part-time in 2021". With nothing but dates and hours, a line may be a placement.
fn is_change_of_hours(clause: Clause) -> Bool {
  not clause.hours.is_empty() and not clause.title.is_empty() and clause.is_only_about_hours()
}

// Under a job, "Banner, per diem" is a placement, and "Relief charge PRN" isn't.
fn is_hours_of_a_duty(clause: Clause) -> Bool {
  clause.hours.any(it => it.value.load != hours.full_time)
    and not (clause.has_unit() or clause.names_a_hospital() or clause.length is not none)
    and headings.is_remark(clause)
}

fn is_undated_position(entry: Entry, below: [List<Clause>]) -> Bool {
  first = entry.heading[0]
  if first.is_duty() or entry.says("experience") { return false }

  names_work = entry.has_role() or entry.has_unit()
  if first.is_prose() {
    return names_work and (entry.says("worked") or entry.length() is not none)
  }

  heads_a_list = below.first_where(it => not is_membership(it))?.first() is some(next)
    and next.depth > entry.depth()
    and next.is_dated()
  names_an_employer =
    entry.has_rn_title() and not first.unknown_words().is_empty() and not first.text.ends_with(":")
  is_company = not entry.agency_names().is_empty() or entry.says("agency staffing")
  is_company
    or (heads_a_list and (entry.has(:facility) or entry.has_agency() or first.is_other_title()))
    or (heads_a_list and names_an_employer and lists_hospitals(entry, below))
    or (names_work
      and (entry.has(:facility)
        or entry.length() is not none
        or entry.says("at now present since")))
}
