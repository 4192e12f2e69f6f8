// Sets aside what's written like a job among the jobs, but isn't one.
import ../wording/clause { Clause }
import ./credentials { is_credential }
import ./entry { Entry }
import ./finding { Reason }
import ./memberships { seat_words }
import ./nesting
import ./sections

pub data Lookalike { entry: Entry, reason: Reason, is_inside_a_job: Bool }

// What's around a heading: the jobs above, the headings below, and where its block begins.
pub data Setting { jobs: [Entry], below: [List<Clause>], block_start: Size }

// A block is the lines from one gap to the next.
pub fn block_starts(clauses: [Clause]) -> List<Size> {
  var found = List<Size>()
  for at, clause in clauses {
    if sections.follows_a_gap(clauses, at) { found.push(clause.line) }
  }

  found
}

fn Setting.is_inside_a_job(self) -> Bool {
  @jobs.last() is some(job) and job.line() >= @block_start
}

fn Setting.is_position(self, entry: Entry) -> Bool { finding.is_position(entry, @jobs, @below) }

pub fn of(entry: Entry, setting: Setting) -> Lookalike? {
  reason = try reason_against(entry, setting)
  if entry.has(:leave) or (is_a_note(entry, reason, setting) and not setting.is_position(entry)) {
    return none
  }

  Lookalike {
    entry,
    reason,
    is_inside_a_job: entry.heading[0].is_bullet or setting.is_inside_a_job(),
  }
}

fn reason_against(entry: Entry, setting: Setting) -> Reason? {
  if is_membership(entry, setting) { return :membership }
  if not credentials.names_no_workplace(entry.heading) { return none }
  if is_credential(entry) { return :credential }

  // An agency's placement, or a title under its hospital's name, needn't name the employer again.
  has_employer = employer_of(entry, setting)?.heading[0].listed_under is not none
  if has_employer or is_listed_agency(entry, setting.below) { none } else { :no_workplace }
}

fn is_membership(entry: Entry, setting: Setting) -> Bool {
  if not memberships.is_membership(entry.heading, is_after_a_job: setting.is_inside_a_job()) {
    return false
  }

  if entry.says(seat_words) { return true }

  // An association may issue a certificate, or be where an RN or her agency's placement was.
  is_placement = employer_of(entry, setting)?.has_rn_title() == true and not entry.says("council")
  not (is_credential(entry) or is_placement or has_title_below(entry, setting.below))
}

// Whether an RN's title is indented under it, with no employer of its own.
fn has_title_below(entry: Entry, below: [List<Clause>]) -> Bool {
  next = Entry(below.first() else return false)
  is_short = next.dates is none and next.heading[0].unknown_words().size <= 1
  next.depth() > entry.depth()
    and next.has_rn_title()
    and (is_short or not sections.names_an_employer(next))
}

// The agency or the hospital that it's indented under, within whose dates it falls.
fn employer_of(entry: Entry, setting: Setting) -> read Entry? {
  parent = try setting.jobs.last_where(
    it => it.depth() < entry.depth() and it.line() >= setting.block_start
  )
  if parent.has_role() and not parent.has_agency() { return none }
  if parent.period() is some(outer)
      and entry.period() is some(inner)
      and not nesting.holds(outer, inner) {
    return none
  }

  parent
}

// Among licenses, hospitals under a position still make it an agency. Under a degree they're its
// clinicals, and one with an RN's title is a job in its own right.
pub fn is_listed_agency(entry: Entry, below: [List<Clause>]) -> Bool {
  if entry.heading[0].listed_under != :licenses { return false }
  end = below.find_where(heading => heading.any(it => it.has_rn_title())) else below.size
  finding.lists_hospitals(entry, below[..end])
}

// Whether it's a duty or a change of hours, which belongs to its job, or else does no harm there.
fn is_a_note(entry: Entry, reason: Reason, setting: Setting) -> Bool {
  (first, is_inside) = (entry.heading[0], setting.is_inside_a_job())
  has_job_hours =
    entry.has_hours() and reason != :membership and (is_inside or first.is_only_about_hours())
  if first.is_duty() or has_job_hours { return true }

  is_harmless = reason == :no_workplace and not entry.has_hours()
  entry.dates is none and (is_inside or first.is_bullet or is_harmless)
}

// Whether a later line is about it, and so mustn't become a note on the job above. Inside a job,
// only what's indented under it is.
pub fn Lookalike.takes_along(self, entry: Entry, setting: Setting) -> Bool {
  if entry.depth() < @entry.depth() or entry.has(:leave) { return false }
  is_position = setting.is_position(entry)
  is_after_a_gap = setting.block_start > @entry.line()
  if entry.depth() > @entry.depth() {
    is_own_job = entry.has_rn_title()
      or entry.has_agency()
      or (entry.has_hospital() and @reason == :membership)
    return not (is_position and (is_after_a_gap or is_own_job))
  }

  not (@is_inside_a_job or is_position or entry.dates is not none)
    and (not is_after_a_gap or entry.has_hours() or entry.heading[0].is_prose())
}
