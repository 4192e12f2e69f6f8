// Gathers the lines that head one job. Its title, employer and dates may each have their own line,
// in any order.
import ../wording/clause { Clause }
import ../wording/cues
import ../wording/departure
import ./credentials
import ./memberships

pub const max_lines = 4

// Every clause ends up in one group. One that heads nothing is a group by itself, and what was in a
// heading's brackets comes after all of that heading.
pub fn gather(clauses: [Clause]) -> List<List<Clause>> {
  if not clauses.any(it => it.is_in_brackets) { return gather_lines(clauses) }
  groups = gather_lines(clauses.filter(it => not it.is_in_brackets))
  (groups + clauses.filter(it => it.is_in_brackets).map(it => [copy it].list())).sorted_by(
    it => (it[0].line, it[0].start)
  )
}

fn gather_lines(clauses: [Clause]) -> List<List<Clause>> {
  var groups = List<List<Clause>>(), from = 0
  for at in 1..=clauses.size {
    if at < clauses.size and continues(clauses[at - 1], clauses[at]) { continue }
    groups.append(gather_run(clauses[from..at], clauses.get(at)))
    from = at
  }

  groups
}

fn continues(above: Clause, below: Clause) -> Bool {
  below.line == above.last_line + 1
    and below.depth == above.depth
    and not below.is_bullet
    and not above.is_prose()
    and not below.is_prose()
    and not memberships.heads_a_list(above)
}

// The jobs are gathered as if the licenses and memberships among them weren't there.
fn gather_run(run: [Clause], next: read Clause?) -> List<List<Clause>> {
  // A last line with a job indented under it is that job's employer.
  heads_a_list = next is some(line) and is_job_under(run[run.size - 1], line)
  end = if heads_a_list { run.size - 1 } else { run.size }

  var others = List<Clause>(), groups = List<List<Clause>>()
  for at, clause in run {
    from = others.size - if is_under_its_name(others, clause) { 1 } else { 0 }
    if is_no_job(clause)
        and not has_more_lines(others[..from], clause, run[min(at + 1, end)..end]) {
      groups.push(others[from..] + [clause])
      others.truncate(from)
    } else {
      others.push(clause)
    }
  }

  groups.append(gather_jobs(others))
  groups.sort_by(it => it[it.size - 1].line)
  groups
}

// As "Member, 2019" is under "Emergency Nurses Association".
fn is_under_its_name(above: [Clause], line: Clause) -> Bool {
  above.last() is some(name)
    and not name.is_dated()
    and memberships.is_title(name)
    and memberships.is_membership([line])
}

fn is_job_under(above: Clause, line: Clause) -> Bool {
  line.line == above.last_line + 1
    and line.depth > above.depth
    and line.is_dated()
    and names_a_job(line)
    and not (line.describes_a_duty() or is_no_job(line))
}

// Whether a line has dates and a name, and would be set aside if it were a heading by itself.
fn is_no_job(line: Clause) -> Bool {
  line.is_dated() and is_aside_alone(line) and not line.unknown_words().is_empty()
}

fn is_aside_alone(line: Clause) -> Bool {
  credentials.names_no_workplace([line]) or memberships.is_membership([line])
}

// Whether it has words that a job's heading seldom would, such as "Member" or "Board".
fn gives_way(line: Clause) -> Bool {
  line.says(credentials.issuer_words) or line.says(memberships.seat_words)
}

// Whether it needs the line above it to be a job, and the job before has no room for that line.
fn needs_the_line_above(dated: Clause, above: [Clause], before: [Clause]) -> Bool {
  line = above.last() else return false
  is_aside_alone(dated) and not (gives_way(dated) or is_remark(line) or fits(before, line))
}

// Whether a heading goes on above or below its dated line. It does if the jobs around it would
// leave over a title, a unit or an employer.
fn has_more_lines(above: [Clause], dated: Clause, below: [Clause]) -> Bool {
  if above.last()?.is_dated() == false
      and gather_jobs(above).last() is some(group)
      and is_left_for(dated, group) {
    return true
  }

  if below.first()?.is_dated() != false { return false }

  // What's between two such lines goes to the first, unless that gives way.
  gather_jobs(below.filter(it => gives_way(dated) or not is_no_job(it)))
    .any(it => is_left_for(dated, it))
}

fn is_left_for(dated: Clause, group: [Clause]) -> Bool {
  is_spare = not group.any(it => it.is_dated())
  has_two_units = group.count(it => it.has_unit() and not (it.has_role() or it.is_dated())) > 1
  heading = [dated]
  has_two_units or (is_spare and group.any(it => names_a_job(it) and fits(heading, it)))
}

// Jobs in a run of lines are laid out alike, so the first shows how many lines precede the dates.
fn gather_jobs(run: [Clause]) -> List<List<Clause>> {
  leads_with_dates = run.first() is some(first) and first.is_dated() and first.title.is_empty()
  var groups = List<List<Clause>>(), from = 0, usual_lead: Int? = none
  for at, clause in run {
    if not clause.is_dated() { continue }
    if groups.last() is some(job) and changes_the_job(job, run[from..at], clause) {
      add_undated(edit groups, run[from..at])
      groups.push([clause])
      from = at + 1
      continue
    }

    is_unusual = (clause.title.is_empty() and not leads_with_dates)
      or (groups.last() is some(before) and needs_the_line_above(clause, run[from..at], before))
    most = if is_unusual { max_lines - 1 } else { usual_lead else (max_lines - 1) }
    lead = lead_size(run[max(from, at - most)..at], clause)
    usual_lead = usual_lead else lead

    // A title between two jobs goes to the first, if that has none and no leave has ended it.
    is_spare = (groups.last()?.any(it => it.has_role()) else true) or run[from..at].any(is_a_leave)
    title_at = if is_spare { other_title_above(run[from..at + 1]) } else { none }
    first = min(at - lead, from + (title_at else (at - from)))
    add_undated(edit groups, run[from..first])
    groups.push(run[first..at + 1].list())
    from = at + 1
  }

  add_undated(edit groups, run[from..])
  groups
}

// Whether a dated line tells of a change in the job above, of its end or of studies, so that the
// lines between are that job's and not its own heading's.
fn changes_the_job(job: [Clause], between: [Clause], line: Clause) -> Bool {
  is_a_change = line.transition?.when.months() is some(months)
    and cues.is_plainly_no_heading(line)
    and job.any(it => it.periods.any(dates => dates.value.months().overlap(months) is not none))
  if not (is_a_change or line.is_plainly_about_studies() or departure.ends(line, job)) {
    return false
  }

  has_its_employer = job.any(it => it.names_another_employer([]))
  between.all(it => fits(job, it) and not (has_its_employer and it.names_another_employer(job)))
}

// How many of the lines just above a dated one are part of its heading.
fn lead_size(above: [Clause], dated: Clause) -> Int {
  var group: List<Clause> = [dated], size = 0
  for clause in reverse above {
    if not fits(group, clause) or heads_placements(clause, group) { break }
    if clause.departure is not none and group.any(names_a_job) { break }
    if is_remark(clause) and group.any(it => it.has_role() or is_remark(it)) { break }
    names_a_seat = memberships.is_title(clause) and not group.any(names_a_job)
    group.push(clause)
    if names_a_job(clause) or names_a_seat or (size == 0 and dated.title.is_empty()) {
      size = group.size - 1
    }
  }

  size
}

// Where the last of the lines has a title that isn't an RN's, however many come between. If that
// were left out of the heading, the job would be taken for an RN's.
fn other_title_above(lines: [Clause]) -> Int? {
  at = try lines.find_last_where(it => it.has_role() or it.has_rn_title())
  is_one_job = lines[at..].count(it => it.has(:facility)) <= 1
  if lines[at].is_other_title() and is_one_job { at } else { none }
}

fn names_a_job(clause: Clause) -> Bool {
  clause.has_role() or clause.has_unit() or clause.has_agency() or clause.has(:facility)
}

// An agency's name above a hospital's is the heading of a list of placements.
fn heads_placements(clause: Clause, below: [Clause]) -> Bool {
  is_company =
    clause.terms.any(it => it.value is :named_agency(_)) or clause.says("agency staffing")
  is_company and below.any(it => it.has(:facility))
}

fn add_undated(edit groups: List<List<Clause>>, clauses: [Clause]) {
  for clause in clauses {
    if edit groups.last() is some(group)
        and fits(group, clause)
        and not ((cues.is_plainly_no_heading(clause) or departure.ends(clause, group))
          and group.any(it => it.is_dated()))
        and not (is_a_leave(clause) and group.any(names_a_place))
        and (not is_remark(clause) or is_its_seat(group, clause)) {
      group.push(clause)
    } else {
      groups.push([clause])
    }
  }
}

// With a title too, it may be the heading of a job that had a leave in it.
fn is_a_leave(line: Clause) -> Bool {
  line.has(:leave) and not (line.has(:nurse) or line.has(:other_role))
}

// "Kaiser, 2020 – 2021" does. With "Raising twins, 2021" or bare dates, a leave below is its name.
fn names_a_place(line: Clause) -> Bool {
  names_a_job(line) or not (line.is_only_about_hours() or line.has_lowercase_word())
}

// A seat on a committee reads like a duty, but may be all that some dates are about.
fn is_its_seat(group: [Clause], clause: Clause) -> Bool {
  group.all(it => it.title.is_empty()) and memberships.is_membership([clause])
}

// A duty that has lost its bullet isn't part of the heading beside it. Hours on a line of the
// heading follow an employer or a title, as in "Kaiser (on call)".
pub fn is_remark(clause: Clause) -> Bool {
  if clause.describes_a_duty() { return true }

  // Any other line on studies may be inside a heading, and `schooling.read_heading` sees to it
  // there.
  is_told = clause.says("{cues.change_verbs} {cues.beginning_words}")
  if clause.is_plainly_about_studies() and (is_told or not clause.hours.is_empty()) { return true }

  if clause.hours.is_empty() or clause.is_only_about_hours() { return false }
  if clause.has_role() or clause.has_agency() or clause.names_a_hospital() { return false }
  is_set_off = [",", "(", "|", ":", " - ", " – "].any(mark => clause.text.contains(mark))
  clause.says("ot inr")
    or clause.has_lowercase_word()
    or (not is_set_off and clause.hours.any(it => it.value.is_doubtful))
}

// A heading has one title and one hospital, so a second of either begins another job. A leave
// has no hours, and isn't the title of a job in some unit.
fn fits(group: [Clause], clause: Clause) -> Bool {
  is_placement = clause.length is not none and not clause.title.is_empty()
  group.size < max_lines
    and not is_placement
    and not clause.has(:paperwork)
    and not (clause.has_role() and group.any(it => it.has_role()))
    and not (clause.has(:facility) and group.any(it => it.has(:facility)))
    and not (is_a_leave(clause) and group.any(it => it.has_unit()))
    and not (clause.has_unit() and group.any(is_a_leave))
    and (clause.hours.is_empty() or not group.any(it => it.has(:leave)))
}
