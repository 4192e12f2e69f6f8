// One way in which a job could have been plainly written, with no change in it. This is what gets
// its specialties and its hours. Most jobs have just one, which says what the entry does.
import ../rules/range { Range }
import ../rules/specialty { Specialty }
import ../wording/clause { Clause }
import ../wording/cues
import ../wording/vocabulary { Term }
import ./corrections { Fix }
import ./entry { Entry }
import ./given { Given, Givens, an_rn, not_an_rn }

// The lines are the entry's, without whatever `given` has taken the place of. What's given counts
// as if it were on the heading's first line.
pub data Version {
  heading: List<Clause>,
  notes: List<Clause>,
  possible_notes: List<Clause>,
  given: Givens = Givens {},
  fixes: List<Fix>,
  start: Range?,
  rn_since: Int?,  // The month by which its job says that she was an RN.
  has_agency: Bool,
  is_placed_by_dates: Bool,
} where heading.size > 0

// A version, with one of each position that it's under, the nearest first.
pub data Chain { own: Version, above: List<Version> }

pub fn Version.of(entry: Entry, rn_since: Int? = none) -> Version {
  Version {
    heading: entry.heading,
    notes: entry.notes,
    possible_notes: entry.possible_notes,
    fixes: entry.fixes,
    start: entry.period()?.start,
    rn_since,
    has_agency: entry.has_agency(),
    is_placed_by_dates: entry.is_placed_by_dates,
  }
}

// All of its heading's terms, in order.
pub fn Version.terms(self) -> List<Given<Term>> {
  given.as_written(@heading[0].terms)
    + @given.terms
    + @heading[1..].flat_map(it => given.as_written(it.terms))
}

pub fn Version.has(self, term: Term) -> Bool {
  @heading.any(it => it.has(term)) or @given.terms.any(it => it.value == term)
}

pub fn Version.has_unit(self) -> Bool { @heading.any(it => it.has_unit()) or @is_given_a_unit() }

fn Version.is_given_a_unit(self) -> Bool { @given.terms.any(it => it.value is :unit(_)) }

pub fn Version.has_role(self) -> Bool { @has(:nurse) or @has(:other_role) or @has(:leave) }

pub fn Version.has_rn_title(self) -> Bool {
  @has(:nurse)
    or @heading.any(it => it.has_rn_title())
    or (@is_given_a_unit() and @heading[0].says("nurse rn"))
}

pub fn Version.has_title(self) -> Bool { @has_role() or @has_rn_title() }

pub fn Version.has_hospital(self) -> Bool { @has(:facility) or @has(:childrens) }

pub fn Version.is_only_a_leave(self) -> Bool { @has(:leave) and not @has(:nurse) }

pub fn Version.was_an_rn_in(self, months: Range?) -> Bool {
  @rn_since is some(since) and months is some(all) and since <= all.low
}

pub fn Version.hints_at_an_undated_change(self) -> Bool {
  cues.hints_at_an_undated_change(@heading, @notes)
    or (not @given.hours.is_empty() and cues.hints_clearly_at_other_hours(@heading[0]))
}

// Whether it has no title but its section's, and none of the others in that section has one for it.
pub fn Version.takes_its_sections_title(self, others: [Version]) -> Bool {
  titles = @heading[0].section_titles
  not titles.is_empty()
    and not @has_title()
    and not others.any(it => it.has_title() and it.heading[0].section_titles == titles)
}

pub fn Version.with_its_sections_title(self) -> Version {
  var titled = copy self
  titled.given.terms.append(given.as_written(@heading[0].section_titles))
  titled
}

// It has the title and the units that any corrected specialty stands for, and no others.
pub fn Version.as_corrected(self) -> Version {
  specialties = @corrected_specialties() else return self
  terms = specialties.flat_map(it => if it == :not_nursing {
    [not_an_rn].list()
  } else {
    [an_rn, Given { value: Term.unit(it), source: :worked_out }].list()
  })

  Version {
    ..self,
    heading: [Clause { ..@heading[0], terms: [] }],
    notes: [],
    possible_notes: [],
    given: Givens { terms },
  }
}

pub fn Version.corrected_specialties(self) -> List<Specialty>? {
  for fix in @fixes {
    if fix is :specialty(given) { return given }
  }

  none
}

pub fn Version.corrected_load(self) -> Range? {
  for fix in @fixes {
    if fix is :hours(schedule) { return schedule.load() }
  }

  none
}
