// Tells a degree, a license or an award from a job.
import ../wording/clause { Clause }
import ./entry { Entry }

pub fn is_credential(entry: Entry) -> Bool {
  is_span = entry.dates is some(dates) and dates.period().shape != :within
  if entry.heading.any(it => it.is_prose()) and not entry.heading[0].has(:letters) { return false }
  if entry.has(:paperwork) {
    return not (entry.has_role()
      and is_span
      and (entry.has(:facility) or has_paperwork_last(entry)))
  }

  entry.has(:letters)
    and not entry.has(:facility)
    and not entry.has_agency()
    and not ((entry.has_unit() or entry.has_role()) and is_span)
}

// In "ICU RN, 2018–2021, CCRN certification", the dates are the job's. Dates that were corrected go
// with whatever the heading opens with.
fn has_paperwork_last(entry: Entry) -> Bool {
  dates = match entry.dates {
    some(:written(quote)) => (quote.place.line, quote.place.start)
    some(:corrected(_)) => (entry.line(), Size(0))
    none => return false
  }

  entry.has_unit() and entry.heading.all(clause => clause.terms.all(term => {
    term.value != :paperwork or (term.place.line, term.place.start) > dates
  }))
}

// Outside a section on work, an entry gets less benefit of the doubt. `is_expected` says that the
// section is one that lists credentials.
pub fn may_be_credential(entry: Entry, is_expected: Bool) -> Bool {
  if is_credential(entry) or (entry.has(:paperwork) and not has_paperwork_last(entry)) {
    return true
  }

  if not is_expected { return false }
  if entry.says("member course year") or (entry.says("program") and not entry.has_unit()) {
    return true
  }

  if entry.has(:facility) or entry.has_agency() { return false }
  opens_with_a_degree =
    entry.heading[0].words.first() is some("adn" | "asn" | "bsn" | "msn" | "dnp")
  opens_with_a_degree
    or entry.says("board association society program certified")
    or (entry.has(:letters) and entry.says("practitioner"))
    or (not entry.has_unit() and (entry.has(:letters) or entry.says("department")))
}

// Under licenses, certifications or education, a job has to name a unit, a hospital or an agency.
pub fn names_no_workplace(heading: [Clause]) -> Bool {
  heading[0].listed_under is not none and heading.all(line => {
    is_named = line.has_unit() or line.has(:facility) or line.has(:childrens) or line.has_agency()
    not is_named or is_course(line)
  })
}

// "Pediatric Advanced Life Support" doesn't give a unit to the license beside it.
pub fn is_course(line: Clause) -> Bool {
  not (line.is_dated() or line.has_role())
    and (line.says(course_words) or (line.has(:letters) and not line.says("university college")))
}

const course_words = """
  support resuscitation course courses coursework curriculum program training certified provider
  concentration focus capstone clinicals
  """

// These follow an RN's title on a license or a certificate, where a job would have its employer.
pub const issuer_words = """
  state board nursing active compact multistate certified licensed aacn ancc bcen alabama alaska
  arizona arkansas california colorado connecticut delaware florida georgia hawaii idaho illinois
  indiana iowa kansas kentucky louisiana maine maryland massachusetts michigan minnesota mississippi
  missouri montana nebraska nevada new hampshire jersey mexico york north south carolina dakota ohio
  oklahoma oregon pennsylvania rhode island tennessee texas utah vermont virginia washington west
  wisconsin wyoming
  """
