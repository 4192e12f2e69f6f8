// An LPN is a nurse too, so within her job only the words RN and registered nurse make her an RN.
import ../wording/clause { Quote }
import ../wording/tokens
import ../wording/vocabulary { Term }
import ../wording/work { Work, is_a_unit }
import ./given { Given, an_rn }
import ./mapping
import ./nesting { Arranged }
import ./version { Version }

// What some titles come to. "LPN Charge Nurse" is `other`, and "CNA, then RN" is `rn`.
pub type Title = other | nurse | rn

pub fn title_in(terms: [Given<Term>]) -> Title? {
  if terms.any(says_rn) { return :rn }
  if terms.any(it => it.value == :other_role) { return :other }
  if terms.any(it => it.value == :nurse) { :nurse } else { none }
}

pub fn is_surely_an_rns(terms: [Given<Term>]) -> Bool {
  terms.any(says_rn) and not terms.any(it => it.value == :other_role)
}

fn says_rn(term: Given<Term>) -> Bool {
  term == an_rn
    or (term.value is :nurse | :unit(_)
      and term.words() is some(text)
      and words_in(text) is ["rn"] | ["r", "n"] | ["registered", "nurse"] | ["clinic", "rn"])
}

fn words_in(text: Str) -> List<Text> {
  tokens.of(text).filter(it => it.kind == :word).map(it => copy it.text)
}

// Its own title, or else its section's, or one that's on the next line.
pub fn title_of(job: Version, above: [Version]) -> Title? {
  if job.takes_its_sections_title(above) {
    return title_in(given.as_written(job.heading[0].section_titles))
  }

  if title_in(job.terms()) is some(title) { return title }
  if job.has_rn_title() { return :nurse }
  if mapping.opens_with_title(job) { :other } else { none }
}

// Whether it's part of a job that isn't an RN's, and she isn't known to have been one when it
// began. A job that only its dates make a placement has a heading of its own to go by.
pub fn is_in_doubt(job: Version, above: [Version]) -> Bool {
  if job.was_an_rn_in(job.start) { return false }
  match title_of(job, above) {
    some(:rn) => false
    some(:other) => true
    some(:nurse) if job.is_placed_by_dates => false
    else => not above.is_empty() and is_in_doubt(above[0], above[1..])
  }
}

// Gives, for each entry, the month by which its job says that she was an RN, in a role or in a
// change. Its job is the outermost that isn't an RN's, or else the outermost of all, in each of its
// spells.
pub fn rn_since(jobs: Arranged) -> List<Int?> {
  all = jobs.entries.map(it => Version.of(it).as_corrected())
  chains = List.filled_by(all.size, at => [at] + jobs.nested.tree.above[at])
  said =
    List.filled_by(all.size, at => at).filter_map(at => (at, try first_month_as_an_rn(all[at])))
  chains.map(chain => {
    top = chain.last_where(it => title_of(all[it], []) == :other) else chain[chain.size - 1]
    said
      .filter(it => chains[it.0].any(job => all[job].heading[0].is_at(all[top].heading[0])))
      .map(it => it.1)
      .min()
  })
}

fn first_month_as_an_rn(job: Version) -> Int? {
  if is_surely_an_rns(job.terms()) { return job.start?.high }
  job.notes
    .filter_map(it => copy it.transition)
    .filter(it => is_surely_an_rns(given.as_written(it.after.terms)))
    .filter_map(it => it.when.months()?.high)
    .min()
}

// Adds the title that's in a unit's name, such as "nurse manager", if there's no other.
pub fn with_its_title(work: Work) -> Work {
  if not work.terms.all(is_a_unit) { return work }
  titles = work.terms.filter(it => words_in(it.text).any(word => word is "nurse" | "rn"))
  Work { ..work, terms: work.terms + titles.map(it => Quote { ..it, value: Term.nurse }) }
}
