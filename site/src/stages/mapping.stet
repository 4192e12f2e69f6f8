// Maps a position's unit names to the specialties that it could be in.
import ../rules/specialty { Specialty }
import ../wording/clause { Clause }
import ../wording/cues
import ../wording/terms
import ../wording/tokens { is_among, is_at }
import ../wording/vocabulary { Term }
import ./given { Given }
import ./ranks
import ./schooling
import ./version { Version }

// `named` has the specialties that the words point to, and `possible` has all that they leave open.
pub data Mapping {
  possible: List<Specialty>,
  named: List<Specialty>,
  words: List<Text>,
  is_rn_assumed: Bool = false,  // It counts as an RN's work only because it names a unit.
  is_corrected: Bool = false,   // It comes from a correction, its own or its agency's.
}

// What the job doesn't say comes from the nearest that does, of those that it's under.
pub fn map(job: Version, above: [Version]) -> Mapping {
  claim follows_its_correction(result, job)

  corrected(job) else as_written(job, above.map(it => it.as_corrected()))
}

// A corrected specialty overrules the unit, the title, the notes and the agency.
pub spec fn follows_its_correction(mapping: Mapping, job: Version) -> Bool {
  if job.corrected_specialties() is some(chosen) {
    mapping.possible == chosen and mapping.is_corrected and not mapping.is_rn_assumed
  }
}

fn corrected(job: Version) -> Mapping? {
  chosen = try job.corrected_specialties()
  Mapping { possible: copy chosen, named: chosen, words: [], is_corrected: true }
}

fn as_written(job: Version, above: [Version]) -> Mapping {
  if job.takes_its_sections_title(above) { return as_written(job.with_its_sections_title(), above) }

  titled = above.find_where(it => it.has_title()) else (above.size - 1)
  sources = above[..if job.has_title() { 0 } else { titled + 1 }]
  role = sources.last() else job
  if not role.has(:nurse) and role.has_role() {
    if corrected(role) is some(mapped) { return mapped }
    titles = role.terms().filter(it => it.value is :other_role | :leave)
    return Mapping {
      possible: [:not_nursing],
      named: [:not_nursing],
      words: titles.filter_map(it => it.words()),
    }
  }

  var mapping = nearest_stated([copy job] + above) else unstated(job)
  is_nursing = role.has(:nurse) or job.has_unit() or above.any(it => it.has_unit())

  // A job with no title in its heading may have it on the next line.
  has_other_title = (not role.has_rn_title()
      and (opens_with_title(job) or sources.any(opens_with_title)))
    or (job.notes + job.possible_notes).any(
      it => it.has(:other_role) and cues.hints_at_the_start(it)
    )
    or job.notes.any(it => schooling.may_be_its_title(it, job.start, role.has_rn_title()))
    or (ranks.title_of(role, []) == :nurse and ranks.is_in_doubt(job, above))
  if not is_nursing or has_other_title or role.has(:other_role) or role.has(:leave) {
    mapping.possible.push_unique(:not_nursing)
  } else {
    mapping.is_rn_assumed = not role.has_rn_title()
  }

  mapping
}

// As in "PCA" or "Served as a PCA".
pub fn opens_with_title(job: Version) -> Bool {
  note =
    job.notes.first_where(it => not it.is_about_studies or it.has(:other_role)) else return false
  note.is_other_title()
    or (note.has(:other_role) and [" as a ", " as an "].any(it => note.text.contains(it)))
}

// An agency that names no unit is taken to have placed the nurse in the units of its listed
// placements, or in some other that earns only general credit.
pub fn map_agency(job: Version, above: [Version], under: [Version]) -> Mapping {
  claim follows_its_correction(result, job)

  own = map(job, above)
  if own.is_corrected { return own }

  placements = under.map(it => it.as_corrected())
  are_units_listed = not placements.is_empty() and placements.all(it => it.has_unit())
  if is_stated(own.possible) or not are_units_listed { return own }
  var possible = distinct(units_among(placements.flat_map(it => it.terms())) + units_in(job.notes))
  possible.push_unique(:other_nursing)
  Mapping { ..own, possible }
}

// The units that a job gives itself, or else takes from what it's under, whatever moves it tells
// of.
pub fn own_units(job: Version, above: [Version]) -> List<Specialty> {
  ([copy job] + above)
      .filter_map(it => {
        stated(Version { ..it, notes: it.notes.filter(gives_its_size), possible_notes: [] })?.named
      })
      .first()
    else []
}

// What it is if it may be any of these. Where a change leaves every unit open, none is named.
pub fn either(all: [Mapping]) -> Mapping {
  var found = Mapping { possible: [], named: [], words: [] }
  for it in all {
    for unit in it.possible { found.possible.push_unique(unit) }
    for unit in it.named.filter(_ => is_stated(it.named)) { found.named.push_unique(unit) }
    for word in it.words { found.words.push_unique(word) }
  }

  Mapping {
    ..found,
    is_rn_assumed: all.any(it => it.is_rn_assumed) and not found.possible.has(:not_nursing),
    is_corrected: all.any(it => it.is_corrected),
  }
}

// A job that takes its unit from what it's under may still tell of a move from there.
fn nearest_stated(jobs: [Version]) -> Mapping? {
  var mapping = try jobs.filter_map(stated).first()
  for job in jobs {
    if stated(job) is not none { break }
    for unit in moves(job) {
      mapping.possible.push_unique(unit.value)
      mapping.named.push_unique(unit.value)
      if unit.words() is some(words) { mapping.words.push(words) }
    }
  }

  mapping
}

fn moves(job: Version) -> List<Given<Specialty>> {
  units_in((job.notes + job.possible_notes).filter(cues.hints_at_a_move))
}

// A note may name the unit by its size, as in "24-bed ICU", or tell of a move to another.
fn stated(job: Version) -> Mapping? {
  if corrected(job) is some(mapped) { return mapped }

  sized = job.notes.filter(it => it.has_unit() and gives_its_size(it))
  if not job.has_unit() and sized.is_empty() { return none }
  var units = units_among(job.terms())
  if not job.has_unit() { units.append(units_in(sized)) }
  units.append(moves(job))

  var named = distinct(units)
  if job.has(:childrens) and named.has(:icu) { named.push_unique(:picu) }
  Mapping { possible: copy named, named, words: units.filter_map(it => it.words()) }
}

const links = "in on of at to from for with and"

// "Worked in a 24-bed ICU" and "ICU, 24-bed" do. "Took transfers from a 20-bed ER" and "400-bed
// hospital with an ICU" don't.
fn gives_its_size(note: Clause) -> Bool {
  all = tokens.of(note.text)
  for unit in tokens.find_all(all, at => terms.read(all, at)).filter(it => it.value is :unit(_)) {
    if unit.first == 0 and note.says("bed") { return true }

    link = all[..unit.first].find_last_where(it => is_among(it.text, ", ; {links}")) else -1
    phrase = all[link + 1..unit.first]
    is_sized = phrase.any(it => it.kind == :number) and phrase.any(it => it.text == "bed")
    is_elsewhere = is_at(all, link, "to from for with and") and not is_at(all, link - 1, "assigned")
    if is_sized and not is_elsewhere { return true }
  }

  false
}

// A unit in the notes is only a hint, as in "took admissions from the ER".
fn unstated(job: Version) -> Mapping {
  Mapping {
    possible: specialty.nursing,
    named: distinct(units_among(job.terms()) + units_in(job.notes)),
    words: [],
  }
}

fn units_in(clauses: [Clause]) -> List<Given<Specialty>> {
  clauses.flat_map(it => units_among(given.as_written(it.terms)))
}

fn units_among(all: [Given<Term>]) -> List<Given<Specialty>> {
  all.filter_map(term => match term.value {
    :unit(value) | :aside(value) => some(Given { value, source: term.source })
    else => none
  })
}

pub fn units_named(clauses: [Clause]) -> List<Specialty> { distinct(units_in(clauses)) }

fn distinct(units: [Given<Specialty>]) -> List<Specialty> {
  var found = List<Specialty>()
  for unit in units { found.push_unique(unit.value) }
  found
}

pub fn is_stated(possible: [Specialty]) -> Bool { possible.size < specialty.nursing.size }

// Gives "ICU", "Med-surg or Telemetry" or "Unit not stated".
pub fn describe(possible: [Specialty]) -> Text {
  if not is_stated(possible) { return "Unit not stated" }
  possible.map(it => "{it.label}").join(" or ")
}
