// Describes each position for the form in which it's corrected, both as it is and as it was read.
import ./corrections { Dates }
import ./drafting { Draft, draft_of }
import ./entry { Entry }
import ./finding { Reason }
import ./job_ends
import ./nesting { Arranged, Nesting }
import ./parts { Cut }
import ./passages { Passage }
import ./position { Position }
import ./reinstating { Aside }

// An entry as a position, with all that a correction can change. `dates` are its own, and `parents`
// and `possible_parents` have the keys of the whole jobs that it's directly under.
pub data Description {
  position: Position,
  is_leave: Bool,
  dates: Dates?,
  parents: List<Text>,
  possible_parents: List<Text>,
  set_aside_as: Reason? = none,
}

// A position that the recruiter left out, or that went with one. `passage` is how a Not met would
// quote it, and is none if it has no dates.
pub data LeftOut { position: Position, text: Text, reason: Reason, passage: Passage? }

// Some entries, and all that they stood among.
pub data Selection { among: Arranged, places: List<Int> }

// `drafts` begins with one for each entry.
pub fn of(drafts: [Draft], all: Arranged) -> List<Description> {
  List.filled_by(
    all.entries.size,
    at => with_parents(drafts[at].position, at, all.entries, all.nested),
  )
}

pub fn of_each(selection: Selection?) -> List<Description> {
  chosen = selection else return []
  chosen.places.map(at => description_of(at, chosen.among))
}

// The whole of each job that's split, which a correction may be about too.
pub fn split_jobs(cut: Cut) -> List<Description> {
  cut.split_jobs().map(at => description_of(at, cut.jobs))
}

pub fn parts_left_out(cut: Cut) -> Selection? {
  if cut.left_out.is_empty() { return none }
  among = cut.arranged([])
  Selection { places: nesting.places(among.entries, it => cut.left_out.has(it.key)), among }
}

pub fn left_out(selection: Selection?) -> List<LeftOut> {
  chosen = selection else return []
  chosen.places.map(at => left_out_of(at, chosen.among))
}

// How the parts read that a job has only once it's been counted or given dates.
pub fn new_parts(cut: Cut, as_read: [Entry]) -> List<Description> {
  if not cut.parts.any(parts => parts.any(it => is_new(it, as_read))) { return [] }

  var among = cut.arranged([])
  places = nesting.places(among.entries, it => is_new(it, as_read))
  for at in places {
    edit entry = among.entries[at]
    entry.fixes = []
    own = entry.part?.as_read else continue
    if edit entry.dates is some(dates) { dates.value = own }
  }

  of_each(Selection { among, places })
}

fn is_new(entry: Entry, as_read: [Entry]) -> Bool {
  entry.part is not none and not as_read.any(it => it.key == entry.key)
}

fn description_of(at: Int, all: Arranged) -> Description {
  with_parents(draft_of(at, all.entries, all.nested).position, at, all.entries, all.nested)
}

fn with_parents(position: Position, at: Int, entries: [Entry], nested: Nesting) -> Description {
  parents = nested.parents_above(at)
  Description {
    position,
    is_leave: entries[at].is_only_a_leave(),
    dates: entries[at].period().map(it => Dates.of(it)),
    parents: parents.sure.map(it => entries[it].job_key()),
    possible_parents: parents.possible.map(it => entries[it].job_key()),
  }
}

// How what was set aside reads once it's counted, before anything else is corrected.
pub fn as_counted(entries: [Entry], asides: [Aside], this_month: Int) -> List<Description> {
  reasons = entries.map(entry => asides.first_where(it => it.gives(entry))?.reason)
  if reasons.all(it => it is none) { return [] }

  all = parts.cut(Arranged(job_ends.apply(entries)), [], this_month).jobs
  List.filled_by(entries.size, at => at).filter_map(at => {
    reason = try reasons[at]
    Description { ..description_of(at, all), set_aside_as: reason }
  })
}

fn left_out_of(index: Int, whole: Arranged) -> LeftOut {
  claim result.position.is_for(whole.entries[index])

  (entry, position) = (whole.entries[index], description_of(index, whole).position)
  reason: Reason = if entry.is_corrected_in(:leave_out) { :left_out } else { :under_left_out }
  passage = passages.of_position(entry, position.mapping, reason)
  LeftOut { position, text: entry.quoted(), reason, passage }
}
