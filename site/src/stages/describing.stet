// Describes each position for the form in which it's corrected, both as it is and as it was read.
import ./corrections { Dates }
import ./drafting { Draft, draft_of }
import ./entry { Entry }
import ./finding { Reason }
import ./job_ends
import ./nesting { Arranged, Nesting }
import ./parts { Cut }
import ./passages { Passage }
import ./position { Position }
import ./reinstating { Aside }
import ./segment { Segment, Segmented }

// A segment as a position, with all that a correction can change. `dates` are its own, and
// `parents` and `possible_parents` have the keys of the whole jobs that it's directly under.
pub data Description {
  position: Position,
  is_leave: Bool,
  dates: Dates?,
  parents: List<Text>,
  possible_parents: List<Text>,
  set_aside_as: Reason? = none,
}

// A position that the recruiter left out, or that went with one. `passage` is how a Not met would
// quote it, and is none if it has no dates.
pub data LeftOut { position: Position, text: Text, reason: Reason, passage: Passage? }

// Some segments, and all that they stood among.
pub data Selection { among: Segmented, places: List<Int> }

pub spec fn Selection.has(self, segment: Segment) -> Bool {
  any at in @places { @among.segments.get(at) == segment }
}

// `drafts` begins with one for each segment.
pub fn of(drafts: [Draft], all: Segmented) -> List<Description> {
  List.filled_by(
    all.segments.size,
    at => with_parents(drafts[at].position, at, all.segments, all.nested),
  )
}

pub fn of_each(selection: Selection?) -> List<Description> {
  chosen = selection else return []
  chosen.places.map(at => description_of(at, chosen.among))
}

// The whole of each job that's split, which a correction may be about too.
pub fn split_jobs(cut: Cut) -> List<Description> {
  cut.split_jobs().map(at => description_of(at, cut.jobs))
}

pub fn parts_left_out(cut: Cut) -> Selection? {
  claim every parts in cut.parts {
    every it in parts {
      if cut.left_out.has(it.key()) { result is some(chosen) and chosen.has(it) }
    }
  }

  if cut.left_out.is_empty() { return none }
  among = cut.arranged([])
  Selection { places: nesting.places(among.segments, it => cut.left_out.has(it.key())), among }
}

pub fn left_out(selection: Selection?) -> List<LeftOut> {
  claim every segment: Segment {
    if selection is some(chosen) and chosen.has(segment) {
      any it in result { it.position.is_for(segment) }
    }
  }

  chosen = selection else return []
  chosen.places.map(at => left_out_of(at, chosen.among))
}

// How the parts read that a job has only once it's been counted or given dates.
pub fn new_parts(cut: Cut, as_read: [Segment]) -> List<Description> {
  if not cut.parts.any(parts => parts.any(it => is_new(it, as_read))) { return [] }

  var among = cut.arranged([])
  places = nesting.places(among.segments, it => is_new(it, as_read))
  for at in places {
    if edit among.segments[at].part is some(part) {
      part.fixes = []
      part.dates = part.dates_as_read
    }
  }

  of_each(Selection { among, places })
}

fn is_new(segment: Segment, as_read: [Segment]) -> Bool {
  segment.part is not none and not as_read.any(it => it.key() == segment.key())
}

fn description_of(at: Int, all: Segmented) -> Description {
  with_parents(draft_of(at, all.segments, all.nested).position, at, all.segments, all.nested)
}

fn with_parents(position: Position, at: Int, segments: [Segment], nested: Nesting) -> Description {
  parents = nested.parents_above(at)
  Description {
    position,
    is_leave: segments[at].entry.is_only_a_leave(),
    dates: segments[at].period().map(it => Dates.of(it)),
    parents: parents.sure.map(it => copy segments[it].entry.key),
    possible_parents: parents.possible.map(it => copy segments[it].entry.key),
  }
}

// How what was set aside reads once it's counted, before anything else is corrected.
pub fn as_counted(entries: [Entry], asides: [Aside], this_month: Int) -> List<Description> {
  reasons = entries.map(entry => asides.first_where(it => it.gives(entry))?.reason)
  if reasons.all(it => it is none) { return [] }

  all = parts.cut(Arranged(job_ends.apply(entries)), [], this_month).jobs
  List.filled_by(entries.size, at => at).filter_map(at => {
    reason = try reasons[at]
    Description { ..description_of(at, all), set_aside_as: reason }
  })
}

fn left_out_of(index: Int, whole: Segmented) -> LeftOut {
  claim result.position.is_for(whole.segments[index])

  (segment, position) = (whole.segments[index], description_of(index, whole).position)
  reason: Reason = if segment.is_corrected_in(:leave_out) { :left_out } else { :under_left_out }
  passage = passages.of_position(segment, position.mapping, reason)
  LeftOut { position, text: segment.text(), reason, passage }
}
