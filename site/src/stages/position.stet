// A position as the page shows it, once its specialties and its hours have been worked out.
import ./corrections { Fix }
import ./keys
import ./mapping { Mapping }
import ./segment { Segment }
import ./weighting { Weight }

pub type Kind =
  | job
  | agency  // It may or may not have had work between its placements.
  | heading  // It has no dates, and only gathers what's under it.
  | possible_leave(first_month: Int)  // What a leave took from the job above, which may be nothing.
  | second_title  // It may be a job of its own, or only part of another at the same hospital.
  | spillover  // A placement that's counted under another spell with its agency.

// `key` tells a position from the others, and stays the same when other lines are edited. A
// correction finds it by `segment_key`, which a spillover or a possible leave shares with the
// position that it copies. `job_key` is the same, except in a part, where it's the whole job's.
pub data Position {
  key key: Text,
  segment_key: Text,
  job_key: Text,
  kind: Kind,
  depth: Size,  // How many positions it's under.
  title: Text,
  line: Size,
  date_words: List<Text>,
  mapping: Mapping,
  weight: Weight,
  has_undated_change: Bool,  // Its unit or its hours may not have been the same throughout.
  fixes: List<Fix>,
}

pub fn Position.is_a_part(self) -> Bool { @segment_key != @job_key }

// A position that can't be counted until its dates are mended.
pub data Undated { position: Position, runs_backward: Bool }

pub spec fn Position.is_for(self, segment: Segment) -> Bool {
  @line == segment.line() and @segment_key == segment.key() and @job_key == segment.entry.key
}

// `above` has all that the segment is under, the nearest first, and `under` has all that's under
// it.
pub fn Position.of(segment: Segment, kind: Kind, above: [Segment], under: [Segment]) -> Position {
  claim result.is_for(segment)

  versions = segment.versions_under(above)
  placements = if kind == :job { [] } else { under.map(it => it.plain_version()) }
  Position {
    key: key_of(segment, above),
    segment_key: segment.key(),
    job_key: segment.entry.key,
    kind,
    depth: above.size,
    title: segment.title(),
    line: segment.line(),
    date_words: date_words_of(segment),
    mapping: mapping.either(versions.map(it => if kind == :job {
      mapping.map(it.own, it.above)
    } else {
      mapping.map_agency(it.own, it.above, placements)
    })),
    weight: weighting.either(versions.map(it => weighting.weigh(it.own, it.above))),
    has_undated_change: segment.has_undated_change
      or versions.any(it => it.own.hints_at_an_undated_change()),
    fixes: segment.fixes(),
  }
}

// With no dates, two placements can be worded alike, and only their agencies tell them apart.
fn key_of(segment: Segment, above: [Segment]) -> Text {
  if segment.part is some(part) { return keys.name(part.key) }
  if segment.entry.dates is not none { return segment.entry.text() }
  (above.map(it => it.entry.text()) + [segment.entry.text()]).join("\n")
}

fn date_words_of(segment: Segment) -> List<Text> {
  if segment.is_corrected_in(:dates) { return [] }
  words = match segment.part {
    some(part) => [part.job_date_words, part.words]
    none => [segment.entry.dates?.quote()?.text, segment.entry.length()?.text]
  }

  // A part has no words if it begins only because its agency's next spell does.
  words.filter_map(it => copy it).filter(it => not it.is_empty())
}

pub fn Kind.of(segment: Segment, above: [Segment], under: [Segment]) -> Kind {
  if under.all(it => it.entry.nests_as_a_leave()) { return :job }
  if segment.entry.dates is none and above.all(it => it.entry.is_undated()) { return :heading }
  is_an_agency = segment.entry.has_agency() or under.any(it => it.entry.has(:placement))
  if is_an_agency { :agency } else { :job }
}
