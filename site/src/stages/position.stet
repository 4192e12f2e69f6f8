// A position as the page shows it, once its specialties and its hours have been worked out.
import ./corrections { Fix }
import ./entry { Entry }
import ./keys
import ./mapping { Mapping }
import ./version { Version }
import ./weighting { Weight }

pub type Kind =
  | job
  | agency  // It may or may not have had work between its placements.
  | heading  // It has no dates, and only gathers what's under it.
  | possible_leave(first_month: Int)  // What a leave took from the job above, which may be nothing.
  | second_title  // It may be a job of its own, or only part of another at the same hospital.
  | spillover  // A placement that's counted under another spell with its agency.

// `key` tells a position from the others, and stays the same when other lines are edited.
// `entry_key` is its entry's key, which a spillover or a possible leave shares with the position
// that it copies. `job_key` is the same as that, except in a part of a job, where it's the whole
// job's.
pub data Position {
  key key: Text,
  entry_key: Text,
  job_key: Text,
  kind: Kind,
  depth: Size,  // How many positions it's under.
  title: Text,
  line: Size,
  date_words: List<Text>,
  mapping: Mapping,
  weight: Weight,
  has_undated_change: Bool,  // Its unit or its hours may not have been the same throughout.
  fixes: List<Fix>,
}

pub fn Position.is_a_part(self) -> Bool { @entry_key != @job_key }

// A position that can't be counted until its dates are mended.
pub data Undated { position: Position, runs_backward: Bool }

pub spec fn Position.is_for(self, entry: Entry) -> Bool {
  @line == entry.line() and @entry_key == entry.key and @job_key == entry.job_key()
}

// `above` has all that the entry is under, the nearest first, and `under` has all that's under it.
pub fn Position.of(entry: Entry, kind: Kind, above: [Entry], under: [Entry]) -> Position {
  claim result.is_for(entry)

  versions = entry.as_read_under(above)
  Position {
    key: key_of(entry, above),
    entry_key: entry.key,
    job_key: entry.job_key(),
    kind,
    depth: above.size,
    title: entry.full_title(),
    line: entry.line(),
    date_words: if entry.is_corrected_in(:dates) {
      []
    } else if entry.part is some(part) {
      [entry.dates?.text, part.words].filter_map(it => copy it).filter(it => not it.is_empty())
    } else {
      [entry.dates?.text, entry.length()?.text].filter_map(it => copy it)
    },
    mapping: mapping.either(versions.map(it => if kind == :job {
      mapping.map(it.own, it.above)
    } else {
      mapping.map_agency(it.own, it.above, under.map(Version.of))
    })),
    weight: weighting.either(versions.map(it => weighting.weigh(it.own, it.above))),
    has_undated_change: entry.has_undated_change
      or versions.any(it => it.own.hints_at_an_undated_change()),
    fixes: entry.fixes,
  }
}

// With no dates, two placements can be worded alike, and only their agencies tell them apart.
fn key_of(entry: Entry, above: [Entry]) -> Text {
  if entry.part is not none { return keys.name(entry.key) }
  if entry.dates is not none { return entry.text() }
  (above.map(it => it.text()) + [entry.text()]).join("\n")
}

pub fn Kind.of(entry: Entry, above: [Entry], under: [Entry]) -> Kind {
  if under.all(it => it.nests_as_a_leave()) { return :job }
  if entry.dates is none and above.all(it => it.is_undated()) { return :heading }
  if entry.has_agency() or under.any(it => it.has(:placement)) { :agency } else { :job }
}
