// Runs the stages, and turns what they find into a history that the rules can count.
import ../rules/history { History }
import ../rules/job { Job }
import ../rules/range { Range }
import ../wording/lines
import ../wording/period { Period }
import ./entry { Entry }
import ./finding { Skipped }
import ./mapping { Mapping }
import ./nesting
import ./weighting { Weight }

// An `agency` may or may not have had work between its placements. A `heading` has no dates, and
// only gathers what's under it.
pub type Kind = job | agency | heading | placement

// `key` tells a position from the others, and stays the same when other lines are edited.
pub data Position {
  key key: Text,
  kind: Kind,
  title: Text,
  line: Size,
  date_words: List<Text>,
  mapping: Mapping,
  weight: Weight,
}

// A position that can't be counted until its dates are mended.
pub data Undated { position: Position, runs_backward: Bool }

// `positions` has one item for each of the history's jobs, in the same order.
pub data Conversion {
  history: History,
  positions: List<Position>,
  undated: List<Undated>,
  skipped: List<Skipped>,
  entries: List<Entry>,
}

pub fn convert(text: Str, this_month: Int) -> Conversion {
  findings = finding.find(lines.clauses(text, this_month))
  entries = findings.entries
  parents = nesting.nest(entries)

  var jobs = List<Job>()
  var positions = List<Position>()
  var undated = List<Undated>()
  var sources = List<Int>()
  for index, entry in entries {
    position = position_of(index, entries, parents)
    if period_of(index, entries, parents) is some(period)
        and job_of(period, position, entry) is some(job) {
      jobs.push(job)
      positions.push(position)
      sources.push(index)
    } else {
      undated.push(Undated { position, runs_backward: entry.dates is not none })
    }
  }

  agencies = sources.map(index => sources.find(try parents[index]))
  Conversion {
    history: History(jobs, agencies),
    positions,
    undated,
    skipped: findings.skipped,
    entries,
  }
}

fn position_of(index: Int, entries: [Entry], parents: [Int?]) -> Position {
  entry = entries[index]
  parent: read Entry? = entries.get(inner_agency(index, entries) else parents[index] else -1)
  repeats = entries[..index].count(other => other.text() == entry.text())
  under = children(index, entries, parents)
  kind = if parent is none { kind_of(entry, under) } else { Kind.placement }
  Position {
    key: "{repeats} {entry.text()}",
    kind,
    title: entry.title(),
    line: entry.line(),
    date_words: [entry.dates?.text, entry.length()?.text].filter_map(it => copy it),
    mapping: if kind is :agency | :heading {
      mapping.map_agency(entry, under)
    } else {
      mapping.map(entry, parent)
    },
    weight: weighting.weigh(entry, parent),
  }
}

// Where one agency is under another, its placements still take their unit or title from it.
fn inner_agency(index: Int, entries: [Entry]) -> Int? {
  at = try nesting.indented_under(index, entries)
  agency = entries[at]
  if agency.lists_hospitals and (agency.has_unit() or agency.has(:other_role)) { at } else { none }
}

fn children(index: Int, entries: [Entry], parents: [Int?]) -> List<Entry> {
  var found = List<Entry>()
  for at, entry in entries {
    if parents[at] == some(index) { found.push(entry) }
  }

  found
}

fn kind_of(entry: Entry, under: [Entry]) -> Kind {
  if under.all(it => it.has(:leave)) { return :job }
  if entry.dates is none { return :heading }
  if entry.has_agency() or under.any(it => it.has(:placement)) { :agency } else { :job }
}

// A placement with no dates was sometime in its agency's, and a heading spans what's under it.
fn period_of(index: Int, entries: [Entry], parents: [Int?]) -> Period? {
  entry = entries[index]
  if entry.dates is not none { return entry.period() }

  if parents[index] is some(parent) {
    months = (try entries[parent].period()).months()
    sometime = Period { shape: :from_to, start: months, end: months }
    return if entry.length() is some(length) { sometime.lasting(length.value) } else { sometime }
  }

  spans = children(index, entries, parents).filter_map(it => it.period()?.months())
  (start, end) = (try spans.map(it => it.low).min(), try spans.map(it => it.high).max())
  Period { shape: :from_to, start: Range.exactly(start), end: Range.exactly(end) }
}

fn job_of(period: Period, position: Position, entry: Entry) -> Job? {
  load = match position.kind {
    // An agency that's under another still has months between its own placements.
    :placement if entry.lists_hospitals => Range(0, position.weight.load.high)
    :job | :placement => position.weight.load
    :agency => Range(0, position.weight.load.high)
    :heading => Range.exactly(0)
  }

  Job.of(period.start, period.end, period.length, load, position.mapping.possible)
}
