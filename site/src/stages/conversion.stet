// Runs the stages, and turns what they find into a history that the rules can count.
import ../rules/history { History }
import ../rules/job { Job }
import ../rules/range { Range }
import ../rules/tree { Tree }
import ../wording/clause { Clause }
import ../wording/cues
import ../wording/lines
import ../wording/period { Period }
import ./corrections { Correction, Dates, Fix }
import ./entry { Entry }
import ./finding { Findings, Reason, Skipped }
import ./job_ends
import ./keys
import ./mapping { Mapping }
import ./naming
import ./nesting { Arranged, Nesting }
import ./overruling { Corrected }
import ./parts { Cut }
import ./passages { Passage }
import ./reinstating { Aside }
import ./twins
import ./weighting { Weight }

pub type Kind =
  | job
  | agency  // It may or may not have had work between its placements.
  | heading  // It has no dates, and only gathers what's under it.
  | possible_leave(first_month: Int)  // What a leave took from the job above, which may be nothing.
  | second_title  // It may be a job of its own, or only part of another at the same hospital.
  | spillover  // A placement that's counted under another spell with its agency.

// `key` tells a position from the others, and stays the same when other lines are edited.
// `entry_key` is its entry's key, which a spillover or a possible leave shares with the position
// that it copies. `job_key` is the same as that, except in a part of a job, where it's the whole
// job's.
pub data Position {
  key key: Text,
  entry_key: Text,
  job_key: Text,
  kind: Kind,
  depth: Size,  // How many positions it's under.
  title: Text,
  line: Size,
  date_words: List<Text>,
  mapping: Mapping,
  weight: Weight,
  has_undated_change: Bool,  // Its unit or its hours may not have been the same throughout.
  fixes: List<Fix>,
}

pub fn Position.is_a_part(self) -> Bool { @entry_key != @job_key }

// A position that can't be counted until its dates are mended.
pub data Undated { position: Position, runs_backward: Bool }

// An entry as a position, with all that a correction can change. `dates` are its own, and `parents`
// and `possible_parents` have the keys of the whole jobs that it's directly under.
pub data Description {
  position: Position,
  is_leave: Bool,
  dates: Dates?,
  parents: List<Text>,
  possible_parents: List<Text>,
  set_aside_as: Reason? = none,
}

// A position that the recruiter left out, or that went with one. `passage` is how a Not met would
// quote it, and is none if it has no dates.
pub data LeftOut { position: Position, text: Text, reason: Reason, passage: Passage? }

// `positions` has one item for each of the history's jobs, in the same order. `descriptions` has
// one for each entry, even if it's left out, and one for the whole of each job that's split.
// `as_read` has the same with no corrections.
pub type Conversion {
  pub readonly history: History,
  pub readonly positions: List<Position>,
  pub readonly undated: List<Undated>,
  pub readonly skipped: List<Skipped>,
  pub readonly entries: List<Entry>,
  pub readonly left_out: List<LeftOut> = [],
  pub readonly descriptions: List<Description> = [],
  pub readonly as_read: List<Description> = [],
}
  claim @positions.size == @history.jobs.size
  claim every later in 0..@positions.size {
    every earlier in 0..later { @positions[earlier].key != @positions[later].key }
  }

// A position as it was read. It has no job if its dates can't be counted, and its key may still be
// another's too. `sources` has its entry's key, and for a copy, that of the entry that it's under.
data Draft { position: Position, job: Job?, parent: Int?, has_dates: Bool, sources: List<Text> }

// A history as it's found, before any job is split or corrected. `findings` has the entries as they
// were written, and `jobs` has them as they nest.
data Found { findings: Findings, asides: List<Aside>, jobs: Arranged }

// A history as it's counted with no corrections. The drafts have their final keys.
data Written { entries: List<Entry>, drafts: List<Draft>, descriptions: List<Description> }

pub fn convert(text: Str, this_month: Int, corrections: [Correction] = []) -> Conversion {
  // No position is lost in being split. Whole or in parts, each that was read or counted is among
  // the entries, unless it's listed as left out.
  spec said = lines.clauses(text, this_month)
  claim if corrections.is_empty() {
    every job in as_found(said).jobs.entries { has_part_of(result.entries, job) }
  } else {
    result.accounts_for(corrected(as_found(said), said, corrections, this_month).1)
  }

  // Every position that was found or counted, and not left out, is in the figures or is listed as
  // needing dates.
  claim every entry in result.entries { result.lists(entry.line()) }
  claim every entry in result.entries { result.has_position(entry.key, entry.job_key()) }
  claim result.positions.size + result.undated.size >= result.entries.size

  clauses = lines.clauses(text, this_month)
  found = as_found(clauses)
  written = as_written(found, this_month)
  if not corrections.is_empty() {
    return as_corrected(found, written, clauses, corrections, this_month)
  }

  Written { entries, drafts, descriptions } = take written
  Conversion {
    ..assemble(drafts, Findings {
      skipped: still_skipped(found.findings.skipped, entries),
      entries,
    }),
    descriptions: copy descriptions,
    as_read: descriptions,
  }
}

spec fn has_part_of(entries: [Entry], job: Entry) -> Bool {
  any it in entries { it.is_of(job) }
}

spec fn Conversion.accounts_for(self, jobs: Corrected) -> Bool {
  every job in jobs.kept.entries {
    has_part_of(@entries, job) or any it in @left_out { it.position.job_key == job.job_key() }
  }
}

spec fn Position.is_for(self, entry: Entry) -> Bool {
  @line == entry.line() and @entry_key == entry.key and @job_key == entry.job_key()
}

spec fn begin_with(drafts: [Draft], entries: [Entry]) -> Bool {
  drafts.size >= entries.size and every at, entry in entries { drafts[at].position.is_for(entry) }
}

fn as_found(clauses: [Clause]) -> Found {
  var findings = finding.find(clauses)
  var asides = reinstating.asides(findings.skipped)
  var jobs = Arranged(job_ends.apply(findings.entries))
  naming.name(edit findings, edit jobs, edit asides)
  Found { findings, asides, jobs }
}

fn as_written(found: Found, this_month: Int) -> Written {
  claim every job in found.jobs.entries { has_part_of(result.entries, job) }
  claim begin_with(result.drafts, result.entries)

  cut = parts.cut(found.jobs, [], this_month)
  Arranged { entries, nested } = cut.arranged([])
  named = drafts_of(entries, nested)
  unique = keys.of(named.map(it => copy it.position.key))
  drafts = List.filled_by(named.size, at => named[at].with_key(unique[at]))
  descriptions = descriptions_of(drafts, entries, nested) + whole_descriptions(cut)
  Written { descriptions, entries, drafts }
}

// Gives the findings with what's been counted since, and the whole jobs as they're corrected.
fn corrected(
  found: Found,
  clauses: [Clause],
  all: [Correction],
  this_month: Int,
) -> (Findings, Corrected) {
  counted = reinstating.apply(found.findings, found.asides, all, clauses)
  (copy counted, overruling.apply(counted.entries, found.findings.entries, all, this_month))
}

fn as_corrected(
  found: Found,
  written: Written,
  clauses: [Clause],
  all: [Correction],
  this_month: Int,
) -> Conversion {
  claim result.accounts_for(corrected(found, clauses, all, this_month).1)
  claim every entry in result.entries { result.lists(entry.line()) }
  claim every entry in result.entries { result.has_position(entry.key, entry.job_key()) }
  claim result.positions.size + result.undated.size >= result.entries.size

  (counted, Corrected { kept: jobs, whole, left_out }) = corrected(found, clauses, all, this_month)
  cut = parts.cut(jobs, all, this_month)
  (kept, every_part) = (cut.arranged(cut.left_out), cut.arranged([]))
  parts_left_out = nesting.places(every_part.entries, it => cut.left_out.has(it.key))
  gone = parts_left_out.map(at => left_out_of(at, every_part))

  // Each job's first part is either kept or gone.
  prove every at, job in cut.jobs.entries {
    has_part_of(kept.entries, job) or any it in gone { it.position.job_key == job.job_key() }
  } by {
    first = cut.parts[at][0]
    prove every_part.entries.has(first)
    if cut.left_out.has(first.key) and every_part.entries.find(first) is some(index) {
      prove parts_left_out.has(index)
      if parts_left_out.find(index) is some(place) { prove gone[place].position.is_for(first) }
    } else {
      prove kept.entries.has(first)
    }
  }

  drafts = drafts_of(kept.entries, kept.nested).map(it => it.with_key(it.key_in(written.drafts)))
  Conversion {
    ..assemble(drafts, Findings {
      entries: kept.entries,
      skipped: still_skipped(counted.skipped, cut.jobs.entries),
    }),
    left_out: left_out.map(at => left_out_of(at, whole)) + gone,
    descriptions: descriptions_of(drafts, kept.entries, kept.nested)
      + whole_descriptions(cut)
      + left_out.map(at => description_of(at, whole))
      + parts_left_out.map(at => description_of(at, every_part)),
    as_read: written.descriptions
      + as_counted(counted.entries, found.asides, this_month)
      + new_parts(every_part, written.entries),
  }
}

// A change that dates a part of a job has been counted after all.
fn still_skipped(skipped: [Skipped], entries: [Entry]) -> List<Skipped> {
  used = entries.flat_map(it => copy it.dated_changes)
  skipped.filter(it => not used.any(line => line.is_at(it.clause)))
}

fn whole_descriptions(cut: Cut) -> List<Description> {
  cut.split_jobs().map(at => description_of(at, cut.jobs))
}

// How the parts read that a job has only once it's been counted or given dates.
fn new_parts(take all: Arranged, as_read: [Entry]) -> List<Description> {
  found = nesting.places(
    all.entries,
    it => it.part is not none and not as_read.any(one => one.key == it.key),
  )
  for at in found {
    edit entry = all.entries[at]
    entry.fixes = []
    own = entry.part?.as_read else continue
    if edit entry.dates is some(dates) { dates.value = own }
  }

  found.map(at => description_of(at, all))
}

fn descriptions_of(drafts: [Draft], entries: [Entry], nested: Nesting) -> List<Description> {
  List.filled_by(entries.size, at => with_parents(drafts[at].position, at, entries, nested))
}

fn description_of(at: Int, all: Arranged) -> Description {
  with_parents(draft_of(at, all.entries, all.nested).position, at, all.entries, all.nested)
}

fn with_parents(position: Position, at: Int, entries: [Entry], nested: Nesting) -> Description {
  parents = nested.parents_above(at)
  Description {
    position,
    is_leave: entries[at].is_only_a_leave(),
    dates: entries[at].period().map(it => Dates.of(it)),
    parents: parents.sure.map(it => entries[it].job_key()),
    possible_parents: parents.possible.map(it => entries[it].job_key()),
  }
}

// How what was set aside reads once it's counted, before anything else is corrected.
fn as_counted(entries: [Entry], asides: [Aside], this_month: Int) -> List<Description> {
  reasons = entries.map(entry => asides.first_where(it => it.gives(entry))?.reason)
  if reasons.all(it => it is none) { return [] }

  all = parts.cut(Arranged(job_ends.apply(entries)), [], this_month).jobs
  List.filled_by(entries.size, at => at).filter_map(at => {
    reason = try reasons[at]
    Description { ..description_of(at, all), set_aside_as: reason }
  })
}

fn left_out_of(index: Int, whole: Arranged) -> LeftOut {
  claim result.position.is_for(whole.entries[index])

  (entry, position) = (whole.entries[index], description_of(index, whole).position)
  reason: Reason = if entry.is_corrected_in(:leave_out) { :left_out } else { :under_left_out }
  passage = passages.of_position(entry, position.mapping, reason)
  LeftOut { position, text: entry.quoted(), reason, passage }
}

pub fn Conversion.description(self, key: Str) -> read Description? {
  @descriptions.first_where(it => it.position.entry_key == key)
}

pub fn Conversion.description_as_read(self, key: Str) -> read Description? {
  @as_read.first_where(it => it.position.entry_key == key)
}

// The months in which the job at `at` may have ended. A part is counted as lasting until the next
// takes over, and so ends just before that starts. `history` may have had some answers since.
pub fn Conversion.end_of(self, at: Int, history: History) -> Range {
  end = history.jobs[at].end
  next = history.placements[at].first_where(it => @positions[it].job_key == @positions[at].job_key)
    else return end
  start = history.jobs[next].start
  Range(min(end.low, start.low - 1), min(end.high, start.high - 1))
}

// All that was set aside or left out and has dates, in the order of its lines.
pub fn Conversion.passages(self) -> List<Passage> {
  (passages.of(@skipped) + @left_out.filter_map(it => copy it.passage)).sorted_by(it => it.line)
}

// A position keeps the key that it was read with, so that no correction moves an answer.
fn Draft.key_in(self, written: [Draft]) -> Text {
  written.first_where(it => it.sources == @sources)?.position.key else keys.joined(@sources)
}

fn Draft.with_key(self, key: Str) -> Draft {
  Draft { ..self, position: Position { ..@position, key } }
}

// There's one for each entry, and after those come the copies.
fn drafts_of(entries: [Entry], nested: Nesting) -> List<Draft> {
  claim begin_with(result, entries)

  written = List.filled_by(entries.size, index => draft_of(index, entries, nested))
  originals = twins.find(entries, written.map(it => copy it.position), nested.tree)
  var drafts = List.filled_by(entries.size, index => if originals[index] is none {
    copy written[index]
  } else {
    second_title(written[index])
  })

  for index, parents in nested.parents {
    for spell in parents.sure.filter(it => it != parents.sure[0]) {
      if spillover(drafts[index], spell, entries, nested.tree) is some(draft) { drafts.push(draft) }
    }

    if not entries[index].nests_as_a_leave() { continue }

    // A leave under a second title may be from the first one too.
    var jobs = copy parents.possible
    for original in parents.all().filter_map(it => originals[it]) {
      if not parents.sure.has(original) { jobs.push_unique(original) }
    }

    for job in jobs {
      drafts.push(possible_leave(entries[index], job, entries, nested.tree))
    }
  }

  drafts
}

spec fn Conversion.lists(self, line: Size) -> Bool {
  (any it in @positions { it.line == line }) or (any it in @undated { it.position.line == line })
}

spec fn Conversion.has_position(self, source: Text, job: Text) -> Bool {
  (any it in @positions { it.entry_key == source and it.job_key == job })
    or (any it in @undated {
      it.position.entry_key == source and it.position.job_key == job
    })
}

fn assemble(drafts: [Draft], take findings: Findings) -> Conversion {
  // Each position is either counted, beside its own job, or listed as needing dates.
  spec dated = range_list(0, drafts.size).filter(at => drafts[at].job is not none)
  spec others = range_list(0, drafts.size).filter(at => drafts[at].job is none)
  claim result.positions.size == dated.size and result.undated.size == others.size
  claim every index, at in dated {
    drafts[at].job == result.history.jobs[index] and drafts[at].became(result.positions[index])
  }

  claim every index, at in others { drafts[at].became(result.undated[index].position) }

  claim result.positions.size + result.undated.size == drafts.size
  claim every draft in drafts { result.lists(draft.position.line) }
  claim every draft in drafts {
    result.has_position(draft.position.entry_key, draft.position.job_key)
  }

  claim result.entries == old findings.entries

  // Leaving out the undated doesn't part a placement from its agency.
  claim every index, at in dated {
    result.history.tree.follows(
      index,
      if drafts[at].parent is some(agency) { dated.find(agency) } else { none },
    )
  }

  unique = keys.settled(drafts.map(it => copy it.position.key))
  var jobs = List<Job>()
  var positions = List<Position>()
  var undated = List<Undated>()
  var sources = List<Int>()
  for at, draft in drafts {
    invariant sources == range_list(0, at).filter(it => drafts[it].job is not none)
    invariant jobs.size == sources.size and positions.size == sources.size
    invariant every index, source in sources {
      0 <= source < at
        and drafts[source].job == jobs[index]
        and drafts[source].became(positions[index])
        and positions[index].key == unique[source]
    }

    invariant undated.size == range_list(0, at).filter(it => drafts[it].job is none).size
    invariant every index, source in range_list(0, at).filter(it => drafts[it].job is none) {
      drafts[source].became(undated[index].position)
    }

    invariant every later in 0..positions.size {
      every earlier in 0..later { positions[earlier].key != positions[later].key }
    }

    position = Position { ..draft.position, key: unique[at] }
    if draft.job is some(job) {
      jobs.push(job)
      positions.push(position)
      sources.push(at)
    } else {
      undated.push(Undated { position, runs_backward: draft.has_dates })
    }
  }

  agencies = sources.map(at => sources.find(try drafts[at].parent))
  Findings { entries, skipped } = take findings
  Conversion { history: History(jobs, agencies), positions, undated, skipped, entries }
}

spec fn Draft.became(self, position: Position) -> Bool {
  position == Position { ..@position, key: position.key }
}

fn draft_of(index: Int, entries: [Entry], nested: Nesting) -> Draft {
  claim result.position.is_for(entries[index])

  (entry, tree) = (entries[index], nested.tree)
  above = tree.above[index].map(at => copy entries[at])
  whole = parts.of_its_job(index, entries)
  under = whole.flat_map(it => tree.descendants(it)).map(at => copy entries[at])

  // An agency has no sure months if it so much as may have a placement.
  children = whole.flat_map(it => nested.possible_children(it))
  position =
    position_of(entry, kind_of(entry, above, children.map(at => copy entries[at])), above, under)
  dates = parts.counted_period(index, entries) else period_of(entry, above, under)
  job = if dates is some(period) { job_of(period, position) } else { none }

  // Whatever can't be counted doesn't come between it and an agency further up.
  parent = parts.previous(index, entries)
    else tree.above[index].first_where(at => can_be_counted(at, entries, tree))
  Draft { position, job, parent, has_dates: not entry.is_undated(), sources: [entry.key] }
}

fn can_be_counted(index: Int, entries: [Entry], tree: Tree) -> Bool {
  if entries[index].dates is not none { return entries[index].period() is not none }
  above = tree.above[index].map(at => copy entries[at])
  period_of(entries[index], above, tree.descendants(index).map(at => copy entries[at])) is not none
}

fn second_title(draft: Draft) -> Draft {
  whole = draft.job else return draft
  Draft {
    ..draft,
    position: Position { ..draft.position, kind: :second_title },
    job: Job.of(whole.start, whole.end, whole.length, Range(0, whole.load.high), whole.specialties),
  }
}

// A placement that runs into another spell with its agency takes those months from that spell too,
// and doesn't earn them again.
fn spillover(placement: Draft, spell: Int, entries: [Entry], tree: Tree) -> Draft? {
  whole = try placement.job
  Draft {
    position: Position { ..placement.position, kind: :spillover, depth: tree.depth(spell) + 1 },
    job: Job.of(whole.start, whole.end, whole.length, Range.exactly(0), [:not_nursing]),
    parent: spell,
    has_dates: true,
    sources: [entries[spell].key, placement.position.entry_key],
  }
}

fn possible_leave(leave: Entry, from: Int, entries: [Entry], tree: Tree) -> Draft {
  above = entries[from..from + 1]

  // Dates that run backward say no more than none do.
  dated = if leave.period() is none { Entry { ..leave, dates: none } } else { leave }
  whole = period_of(dated, above, []) else panic("a leave is only matched with jobs by their dates")
  position = Position {
    ..position_of(leave, :job, above, []),
    key: "{entries[from].text()}\n{leave.text()}",
    kind: :possible_leave(whole.start.low),
    depth: tree.depth(from) + 1,
    title: "{leave.title()}, from {entries[from].title()}",
    mapping: Mapping { possible: [:not_nursing], named: [], words: [] },
  }

  // If it ends before it begins, the job went on as usual.
  period = Period {
    ..whole,
    end: Range(whole.start.low - 1, whole.end.high),
    length: Range(0, whole.length.high),
  }

  Draft {
    job: job_of(period, position),
    position,
    parent: from,
    has_dates: true,
    sources: [entries[from].key, leave.key],
  }
}

// `above` has all that the entry is under, the nearest first, and `under` has all that's under it.
fn position_of(entry: Entry, kind: Kind, above: [Entry], under: [Entry]) -> Position {
  claim result.is_for(entry)

  versions = entry.as_read_under(above)
  Position {
    key: key_of(entry, above),
    entry_key: entry.key,
    job_key: entry.job_key(),
    kind,
    depth: above.size,
    title: entry.full_title(),
    line: entry.line(),
    date_words: if entry.is_corrected_in(:dates) {
      []
    } else if entry.part is some(part) {
      [entry.dates?.text, part.words].filter_map(it => copy it).filter(it => not it.is_empty())
    } else {
      [entry.dates?.text, entry.length()?.text].filter_map(it => copy it)
    },
    mapping: mapping.either(versions.map(it => if kind == :job {
      mapping.map(it.entry, it.above)
    } else {
      mapping.map_agency(it.entry, it.above, under)
    })),
    weight: weighting.either(versions.map(it => weighting.weigh(it.entry, it.above))),
    has_undated_change: entry.has_undated_change
      or versions.any(it => cues.hints_at_an_undated_change(it.entry.heading, it.entry.notes)),
    fixes: entry.fixes,
  }
}

// With no dates, two placements can be worded alike, and only their agencies tell them apart.
fn key_of(entry: Entry, above: [Entry]) -> Text {
  if entry.part is not none { return keys.name(entry.key) }
  if entry.dates is not none { return entry.text() }
  (above.map(it => it.text()) + [entry.text()]).join("\n")
}

fn kind_of(entry: Entry, above: [Entry], under: [Entry]) -> Kind {
  if under.all(it => it.nests_as_a_leave()) { return :job }
  if entry.dates is none and above.all(it => it.is_undated()) { return :heading }
  if entry.has_agency() or under.any(it => it.has(:placement)) { :agency } else { :job }
}

// A placement with no dates was sometime in its agency's, and a heading spans what's under it.
fn period_of(entry: Entry, above: [Entry], under: [Entry]) -> Period? {
  if entry.dates is not none { return entry.period() }

  if above.first_where(it => not it.is_undated()) is some(agency) {
    months = (try agency.whole_period()).months()
    sometime = Period { shape: :from_to, start: months, end: months }
    return if entry.length() is some(length) { sometime.lasting(length.value) } else { sometime }
  }

  spans = under.filter_map(it => it.period()?.months())
  (start, end) = (try spans.map(it => it.low).min(), try spans.map(it => it.high).max())
  Period { shape: :from_to, start: Range.exactly(start), end: Range.exactly(end) }
}

fn job_of(period: Period, position: Position) -> Job? {
  load = match position.kind {
    :job | :possible_leave(_) => position.weight.load
    :agency | :second_title => Range(0, position.weight.load.high)
    :heading | :spillover => Range.exactly(0)
  }

  Job.of(period.start, period.end, period.length, load, position.mapping.possible)
}
