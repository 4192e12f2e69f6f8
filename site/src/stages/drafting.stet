// Gives each entry the job that the rules will count, and adds the copies that keep a month from
// being earned twice.
import ../rules/job { Job }
import ../rules/range { Range }
import ../rules/tree { Tree }
import ../wording/period { Period }
import ./entry { Entry }
import ./keys
import ./mapping { Mapping }
import ./nesting { Arranged, Nesting }
import ./parts
import ./position { Kind, Position }
import ./twins

// A position as it was read. It has no job if its dates can't be counted, and its key may still be
// another's too. `sources` has its entry's key, and for a copy, that of the entry that it's under.
pub data Draft { position: Position, job: Job?, parent: Int?, has_dates: Bool, sources: List<Text> }

pub spec fn Draft.became(self, position: Position) -> Bool {
  position == Position { ..@position, key: position.key }
}

pub spec fn begin_with(drafts: [Draft], entries: [Entry]) -> Bool {
  drafts.size >= entries.size and every at, entry in entries { drafts[at].position.is_for(entry) }
}

// A position keeps any key that it has in `keys_from`, so that no correction moves an answer.
pub fn of(all: Arranged, keys_from: [Draft]?) -> List<Draft> {
  claim begin_with(result, all.entries)

  named = with_copies(all.entries, all.nested)
  unique = match keys_from {
    some(as_read) => named.map(it => it.key_in(as_read))
    none => keys.of(named.map(it => copy it.position.key))
  }

  List.filled_by(named.size, at => named[at].with_key(unique[at]))
}

fn Draft.key_in(self, as_read: [Draft]) -> Text {
  as_read.first_where(it => it.sources == @sources)?.position.key else keys.joined(@sources)
}

fn Draft.with_key(self, key: Str) -> Draft {
  Draft { ..self, position: Position { ..@position, key } }
}

// There's one for each entry, and after those come the copies.
fn with_copies(entries: [Entry], nested: Nesting) -> List<Draft> {
  claim begin_with(result, entries)

  written = List.filled_by(entries.size, index => draft_of(index, entries, nested))
  originals = twins.find(entries, written.map(it => copy it.position), nested.tree)
  var drafts = List.filled_by(entries.size, index => if originals[index] is none {
    copy written[index]
  } else {
    second_title(written[index])
  })

  for index, parents in nested.parents {
    for spell in parents.sure.filter(it => it != parents.sure[0]) {
      if spillover(drafts[index], spell, entries, nested.tree) is some(draft) { drafts.push(draft) }
    }

    if not entries[index].nests_as_a_leave() { continue }

    // A leave under a second title may be from the first one too.
    var jobs = copy parents.possible
    for original in parents.all().filter_map(it => originals[it]) {
      if not parents.sure.has(original) { jobs.push_unique(original) }
    }

    for job in jobs {
      drafts.push(possible_leave(entries[index], job, entries, nested.tree))
    }
  }

  drafts
}

pub fn draft_of(index: Int, entries: [Entry], nested: Nesting) -> Draft {
  claim result.position.is_for(entries[index])

  (entry, tree) = (entries[index], nested.tree)
  above = tree.above[index].map(at => copy entries[at])
  whole = parts.of_its_job(index, entries)
  under = whole.flat_map(it => tree.descendants(it)).map(at => copy entries[at])

  // An agency has no sure months if it so much as may have a placement.
  children = whole.flat_map(it => nested.possible_children(it))
  position =
    Position.of(entry, Kind.of(entry, above, children.map(at => copy entries[at])), above, under)
  dates = parts.counted_period(index, entries) else period_of(entry, above, under)
  job = if dates is some(period) { job_of(period, position) } else { none }

  // Whatever can't be counted doesn't come between it and an agency further up.
  parent = parts.previous(index, entries)
    else tree.above[index].first_where(at => can_be_counted(at, entries, tree))
  Draft { position, job, parent, has_dates: not entry.is_undated(), sources: [entry.key] }
}

fn can_be_counted(index: Int, entries: [Entry], tree: Tree) -> Bool {
  if entries[index].dates is not none { return entries[index].period() is not none }
  above = tree.above[index].map(at => copy entries[at])
  period_of(entries[index], above, tree.descendants(index).map(at => copy entries[at])) is not none
}

fn second_title(draft: Draft) -> Draft {
  whole = draft.job else return draft
  Draft {
    ..draft,
    position: Position { ..draft.position, kind: :second_title },
    job: Job.of(whole.start, whole.end, whole.length, Range(0, whole.load.high), whole.specialties),
  }
}

// A placement that runs into another spell with its agency takes those months from that spell too,
// and doesn't earn them again.
fn spillover(placement: Draft, spell: Int, entries: [Entry], tree: Tree) -> Draft? {
  whole = try placement.job
  Draft {
    position: Position { ..placement.position, kind: :spillover, depth: tree.depth(spell) + 1 },
    job: Job.of(whole.start, whole.end, whole.length, Range.exactly(0), [:not_nursing]),
    parent: spell,
    has_dates: true,
    sources: [entries[spell].key, placement.position.entry_key],
  }
}

fn possible_leave(leave: Entry, from: Int, entries: [Entry], tree: Tree) -> Draft {
  above = entries[from..from + 1]

  // Dates that run backward say no more than none do.
  dated = if leave.period() is none { Entry { ..leave, dates: none } } else { leave }
  whole = period_of(dated, above, []) else panic("a leave is only matched with jobs by their dates")
  position = Position {
    ..Position.of(leave, :job, above, []),
    key: "{entries[from].text()}\n{leave.text()}",
    kind: :possible_leave(whole.start.low),
    depth: tree.depth(from) + 1,
    title: "{leave.title()}, from {entries[from].title()}",
    mapping: Mapping { possible: [:not_nursing], named: [], words: [] },
  }

  // If it ends before it begins, the job went on as usual.
  period = Period {
    ..whole,
    end: Range(whole.start.low - 1, whole.end.high),
    length: Range(0, whole.length.high),
  }

  Draft {
    job: job_of(period, position),
    position,
    parent: from,
    has_dates: true,
    sources: [entries[from].key, leave.key],
  }
}

// A placement with no dates was sometime in its agency's, and a heading spans what's under it.
fn period_of(entry: Entry, above: [Entry], under: [Entry]) -> Period? {
  if entry.dates is not none { return entry.period() }

  if above.first_where(it => not it.is_undated()) is some(agency) {
    months = (try agency.whole_period()).months()
    sometime = Period { shape: :from_to, start: months, end: months }
    return if entry.length() is some(length) { sometime.lasting(length.value) } else { sometime }
  }

  spans = under.filter_map(it => it.period()?.months())
  (start, end) = (try spans.map(it => it.low).min(), try spans.map(it => it.high).max())
  Period { shape: :from_to, start: Range.exactly(start), end: Range.exactly(end) }
}

fn job_of(period: Period, position: Position) -> Job? {
  load = match position.kind {
    :job | :possible_leave(_) => position.weight.load
    :agency | :second_title => Range(0, position.weight.load.high)
    :heading | :spillover => Range.exactly(0)
  }

  Job.of(period.start, period.end, period.length, load, position.mapping.possible)
}
