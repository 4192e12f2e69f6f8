// Gives each segment the job that the rules will count, and adds the copies that keep a month from
// being earned twice.
import ../rules/job { Job }
import ../rules/range { Range }
import ../rules/tree { Tree }
import ../wording/period { Period }
import ./keys
import ./mapping { Mapping }
import ./nesting { Nesting }
import ./parts
import ./position { Kind, Position }
import ./segment { Segment, Segmented }
import ./twins

// A position as it was read. It has no job if its dates can't be counted, and its key may still be
// another's too. `sources` has its segment's key, and for a copy, that of the segment that it's
// under.
pub data Draft { position: Position, job: Job?, parent: Int?, has_dates: Bool, sources: List<Text> }

pub spec fn Draft.became(self, position: Position) -> Bool {
  position == Position { ..@position, key: position.key }
}

pub spec fn begin_with(drafts: [Draft], segments: [Segment]) -> Bool {
  drafts.size >= segments.size
    and every at, segment in segments { drafts[at].position.is_for(segment) }
}

// A position keeps any key that it has in `keys_from`, so that no correction moves an answer.
pub fn of(all: Segmented, keys_from: [Draft]?) -> List<Draft> {
  claim begin_with(result, all.segments)

  named = with_copies(all.segments, all.nested)
  unique = match keys_from {
    some(as_read) => named.map(it => it.key_in(as_read))
    none => keys.of(named.map(it => copy it.position.key))
  }

  List.filled_by(named.size, at => named[at].with_key(unique[at]))
}

fn Draft.key_in(self, as_read: [Draft]) -> Text {
  as_read.first_where(it => it.sources == @sources)?.position.key else keys.joined(@sources)
}

fn Draft.with_key(self, key: Str) -> Draft {
  Draft { ..self, position: Position { ..@position, key } }
}

// There's one for each segment, and after those come the copies.
fn with_copies(segments: [Segment], nested: Nesting) -> List<Draft> {
  claim begin_with(result, segments)

  written = List.filled_by(segments.size, index => draft_of(index, segments, nested))
  originals = twins.find(segments, written.map(it => copy it.position), nested.tree)
  var drafts = List.filled_by(segments.size, index => if originals[index] is none {
    copy written[index]
  } else {
    second_title(written[index])
  })

  for index, parents in nested.parents {
    for spell in parents.sure.filter(it => it != parents.sure[0]) {
      if spillover(drafts[index], spell, segments, nested.tree) is some(draft) {
        drafts.push(draft)
      }
    }

    if not segments[index].entry.nests_as_a_leave() { continue }

    // A leave under a second title may be from the first one too.
    var jobs = copy parents.possible
    for original in parents.all().filter_map(it => originals[it]) {
      if not parents.sure.has(original) { jobs.push_unique(original) }
    }

    for job in jobs {
      drafts.push(possible_leave(segments[index], job, segments, nested.tree))
    }
  }

  drafts
}

pub fn draft_of(index: Int, segments: [Segment], nested: Nesting) -> Draft {
  claim result.position.is_for(segments[index])

  (segment, tree) = (segments[index], nested.tree)
  above = tree.above[index].map(at => copy segments[at])
  whole = parts.of_its_job(index, segments)
  under = whole.flat_map(it => tree.descendants(it)).map(at => copy segments[at])

  // An agency has no sure months if it so much as may have a placement.
  children = whole.flat_map(it => nested.possible_children(it))
  position = Position.of(
    segment,
    Kind.of(segment, above, children.map(at => copy segments[at])),
    above,
    under,
  )
  dates = parts.counted_period(index, segments) else period_of(segment, above, under)
  job = if dates is some(period) { job_of(period, position) } else { none }

  // Whatever can't be counted doesn't come between it and an agency further up.
  parent = parts.previous(index, segments)
    else tree.above[index].first_where(at => can_be_counted(at, segments, tree))
  Draft {
    position,
    job,
    parent,
    has_dates: not segment.entry.is_undated(),
    sources: [segment.key()],
  }
}

fn can_be_counted(index: Int, segments: [Segment], tree: Tree) -> Bool {
  if segments[index].entry.dates is not none { return segments[index].period() is not none }
  above = tree.above[index].map(at => copy segments[at])
  period_of(segments[index], above, tree.descendants(index).map(at => copy segments[at]))
    is not none
}

fn second_title(draft: Draft) -> Draft {
  whole = draft.job else return draft
  Draft {
    ..draft,
    position: Position { ..draft.position, kind: :second_title },
    job: Job.of(whole.start, whole.end, whole.length, Range(0, whole.load.high), whole.specialties),
  }
}

// A placement that runs into another spell with its agency takes those months from that spell too,
// and doesn't earn them again.
fn spillover(placement: Draft, spell: Int, segments: [Segment], tree: Tree) -> Draft? {
  whole = try placement.job
  Draft {
    position: Position { ..placement.position, kind: :spillover, depth: tree.depth(spell) + 1 },
    job: Job.of(whole.start, whole.end, whole.length, Range.exactly(0), [:not_nursing]),
    parent: spell,
    has_dates: true,
    sources: [segments[spell].key(), placement.position.segment_key],
  }
}

fn possible_leave(leave: Segment, from: Int, segments: [Segment], tree: Tree) -> Draft {
  above = segments[from..from + 1]

  // Dates that run backward say no more than none do.
  whole = leave.period()
    else sometime_in(segments[from], leave.entry.length()?.value)
    else panic("a leave is only matched with jobs by their dates")
  position = Position {
    ..Position.of(leave, :job, above, []),
    key: "{segments[from].entry.text()}\n{leave.entry.text()}",
    kind: :possible_leave(whole.start.low),
    depth: tree.depth(from) + 1,
    title: "{leave.entry.title()}, from {segments[from].entry.title()}",
    mapping: Mapping { possible: [:not_nursing], named: [], words: [] },
  }

  // If it ends before it begins, the job went on as usual.
  period = Period {
    ..whole,
    end: Range(whole.start.low - 1, whole.end.high),
    length: Range(0, whole.length.high),
  }

  Draft {
    job: job_of(period, position),
    position,
    parent: from,
    has_dates: true,
    sources: [segments[from].key(), leave.key()],
  }
}

// A placement with no dates was sometime in its agency's, and a heading spans what's under it.
fn period_of(segment: Segment, above: [Segment], under: [Segment]) -> Period? {
  if segment.entry.dates is not none { return segment.period() }
  if above.first_where(it => not it.entry.is_undated()) is some(agency) {
    return sometime_in(agency, segment.entry.length()?.value)
  }

  spans = under.filter_map(it => it.period()?.months())
  (start, end) = (try spans.map(it => it.low).min(), try spans.map(it => it.high).max())
  Period { shape: :from_to, start: Range.exactly(start), end: Range.exactly(end) }
}

fn sometime_in(job: Segment, length: Range?) -> Period? {
  months = (try job.whole_period()).months()
  sometime = Period { shape: :from_to, start: months, end: months }
  if length is some(it) { sometime.lasting(it) } else { sometime }
}

fn job_of(period: Period, position: Position) -> Job? {
  load = match position.kind {
    :job | :possible_leave(_) => position.weight.load
    :agency | :second_title => Range(0, position.weight.load.high)
    :heading | :spillover => Range.exactly(0)
  }

  Job.of(period.start, period.end, period.length, load, position.mapping.possible)
}
