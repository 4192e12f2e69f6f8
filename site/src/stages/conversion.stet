// All that the stages made of a history, with its positions as the rules count them.
import ../rules/history { History }
import ../rules/job { Job }
import ../rules/range { Range }
import ./describing { Description, LeftOut }
import ./drafting { Draft, begin_with }
import ./finding { Skipped }
import ./keys
import ./passages { Passage }
import ./position { Position, Undated }
import ./segment { Segment }

// `positions` has one item for each of the history's jobs, in the same order. `descriptions` has
// one for each segment, even if it's left out, and one for the whole of each job that's split.
// `as_read` has the same with no corrections.
pub type Conversion {
  pub readonly history: History,
  pub readonly positions: List<Position>,
  pub readonly undated: List<Undated>,
  pub readonly skipped: List<Skipped>,
  pub readonly segments: List<Segment>,
  pub readonly left_out: List<LeftOut>,
  pub readonly descriptions: List<Description>,
  pub readonly as_read: List<Description>,
}
  claim @positions.size == @history.jobs.size
  claim every later in 0..@positions.size {
    every earlier in 0..later { @positions[earlier].key != @positions[later].key }
  }
  // No segment is lost. Each is in the figures, or is listed as needing dates.
  claim each_has_its_own(@segments, @positions, @undated)

spec fn each_has_its_own(segments: [Segment], positions: [Position], undated: [Undated]) -> Bool {
  positions.size + undated.size >= segments.size and every segment in segments {
    (any it in positions { it.is_for(segment) })
      or any it in undated { it.position.is_for(segment) }
  }
}

// What the stages before this one give.
pub data Drafted {
  segments: List<Segment>,
  drafts: List<Draft>,
  skipped: List<Skipped>,
  left_out: List<LeftOut>,
  descriptions: List<Description>,
}

pub fn Conversion.new(take drafted: Drafted, take as_read: List<Description>) -> Conversion {
  proved require begin_with(drafted.drafts, drafted.segments)
  claim result.segments == old drafted.segments and result.left_out == old drafted.left_out

  // Each position is either counted, beside its own job, or listed as needing dates.
  spec all = old drafted.drafts
  spec dated = range_list(0, all.size).filter(at => all[at].job is not none)
  spec others = range_list(0, all.size).filter(at => all[at].job is none)
  claim result.positions.size == dated.size and result.undated.size == others.size
  claim every index, at in dated {
    all[at].job == result.history.jobs[index] and all[at].became(result.positions[index])
  }

  claim every index, at in others { all[at].became(result.undated[index].position) }

  // Leaving out the undated doesn't part a placement from its agency.
  claim every index, at in dated {
    result.history.tree.follows(
      index,
      if all[at].parent is some(agency) { dated.find(agency) } else { none },
    )
  }

  Drafted { segments, drafts, skipped, left_out, descriptions } = take drafted
  unique = keys.settled(drafts.map(it => copy it.position.key))
  var jobs = List<Job>()
  var positions = List<Position>()
  var undated = List<Undated>()
  var sources = List<Int>()
  for at, draft in drafts {
    invariant sources == range_list(0, at).filter(it => drafts[it].job is not none)
    invariant jobs.size == sources.size and positions.size == sources.size
    invariant every index, source in sources {
      0 <= source < at
        and drafts[source].job == jobs[index]
        and drafts[source].became(positions[index])
        and positions[index].key == unique[source]
    }

    invariant undated.size == range_list(0, at).filter(it => drafts[it].job is none).size
    invariant every index, source in range_list(0, at).filter(it => drafts[it].job is none) {
      drafts[source].became(undated[index].position)
    }

    invariant every later in 0..positions.size {
      every earlier in 0..later { positions[earlier].key != positions[later].key }
    }

    position = Position { ..draft.position, key: unique[at] }
    if draft.job is some(job) {
      jobs.push(job)
      positions.push(position)
      sources.push(at)
    } else {
      undated.push(Undated { position, runs_backward: draft.has_dates })
    }
  }

  prove positions.size + undated.size == drafts.size
  prove every draft in drafts {
    (any it in positions { draft.became(it) }) or any it in undated { draft.became(it.position) }
  }

  agencies = sources.map(at => sources.find(try drafts[at].parent))
  history = History(jobs, agencies)
  Conversion { history, positions, undated, skipped, segments, left_out, descriptions, as_read }
}

pub fn Conversion.description(self, key: Str) -> read Description? {
  @descriptions.first_where(it => it.position.segment_key == key)
}

pub fn Conversion.description_as_read(self, key: Str) -> read Description? {
  @as_read.first_where(it => it.position.segment_key == key)
}

// The months in which the job at `at` may have ended. A part is counted as lasting until the next
// takes over, and so ends just before that starts. `history` may have had some answers since.
pub fn Conversion.end_of(self, at: Int, history: History) -> Range {
  end = history.jobs[at].end
  next = history.placements[at].first_where(it => @positions[it].job_key == @positions[at].job_key)
    else return end
  start = history.jobs[next].start
  Range(min(end.low, start.low - 1), min(end.high, start.high - 1))
}

// All that was set aside or left out and has dates, in the order of its lines.
pub fn Conversion.passages(self) -> List<Passage> {
  (passages.of(@skipped) + @left_out.filter_map(it => copy it.passage)).sorted_by(it => it.line)
}
