// Cuts each job into parts, at the changes that are dated within it. This comes after the nesting,
// so that a change never alters what's under what.
import ../rules/range { Range }
import ../wording/clause { Clause }
import ../wording/period { Period }
import ../wording/transition { Transition }
import ../wording/work { Work, is_a_unit }
import ./corrections { Correction }
import ./course { Over, Phase }
import ./entry { Entry }
import ./keys
import ./nesting { Arranged, Nesting, Parents }
import ./overruling
import ./ranks
import ./segment { Part, Segment, Segmented }

// `jobs` has each job whole, and `parts` has each one's parts in order. A job that isn't split is
// its own one part. `left_out` has the keys of those that the recruiter left out, and of all that
// went with them.
pub data Cut { jobs: Segmented, parts: List<List<Segment>>, left_out: List<Text> = [] }

// Each of the jobs has at least one part, and no part is another's.
pub spec fn Cut.is_of(self, jobs: [Entry]) -> Bool {
  @parts.size == jobs.size
    and @jobs.segments.size == jobs.size
    and every at, job in jobs { @jobs.segments[at].entry == job and are_of(@parts[at], job) }
}

spec fn are_of(parts: [Segment], job: Entry) -> Bool {
  parts.size > 0 and every it in parts { it.entry == job }
}

pub fn cut(jobs: Arranged, made: [Correction], this_month: Int) -> Cut {
  claim result.is_of(jobs.entries)
  claim if made.is_empty() { result.left_out.is_empty() }

  since = ranks.rn_since(jobs)
  segments = List.filled_by(jobs.entries.size, at => Segment {
    entry: jobs.entries[at],
    rn_since: since[at],
  })

  var all = Cut {
    parts: segments.map(it => [copy it].list()),
    jobs: Segmented { segments, nested: jobs.nested },
  }

  // What's under a job takes its work from there, so the jobs are cut from the top down.
  for at in all.order().sorted_by(it => jobs.nested.tree.depth(it)) {
    all.split(at, made, this_month)
    if made.is_empty() { continue }
    gone = all.parts[at].filter(it => all.is_left_out(it, at)).map(it => "{it.key()}")
    all.left_out.extend(gone)
  }

  all
}

// What's under a part that's left out goes with it, unless it reaches another.
fn Cut.is_left_out(self, part: Segment, job: Int) -> Bool {
  if part.part is not none and part.is_corrected_in(:leave_out) { return true }
  if @left_out.is_empty() { return false }
  over = @over(job, part.period())
  not over.is_empty() and over.all(it => @left_out.has(it.key()))
}

fn Cut.order(self) -> List<Int> { List.filled_by(@parts.size, at => at) }

pub fn Cut.split_jobs(self) -> List<Int> { @order().filter(at => @parts[at][0].part is not none) }

// The parts that a job is directly under, at some time in these dates.
fn Cut.over(self, at: Int, dates: Period?) -> List<Segment> {
  spells = @jobs.nested.parents_above(at).sure
  if spells.all(it => @parts[it][0].part is none) {
    return spells.first_items(1).map(it => copy @parts[it][0])
  }

  reached(
    spells.flat_map(it => copy @parts[it]).sorted_by(it => it.period()?.start.low else 0),
    dates,
  )
}

fn Cut.split(edit self, at: Int, made: [Correction], this_month: Int) {
  spec entries = old @jobs.segments.map(it => it.entry)
  claim if (old self).is_of(entries) { @is_of(entries) }
  claim @left_out == old @left_out

  (job, nested) = (@jobs.segments[at], @jobs.nested)
  is_under_a_change = nested.parents[at].sure.any(it => not @jobs.segments[it].versions.is_empty())
  if job.entry.is_only_a_leave() or not (job.entry.has_a_transition() or is_under_a_change) {
    return
  }

  over = @over(at, job.period())
  above = nested.tree.above[at].map(it => copy @jobs.segments[it])
  handed = if above is [parent, ..] { changes_within(job.entry, parent) } else { [] }
  followed = course.of(
    Entry { ..job.entry, possible_notes: job.entry.possible_notes + handed },
    job.rn_since,
    stretches(job, over, above),
  )

  phases = followed.phases()
  whole = Segment {
    ..job,
    versions: phases.flat_map(it => copy it.versions),
    dated_changes: followed.dated_changes,
    has_undated_change: followed.has_undated_change or over.any(it => it.has_undated_change),
  }

  @parts[at] = parts_of(whole, phases, made, this_month)
  @jobs.segments[at] = whole
}

// Of the parts that it's under, only one that makes a difference to it begins another stretch.
fn stretches(job: Segment, over: [Segment], above: [Segment]) -> List<Over> {
  if above.is_empty() { return [Over { aboves: [[]] }] }
  plain = job.plain_version()
  over
    .map(it => Over {
      aboves: it.versions_under(above[1..]).map(one => [copy one.own] + one.above),
      start: it.period()?.start,
      label: it.part?.label else "",
      words: it.part?.words else "",
    })
    .chunks_by(it => it.aboves.map(one => course.outcome(plain, one)))
    .map(alike => copy alike[0])
}

// An agency's placement keeps what it says of itself. But a change that comes in the middle of a
// spell within a job is the spell's too.
fn changes_within(spell: Entry, job: Segment) -> List<Clause> {
  dates = spell.period() else return []
  if job.entry.has_agency() or spell.has_hospital() { return [] }
  job.dated_changes.filter_map(line => {
    change = try line.transition
    months = try change.when.months()
    if months.low <= dates.start.high or months.high > dates.end.low { return none }
    own = Transition {
      ..change,
      before: as_stated(change.before, spell),
      after: as_stated(change.after, spell),
    }

    if own.before.is_empty() and own.after.is_empty() { return none }
    Clause { ..line, terms: [], hours: [], transition: own }
  })
}

// Leaves out whatever the spell takes from its job anyway.
fn as_stated(work: Work, spell: Entry) -> Work {
  Work {
    terms: work.terms.filter(it => if is_a_unit(it) {
      spell.has_unit()
    } else {
      spell.has_title()
    }),
    hours: work.hours.filter(_ => spell.has_hours()),
  }
}

fn parts_of(job: Segment, phases: [Phase], made: [Correction], this_month: Int) -> List<Segment> {
  claim are_of(result, job.entry)

  if phases.size <= 1 { return [job] }
  var parts = phases.map(it => part_of(job.entry, it))
  overruling.apply_to_parts(edit parts, made, this_month)
  List.filled_by(phases.size, at => Segment {
    ..job,
    part: parts[at],
    versions: phases[at].versions,
  })
}

fn part_of(job: Entry, phase: Phase) -> Part {
  (some(whole), some(own)) =
    (job.period(), phase.period) else panic("only a job with dates is split")
  Part {
    key: keys.of_part(job.key, phase.name, phase.is_first),
    label: phase.label,
    words: keys.name(phase.name),
    line: phase.line,
    dates: own,
    dates_as_read: own,
    job_date_words: job.dates?.quote()?.text,
    whole,
  }
}

// The parts that some dates may be in. If they're outside the job, that's the nearest.
fn reached(parts: [Segment], dates: Period?) -> List<Segment> {
  dated = parts.filter(it => it.period() is not none)
  if dated.is_empty() { return parts.first_items(1) }
  months = dates?.months() else return dated
  within = dated.filter(it => it.period()?.months().overlap(months) is not none)
  if not within.is_empty() { return within }
  [dated.last_where(it => it.period() is some(part) and part.start.low <= months.low) else dated[0]]
}

// Puts the parts in one list, with the later parts of any job after all the first ones. What's
// under a job is under the last part that it reaches, and so takes its months from the earlier ones
// too.
pub fn Cut.arranged(self, without: [Text]) -> Segmented {
  // Every part that isn't left out is there.
  claim every parts in @parts {
    every it in parts { without.has(it.key()) or result.segments.has(it) }
  }

  kept = @parts.map(parts => parts.filter(it => not without.has(it.key())))
  placed = firsts_ahead(kept)
  segments = placed.map(it => copy it.1)
  if @split_jobs().is_empty() { return Segmented { segments, nested: @jobs.nested } }

  parents = placed.map(((job, segment)) => {
    (found, dates) = (@jobs.nested.parents_above(job), segment.whole_period())
    Parents {
      ..found,
      sure: last_reached(found.sure, dates, kept, segments),
      possible: last_reached(found.possible, dates, kept, segments),
      named: last_reached(found.named, dates, kept, segments),
    }
  })

  Segmented { segments, nested: Nesting { tree: nesting.tree_of(parents), parents } }
}

// Gives each part with its job's place.
fn firsts_ahead(all: [List<Segment>]) -> List<(Int, Segment)> {
  claim every job, parts in all {
    every it in parts { result.has((job, it)) }
  }

  var firsts = List<(Int, Segment)>(), later = List<(Int, Segment)>()
  for job, parts in all {
    if parts.is_empty() { continue }
    firsts.push((job, parts[0]))
    later.append(parts[1..].map(it => (job, copy it)))
  }

  firsts + later
}

fn last_reached(
  jobs: [Int],
  dates: Period?,
  parts: [List<Segment>],
  segments: [Segment],
) -> List<Int> {
  jobs.filter_map(job => {
    key = try reached(parts[job], dates).last()?.key()
    segments.find_where(it => it.key() == key)
  })
}

// Where all the parts of a segment's job are, in order.
pub fn of_its_job(index: Int, segments: [Segment]) -> List<Int> {
  if segments[index].part is none { return [index] }
  nesting.places(segments, it => it.part is not none and it.entry.key == segments[index].entry.key)
}

// Each part is counted as if it were under the one before, which gives way to it. So no month goes
// to two of them, wherever a vague date puts the change.
pub fn previous(index: Int, segments: [Segment]) -> Int? {
  of_its_job(index, segments).last_where(it => it < index and segments[it].period() is not none)
}

// A part is counted as lasting for as long as it may have, where the next one surely takes over.
// So no month between the two is lost either.
pub fn counted_period(index: Int, segments: [Segment]) -> Period? {
  own = try segments[index].period()
  later = of_its_job(index, segments).first_where(it => it > index) else return own
  next = counted_period(later, segments) else return own
  if next.start.low > own.end.low + 1 or next.start.high > own.end.high + 1 { return own }
  Period { ..own, end: Range(next.end.low.clamp(own.end.low, own.end.high), own.end.high) }
}
