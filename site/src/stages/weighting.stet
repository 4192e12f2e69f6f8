// Weights a position by its share of full time.
import ../rules/range { Range }
import ../wording/clause { Clause }
import ../wording/cues
import ../wording/hours { Hours }
import ./extras
import ./given { Given, Givens }
import ./version { Version }

// With no `words`, the hours weren't stated and full time is assumed. `base_load` is the load
// before any remark or doubt has widened it. One that `is_corrected` comes from a correction, its
// own or its agency's, and needs no words.
pub data Weight { load: Range, base_load: Range, words: List<Text>, is_corrected: Bool = false }

pub fn Weight.is_assumed(self) -> Bool { @words.is_empty() and not @is_corrected }

// With no hours of its own, an job has those of what it's under. `above` has the nearest first.
pub fn weigh(job: Version, above: [Version]) -> Weight {
  // Corrected hours overrule the heading, the notes and the agency.
  claim if job.corrected_load() is some(load) { result.load == load }

  if job.corrected_load() is some(load) {
    return Weight { load, base_load: load, words: [], is_corrected: true }
  }

  if job.is_only_a_leave() { return assumed() }

  employers = inherited(job, above)
  if not extras.are_in(job) { return as_written(job, employers) }

  // Call and weekends may lower the least, and have no say in the most.
  var weight = as_written(extras.without(job), employers)
  doubted = as_written(extras.in_doubt(job, above), employers)
  weight.load = Range(min(weight.load.low, doubted.load.low), weight.load.high)
  for word in doubted.words { weight.words.push_unique(word) }
  weight
}

// What it is if it may be any of these.
pub fn either(all: [Weight]) -> Weight {
  var weight = Weight { ..all[0], words: [], is_corrected: all.any(it => it.is_corrected) }
  for it in all {
    weight.load = weight.load.hull(it.load)
    for word in it.words { weight.words.push_unique(word) }
  }

  weight
}

// The job with these hours in place of any that it gives for the whole job.
pub fn with_hours(job: Version, others: [Given<Hours>]) -> Version {
  labels = sort_notes(job.notes).0.filter(is_label)
  Version {
    ..job,
    heading: job.heading.map(extras.only),
    notes: job.notes.map(it => if labels.any(one => one.is_at(it)) {
      extras.only(it)
    } else {
      copy it
    }),
    given: Givens { ..job.given, hours: others },
  }
}

fn as_written(job: Version, employers: Weight) -> Weight {
  (schedule, duties) = sort_notes(job.notes)
  own = job.heading + schedule.filter(is_label)
  var weight = stated(own, job.given.hours) else employers
  weight.doubt(own, job.given.hours)

  // A remark such as "went part-time in 2019" may be about only some of the job. The hours of a
  // duty, as in "relief charge PRN", may not be the job's at all.
  weight.allow(schedule.filter(note => not is_label(note)))
  for duty in duties { weight.allow([duty]) }

  (possible_schedule, possible_duties) = sort_notes(job.possible_notes)
  for note in possible_schedule + possible_duties { weight.doubt([note.doubted()]) }
  weight
}

// Widens it to take in any hours that the notes give.
fn Weight.allow(edit self, notes: [Clause]) {
  @doubt(notes)
  other = stated(notes) else return
  @load = @load.hull(other.load)
  @words.extend(other.words)
}

// Lowers the least to what it would be if the clauses' possible hours were hours.
fn Weight.doubt(edit self, clauses: [Clause], others: [Given<Hours>] = []) {
  possible = clauses.flat_map(it => given.as_written(it.possible_hours))
  if possible.is_empty() { return }
  lowest = hours.combine((mentions_in(clauses, others) + possible).map(it => it.value)) else return
  @load = Range(min(@load.low, lowest.low), @load.high)
  @words.extend(possible.filter_map(it => it.words()))
}

fn mentions_in(clauses: [Clause], others: [Given<Hours>]) -> List<Given<Hours>> {
  others + clauses.flat_map(it => given.as_written(it.hours))
}

// Gives the notes that are only about hours, and the others without their doubtful words for hours.
// Neither keeps a word that gives hours only in a heading.
pub fn sort_notes(notes: [Clause]) -> (List<Clause>, List<Clause>) {
  var schedule = List<Clause>(), duties = List<Clause>()
  for written in notes {
    note = Clause { ..written, hours: written.hours.filter(it => it.value.topic != :status) }
    is_wrapped = duties.last() is some(duty) and note.continues(duty)
    if note.is_only_about_hours() and not is_wrapped {
      schedule.push(note)
    } else {
      duties.push(Clause { ..note, hours: note.hours.filter(it => not it.value.is_doubtful) })
    }
  }

  (schedule, duties)
}

fn assumed() -> Weight {
  Weight { load: hours.full_time, base_load: hours.full_time, words: [] }
}

fn inherited(job: Version, above: [Version]) -> Weight {
  if above.is_empty() { return assumed() }

  // An agency's work may be on and off while each of its placements is steady.
  is_placement = above[0].has_agency or job.has_hospital() or job.has(:placement)
  employers = if is_placement { above.map(steady) } else { above.list() }
  var weight = weigh(employers[0], employers[1..])

  // It may be a job of its own, with the agency on the side.
  if job.is_placed_by_dates { weight.load = weight.load.hull(hours.full_time) }
  weight
}

fn steady(job: Version) -> Version {
  var trimmed = copy job
  for edit line in trimmed.heading { line.hours.retain(it => is_steady(it.value)) }
  for edit line in trimmed.notes { line.hours.retain(it => is_steady(it.value)) }
  trimmed.given.hours.retain(it => is_steady(it.value))
  trimmed
}

fn is_steady(mention: Hours) -> Bool { mention.load.low > 0 }

// Whether a note is about the whole job, as "Part-time, nights" is.
fn is_label(note: Clause) -> Bool {
  note.words.size <= 6
    and not (note.is_dated() or note.is_prose() or cues.hints_at_other_hours(note))
}

// Any `others` count as if the first of the clauses gave them.
fn stated(clauses: [Clause], others: [Given<Hours>] = []) -> Weight? {
  mentions = mentions_in(clauses, others)

  // In "0.8 FTE, then per diem", the figure doesn't say what per diem came to.
  has_changed = clauses.any(it => not it.hours.is_empty() and cues.hints_at_other_hours(it))
    or (not others.is_empty() and cues.hints_at_other_hours(clauses[0]))
  load = try hours.combine(mentions.map(it => Hours {
    ..it.value,
    is_vague: it.value.is_vague and not has_changed,
  }))

  Weight { load, base_load: load, words: mentions.filter_map(it => it.words()) }
}
