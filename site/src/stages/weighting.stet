// Weights a position by its share of full time.
import ../rules/range { Range }
import ../wording/clause { Clause, Quote }
import ../wording/cues
import ../wording/hours { Hours }
import ./entry { Entry }
import ./extras

// With no `words`, the hours weren't stated and full time is assumed. `given` is the load
// before any remark or doubt has widened it. One that `is_corrected` comes from a correction, its
// own or its agency's, and needs no words.
pub data Weight { load: Range, given: Range, words: List<Text>, is_corrected: Bool = false }

pub fn Weight.is_assumed(self) -> Bool { @words.is_empty() and not @is_corrected }

// With no hours of its own, an entry has those of what it's under. `above` has the nearest first.
pub fn weigh(entry: Entry, above: [Entry]) -> Weight {
  // Corrected hours overrule the heading, the notes and the agency.
  claim if entry.corrected_load() is some(load) { result.load == load }

  if entry.corrected_load() is some(load) {
    return Weight { load, given: load, words: [], is_corrected: true }
  }

  if entry.is_only_a_leave() { return assumed() }

  employers = inherited(entry, above)
  if not extras.are_in(entry) { return as_written(entry, employers) }

  // Call and weekends may lower the least, and have no say in the most.
  var weight = as_written(extras.without(entry), employers)
  doubted = as_written(extras.in_doubt(entry, above), employers)
  weight.load = Range(min(weight.load.low, doubted.load.low), weight.load.high)
  for word in doubted.words { weight.words.push_unique(word) }
  weight
}

// What it is if it may be any of these.
pub fn either(all: [Weight]) -> Weight {
  var weight = Weight { ..all[0], words: [], is_corrected: all.any(it => it.is_corrected) }
  for it in all {
    weight.load = weight.load.hull(it.load)
    for word in it.words { weight.words.push_unique(word) }
  }

  weight
}

// The entry with these hours in place of any that it gives for the whole job.
pub fn with_hours(entry: Entry, given: [Quote<Hours>]) -> Entry {
  labels = sort_notes(entry.notes).0.filter(is_label)
  var heading = entry.heading.map(extras.only)
  heading[0].hours.extend(given)
  notes =
    entry.notes.map(it => if labels.any(one => one.is_at(it)) { extras.only(it) } else { copy it })
  Entry { ..entry, heading, notes }
}

fn as_written(entry: Entry, employers: Weight) -> Weight {
  (schedule, duties) = sort_notes(entry.notes)
  own = entry.heading + schedule.filter(is_label)
  var weight = stated(own) else employers
  weight.doubt(own)

  // A remark such as "went part-time in 2019" may be about only some of the job. The hours of a
  // duty, as in "relief charge PRN", may not be the job's at all.
  weight.allow(schedule.filter(note => not is_label(note)))
  for duty in duties { weight.allow([duty]) }

  (possible_schedule, possible_duties) = sort_notes(entry.possible_notes)
  for note in possible_schedule + possible_duties { weight.doubt([note.doubted()]) }
  weight
}

// Widens it to take in any hours that the notes give.
fn Weight.allow(edit self, notes: [Clause]) {
  @doubt(notes)
  other = stated(notes) else return
  @load = @load.hull(other.load)
  @words.extend(other.words)
}

// Lowers the least to what it would be if the clauses' possible hours were hours.
fn Weight.doubt(edit self, clauses: [Clause]) {
  possible = clauses.flat_map(it => copy it.possible_hours)
  if possible.is_empty() { return }
  other = hours.combine((clauses.flat_map(it => copy it.hours) + possible).map(it => it.value))
    else return
  @load = Range(min(@load.low, other.low), @load.high)
  @words.extend(possible.map(it => copy it.text))
}

// Gives the notes that are only about hours, and the others without their doubtful words for hours.
// Neither keeps a word that gives hours only in a heading.
pub fn sort_notes(notes: [Clause]) -> (List<Clause>, List<Clause>) {
  var schedule = List<Clause>(), duties = List<Clause>()
  for written in notes {
    note = Clause { ..written, hours: written.hours.filter(it => it.value.topic != :status) }
    is_wrapped = duties.last() is some(duty) and note.continues(duty)
    if note.is_only_about_hours() and not is_wrapped {
      schedule.push(note)
    } else {
      duties.push(Clause { ..note, hours: note.hours.filter(it => not it.value.is_doubtful) })
    }
  }

  (schedule, duties)
}

fn assumed() -> Weight {
  Weight { load: hours.full_time, given: hours.full_time, words: [] }
}

fn inherited(entry: Entry, above: [Entry]) -> Weight {
  if above.is_empty() { return assumed() }

  // An agency's work may be on and off while each of its placements is steady.
  is_placement = above[0].has_agency() or entry.has_hospital() or entry.has(:placement)
  employers = if is_placement { above.map(steady) } else { above.list() }
  var weight = weigh(employers[0], employers[1..])

  // It may be a job of its own, with the agency on the side.
  if entry.is_placed_by_dates { weight.load = weight.load.hull(hours.full_time) }
  weight
}

fn steady(entry: Entry) -> Entry {
  Entry { ..entry, heading: entry.heading.map(without_gaps), notes: entry.notes.map(without_gaps) }
}

fn without_gaps(clause: Clause) -> Clause {
  Clause { ..clause, hours: clause.hours.filter(it => it.value.load.low > 0) }
}

// Whether a note is about the whole job, as "Part-time, nights" is.
fn is_label(note: Clause) -> Bool {
  note.words.size <= 6
    and not (note.is_dated() or note.is_prose() or cues.hints_at_other_hours(note))
}

fn stated(clauses: [Clause]) -> Weight? {
  mentions = clauses.flat_map(it => copy it.hours)

  // In "0.8 FTE, then per diem", the figure doesn't say what per diem came to.
  has_changed = clauses.any(it => not it.hours.is_empty() and cues.hints_at_other_hours(it))
  load = try hours.combine(mentions.map(it => Hours {
    ..it.value,
    is_vague: it.value.is_vague and not has_changed,
  }))

  Weight { load, given: load, words: mentions.map(it => copy it.text) }
}
