// Lays the recruiter's corrections over the entries, so that the later stages read them as if the
// history had plainly said so.
import ../rules/range { Range }
import ../rules/tree { Tree }
import ../wording/clause { Clause }
import ../wording/period { Period }
import ./corrections { Correction, Fix, Topic }
import ./describing { Selection }
import ./entry { Entry }
import ./finding
import ./job_ends
import ./leaving_out
import ./nesting { Arranged }
import ./placing
import ./segment { Part, Segmented }

// Each entry has the corrections that were used on it. Those that are `left_out` are among the
// others as they stood before that.
pub data Corrected { kept: Arranged, left_out: Selection? = none }

// `entries` has those that were read, and any that have been counted since.
pub fn apply(
  take entries: List<Entry>,
  as_read: [Entry],
  all: [Correction],
  this_month: Int,
) -> Corrected {
  for edit entry in entries {
    redate(edit entry, all, this_month)
    correct(edit entry, :leave_out, all)
  }

  entries = job_ends.apply(entries)
  move(edit entries, all)
  whole = arrange(entries, as_read, all)
  places = leaving_out.find(whole.entries, whole.nested)
  if places.is_empty() { return Corrected { kept: whole } }
  Corrected {
    kept: arrange(leaving_out.without(entries, places), as_read, all),
    left_out: Selection { among: Segmented.unsplit(whole), places },
  }
}

fn arrange(take entries: List<Entry>, as_read: [Entry], all: [Correction]) -> Arranged {
  find_agencies(edit entries, as_read)
  var arranged = Arranged(entries)
  for at in placing.picked_agencies(arranged.nested.parents, arranged.entries) {
    arranged.entries[at].lists_hospitals = true
  }

  // These come after the nesting, so that they never change what's under what.
  for edit entry in arranged.entries {
    if entry.is_only_a_leave() { continue }
    correct(edit entry, :specialty, all)
    correct(edit entry, :hours, all)
  }

  arranged
}

// Each part of a job is corrected by itself. Its start is the date of a change, so the part before
// it ends there too, and one that's made to last longer puts off the next.
pub fn apply_to_parts(edit parts: List<Part>, all: [Correction], this_month: Int) {
  claim parts.size == old parts.size

  for edit part in parts {
    part.fixes = [Topic.dates, :leave_out, :specialty, :hours].filter_map(
      topic => corrections.find(all, part.key, topic)
    )
    if part.fixes.first() is some(:dates(dates)) {
      part.dates = dates.period(this_month)
      part.job_date_words = none
    }
  }

  is_redated = parts.map(it => corrections.has(it.fixes, :dates))
  if not is_redated.has(true) { return }

  for at in 1..parts.size {
    (earlier, later) = (parts[at - 1].dates, parts[at].dates)
    match (is_redated[at - 1], is_redated[at]) {
      (false, true) => parts[at - 1].dates.end = later.start.plus(Range.exactly(-1))
      (true, false) if earlier.end.high + 1 >= later.start.low =>
        parts[at].dates.start = earlier.end.plus(Range.exactly(1))
      else => {}
    }
  }

  dated = parts.filter_map(it => it.period())
  (some(first), some(last)) =
    (dated.min_by(it => it.start.low), dated.max_by(it => it.end.high)) else return
  for edit part in parts {
    part.whole = Period { shape: :from_to, start: first.start, end: last.end }
  }
}

fn correct(edit entry: Entry, topic: Topic, all: [Correction]) {
  if corrections.find(all, entry.key, topic) is some(fix) { entry.fixes.push(fix) }
}

// The heading stays as it is, since that's how the spells of one job know each other.
fn redate(edit entry: Entry, all: [Correction], this_month: Int) {
  some(:dates(dates)) = corrections.find(all, entry.key, :dates) else return
  entry.dates = :corrected(dates.period(this_month))
  entry.fixes.push(:dates(dates))
}

// Edits to the text can bring back a correction that closes a circle. The last one in the text then
// isn't used.
fn move(edit entries: List<Entry>, all: [Correction]) {
  picked = entries.map(entry => {
    some(:under(key)) = corrections.find(all, entry.key, :place) else return none
    entries.find_where(it => it.key == key and not it.is_only_a_leave())
  })

  tree = Tree(picked)
  for at in 0..entries.size {
    is_alone = corrections.find(all, entries[at].key, :place) == some(Fix.alone)
    if tree.parent(at) is not none or (is_alone and not entries[at].is_only_a_leave()) {
      correct(edit entries[at], :place, all)
    }
  }
}

// A name that the page doesn't know is an agency's only by the hospitals under it, and a correction
// can change those. The first reading went by the notes too, so it stands where none has.
fn find_agencies(edit entries: List<Entry>, as_read: [Entry]) {
  for at in 0..entries.size {
    before = as_read.find_where(it => it.key == entries[at].key)
    is_one = lists_hospitals(at, entries)
    if before is some(read) and lists_hospitals(read, as_read) == is_one { continue }
    entries[at].lists_hospitals = is_one
  }
}

fn lists_hospitals(at: Int, entries: [Entry]) -> Bool {
  entry = entries[at]
  rest = entries[at..]
  end = rest.find_where(it => it.depth() <= entry.depth() and it.heading != entry.heading)
  below = rest[..end else rest.size].filter(it => {
    it.heading != entry.heading
      and (not it.is_corrected_in(:place) or it.picked_parent() == entry.key)
  })

  spells = entries.filter(it => it.heading == entry.heading)
  finding.lists_hospitals_in(
    entry,
    spells.filter_map(it => it.dates?.period()),
    below,
    as_one_spell,
  )
}

// The entry as if it were a job by itself, with no written dates but its own, on its first line.
fn as_one_spell(entry: Entry) -> Entry {
  var heading = entry.heading.map(it => Clause { ..it, periods: [] })
  if entry.dates?.quote() is some(quote) { heading[0].periods.push(quote) }
  Entry { heading, dates: entry.dates }
}
