// The rules that must hold, tried with drawn corrections of drawn histories.
import random
import ../report/fixes
import ../report/form
import ../rules/range { Range }
import ../rules/specialty { Specialty }
import ../stages/conversion { Conversion }
import ../stages/corrections { Correction, Dates, Fix, Schedule }
import ../testing/choosing { one_of }
import ../testing/sitting { Sitting }
import ../testing/today { this_month }
import ../wording/lines

const headings: [Str] = [
  "Travel RN, Aya",
  "ICU RN, Aya",
  "AMN, ER RN",
  "Summit Staffing",
  "ICU RN, Lumen",
  "ICU",
  "ICU RN, Mercy Hospital",
  "Mercy Hospital",
  "ER RN, Bay Hospital via Aya",
  "CNA, County Hospital",
  "Staff RN, County Hospital",
  "Maternity leave",
  "ICU RN, on leave",
  "Member, AACN",
  "BSN",
  "Transferred to ICU",
  "Moved to ER",
  "Went per diem",
  "Part-time",
  "On call",
  "ICU nurse at County.",
  "SKILLS",
  "EXPERIENCE",
  "ICU RN, Bay Hospital, Jan 2019 - Dec 2022\n- Moved to ER",
  "ICU RN, AMN, 2019 - 2022\n- Went per diem",
]

const periods: [Str] = [
  "", "", ", 13 weeks", ", 2020", ", 2019 - 2022", ", Jan - Jun 2020", ", Mar 2020 - Mar 2021",
  ", 2021 - present", ", 2019 and 2021", ", 2022 - 2019", ", Jan 20 - Dec 21", ", 2020, 0.5 FTE",
]

const margins: [Str] = ["\n", "\n", "\n", "\n\n", "\n- ", "\n- ", "\n    - ", "; "]

fn history(edit dice: random.Rng) -> Text {
  var text = ""
  for _ in 0..2 + dice.below(7) {
    for choices in [margins, headings, periods] { text.add(one_of(edit dice, choices)) }
  }

  text
}

fn some_dates(edit dice: random.Rng) -> Dates {
  start = 12 * 2019 + dice.below(36)
  end = start + dice.below(24)
  Dates {
    start: one_of(edit dice, [Range.exactly(start), sitting.year(start / 12)]),
    end: one_of(edit dice, [some(Range.exactly(end)), sitting.year(end / 12), none]),
  }
}

// Makes corrections as the page would offer them, and now and then takes one back.
fn drawn(seed: u32) -> Sitting {
  var dice = random.new(seed)
  var it = Sitting(history(edit dice))
  for _ in 0..1 + dice.below(7) {
    found = it.converted()
    asides = found.skipped.filter_map(line => copy line.key)
    if not asides.is_empty() and dice.below(3) == 0 {
      it.made = form.count(one_of(edit dice, asides), found, it.made)
    } else if not it.made.is_empty() and dice.below(8) == 0 {
      _ = it.made.remove(dice.below(it.made.size))
    } else if not found.descriptions.is_empty() {
      description = one_of(edit dice, found.descriptions)
      var position = copy description.position.segment_key
      var offered = [Fix.dates(some_dates(edit dice)), :leave_out].list()
      places = form.places(description.position.job_key, found)
      if not places.is_empty() { offered.grow_by(2, :under(one_of(edit dice, places))) }
      if not description.is_leave {
        units: List<Specialty> = one_of(edit dice, [[Specialty.icu].list(), [:pacu, :not_nursing]])
        schedule = one_of(edit dice, [Schedule.full_time, :per_diem, :weekly(20)])
        offered.extend([:alone, :specialty(units), :hours(schedule)])
      }

      fix = one_of(edit dice, offered)
      if fix.topic() == :place { position = description.position.job_key }
      it.made = corrections.make(it.made, Correction { position, fix })
      expect (it, listed(it).has(Correction { position, fix })) == (it, true)
    }
  }

  it
}

fn listed(it: Sitting) -> List<Correction> {
  fixes.in_use(it.converted()).map(one => copy one.correction)
}

test "the figures follow just the corrections that the summary lists, in any order" (seed: u32) {
  set_time_limit(120s)
  it = drawn(seed)
  var same = Sitting { text: it.text, made: listed(it) }, dice = random.new(seed)
  expect same.made.all(one => it.made.has(one))
  dice.shuffle(edit same.made)
  expect (it, same.converted()) == (it, it.converted())
  expect same.summary() == it.summary()
}

test "each that's listed counts as it says, on its own position" (seed: u32) {
  set_time_limit(120s)
  it = drawn(seed)
  found = it.converted()
  for one in listed(it) { expect (it, one, is_followed(one, found)) == (it, one, true) }
}

// For the whole of a job that's split, that's its first part.
fn job_for(key: Str, found: Conversion) -> Int? {
  found.positions.find_where(
    it => (it.segment_key == key or it.job_key == key)
      and it.kind is not (:spillover | :possible_leave(_))
  )
}

fn is_followed(one: Correction, found: Conversion) -> Bool {
  is_left_out = found.left_out.any(
    it => it.position.segment_key == one.position or it.position.job_key == one.position
  )
  if one.fix is :under(key) and found.description(one.position)?.is_leave == true {
    return is_left_out or is_taken_only_from(key, one.position, found)
  }

  is_listed = found.undated.any(it => it.position.segment_key == one.position)
  at = job_for(one.position, found)
    else return is_left_out or (is_listed and one.fix is not (:dates(_) | :leave_out))

  (job, tree, kind) = (found.history.jobs[at], found.history.tree, found.positions[at].kind)
  position = found.positions[at]
  is_for_all_parts = position.segment_key != one.position
  match one.fix {
    // A part's own correction comes before the whole job's.
    _ if is_for_all_parts and position.fixes.any(it => it.topic() == one.fix.topic()) => true
    :dates(dates) if is_for_all_parts => found.segments.all(it => {
      it.part is none
        or it.entry.key != one.position
        or (it.part?.dates_as_read.months() is some(months)
          and dates.start.low <= months.low
          and months.high <= (dates.end?.high else this_month) + 1)
    })
    // The next part takes over a vague end.
    :dates(dates) if position.segment_key != position.job_key =>
      (job.start.low, job.end.high) == (dates.start.low, dates.end?.high else this_month)
    :dates(dates) => {
      end = dates.end else Range.exactly(this_month)
      (job.start.low, job.end.high) == (dates.start.low, end.high)
        and job.start.high == min(dates.start.high, end.high)
        and job.end.low == max(dates.start.low, end.low)
    }
    :specialty(given) => job.specialties == given
    :hours(given) => match kind {
      :job => job.load == given.load()
      :heading => job.load == Range.exactly(0)
      else => job.load == Range(0, given.load().high)
    }
    :alone => tree.parent(at) is none
    :under(key) => {
      parent =
        job_for(key, found) else return not found.left_out.any(it => it.position.job_key == key)
      tree.parent(at) is some(own)
        and found.positions[own].job_key == found.positions[parent].job_key
        and found.positions[own].kind != :job
    }
    :count => not found.left_out.any(it => it.position.segment_key == one.position)
    :leave_out => false
  }
}

// A leave with no dates is drawn under the job as one that may have been taken. A second title's
// leave may be the first one's too.
fn is_taken_only_from(job: Str, leave: Str, found: Conversion) -> Bool {
  from = job_for(job, found) else return true
  if found.positions.any(it => it.kind == :second_title) { return true }
  tree = found.history.tree
  rows = List
    .filled_by(found.positions.size, at => at)
    .filter(at => found.positions[at].segment_key == leave and tree.parent(at) is not none)
  rows.all(at => tree.is_under(at, from))
    and not (rows.is_empty() and found.description(job)?.dates is not none)
}

test "a position is counted under all that it's shown under, so the two are never added" (
  seed: u32,
) {
  set_time_limit(120s)
  it = drawn(seed)
  found = it.converted()
  for description in found.descriptions {
    key = description.position.segment_key
    if job_for(key, found) is none { continue }

    // It's counted once, and is under its agency's other spells as a spillover.
    for parent in description.parents {
      is_its_own = parent == description.parents[0] and description.position.depth > 0
      agency = (if is_its_own { nearest_counted(parent, found) } else { job_for(parent, found) })
        else continue
      is_under = found.history.tree.descendants(agency)
        .any(at => found.positions[at].job_key == description.position.job_key)
      expect (it, is_under) == (it, true)
    }
  }
}

fn nearest_counted(key: Str, found: Conversion) -> Int? {
  job_for(key, found) else nearest_counted(try found.description(key)?.parents.first(), found)
}

test "a specialty or hours never changes what's under what" (seed: u32) {
  set_time_limit(120s)
  it = drawn(seed)
  rest = Sitting { ..it, made: it.made.filter(one => one.fix is not (:specialty(_) | :hours(_))) }

  // They may change whether a placement is split with its agency, so this goes by whole jobs.
  places = [copy it, rest].map(one => {
    one.converted().descriptions
      .filter(description => description.position.segment_key == description.position.job_key)
      .map(
        description => (
          copy description.position.job_key,
          description.parents + description.possible_parents,
        )
      )
      .sorted()
  })

  expect (it, places[0]) == (it, places[1])
}

test "no dated line is lost, and no answer's key goes to another position" (seed: u32) {
  set_time_limit(120s)
  it = drawn(seed)
  (found, before) = (it.converted(), Sitting(it.text).converted())
  for line in lines.clauses(it.text, this_month).filter(one => one.is_dated()) {
    is_shown = found.segments.any(
      segment => (segment.entry.heading + segment.dated_changes).any(one => one.is_at(line))
    )
      or found.skipped.any(one => one.clause.is_at(line) and one.key is not none)
      or found.left_out.any(one => one.text.contains(line.text))
    expect (it, is_shown) == (it, true)
  }

  for position in found.positions {
    was = before.positions.first_where(one => one.key == position.key) else continue
    expect (it, was.segment_key) == (it, position.segment_key)
  }

  expect Set.of(found.descriptions.map(one => copy one.position.segment_key)).size
    == found.descriptions.size
}
