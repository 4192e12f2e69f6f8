// Draws a whole career whose dates, hours and units are known, and writes it as a résumé. What it
// truly earns is worked out here from README.md, with none of the page's code.
import random
import ../rules/specialty { Specialty }
import ../testing/today { this_month }

// `share` is in thousandths of full time. `under` has an agency's placements, or a job's leave.
pub data Spell {
  first: Int,
  last: Int,
  share: Int,
  unit: Specialty,
  line: Text,
  under: List<Spell> = [],
}

// The leave has a line of its own, and was taken from the jobs at `left`.
pub data Career { jobs: List<Spell>, leave: Spell?, left: List<Int> }

// A plain career is written with nothing vague, and has no agency or leave of its own line.
type Writer { dice: random.Rng, is_plain: Bool, used: Int = 0 }

pub fn career(seed: u32, is_plain: Bool = false) -> Career {
  var writer = Writer { dice: random.new(seed), is_plain }
  var drawn = Career { jobs: [], leave: none, left: [] }
  for at in 0..writer.between(1, 4) {
    first = writer.between(this_month - 72, this_month - 2)
    last = min(this_month, first + writer.between(0, 40))
    is_agency = not is_plain and writer.one_in(3)
    drawn.jobs.push(
      if is_agency {
        writer.agency(first, last, at, true)
      } else {
        writer.job(first, last, "Staff RN")
      }
    )
    if writer.one_in(2) { drawn.left.push(at) }
  }

  // The leave is surely from the job that it's drawn in, and maybe from the others around it.
  from = writer.between(0, drawn.jobs.size - 1)
  job = copy drawn.jobs[from]
  if not is_plain
      and writer.leave_in(job.first, job.last) is some(leave)
      and is_clear_of_edges(job, leave) {
    drawn.left.push(from)
    drawn.left.retain(at => is_clear_of_edges(drawn.jobs[at], leave))
    drawn.leave = Spell { ..leave, line: writer.loosely(leave) }
  }

  drawn
}

// Nobody lists a job as beginning or ending in a month that she was on leave from it.
fn is_clear_of_edges(job: Spell, leave: Spell) -> Bool {
  not leave.has(job.first)
    and not leave.has(job.last)
    and job.under.all(it => is_clear_of_edges(it, leave))
}

fn Writer.between(edit self, low: Int, high: Int) -> Int { low + @dice.below(high - low + 1) }

fn Writer.one_in(edit self, count: Int) -> Bool { @dice.below(count) == 0 }

const agencies: [Str] = ["Aya Healthcare", "AMN", "Trustaff", "Fastaff"]
const inner_agencies: [Str] = ["Cross Country", "Summit Staffing", "Flexcare", "Lumen"]
const towns: [Str] = ["Mercy", "County", "Alder", "Harbor", "Lakeview", "Cascade", "Bay", "Sutter"]
const sites: [Str] = ["Hospital", "Medical Center", "Regional", "Memorial", "Infirmary"]

const units: [(Specialty, Str)] = [
  (:icu, "ICU"), (:icu, "CVICU"), (:emergency, "ER"), (:telemetry, "Tele"),
]

// Each wording, with the least and the most of full time that it can mean. The first five are
// exact.
const schedules: [(Str, Int, Int)] = [
  ("full time", 1000, 1000), ("36 hrs/wk", 1000, 1000), ("0.5 FTE", 500, 500),
  ("0.3 FTE", 300, 300), ("24 hours a week", 600, 600), ("part-time", 300, 800),
  ("per diem", 50, 600), ("16-24 hrs/wk", 400, 600),
]

fn Writer.job(edit self, first: Int, last: Int, title: Str) -> Spell {
  hospital = "{towns[@used % towns.size]} {sites[@used / towns.size]}"
  @used += 1
  var job = @spell(first, last, "{title}, {hospital}")
  if @one_in(10) {
    return Spell { ..job, unit: :not_nursing, line: job.line.replace("RN", "Tech") }
  }

  if @one_in(5) and @leave_in(first, last) is some(leave) { job.under.push(leave) }
  job
}

fn Writer.agency(edit self, first: Int, last: Int, number: Int, is_outer: Bool) -> Spell {
  name = (if is_outer { agencies } else { inner_agencies })[number]
  var agency = @spell(first, last, "Travel RN, {name}")
  for at in 0..@between(1, 2) {
    start = @between(first, min(last, this_month - 1))
    end = @between(start, last)
    is_agency = is_outer and at == 0 and @one_in(2)
    agency.under.push(
      if is_agency { @agency(start, end, number, false) } else { @job(start, end, "RN") }
    )
  }

  if @one_in(2) { agency.share = 0 }  // There was no work between the placements.
  agency
}

fn Writer.spell(edit self, first: Int, last: Int, heading: Str) -> Spell {
  (unit, name) = units[@dice.below(units.size)]
  (hours, least, most) = schedules[@dice.below(if @is_plain { 5 } else { schedules.size })]
  ward = if not @is_plain and @one_in(5) { "{name}/PACU" } else { "{name}" }
  dates = @dates(first, last)
  line = match @dice.below(3) {
    0 => "{heading}, {ward}, {hours}, {dates}"
    1 => "{dates}: {ward} {heading} ({hours})"
    else => "{ward} {heading} | {dates} | {hours}"
  }

  Spell { first, last, share: 25 * @between(least / 25, most / 25), unit, line }
}

const leave_names: [Str] = ["Maternity leave", "Sabbatical", "FMLA", "Medical LOA", "Furlough"]

fn Writer.leave_in(edit self, start: Int, end: Int) -> Spell? {
  if end - start < 2 { return none }
  first = @between(start + 1, end - 1)
  last = @between(first, min(first + 5, end - 1))
  line = "{leave_names[@dice.below(leave_names.size)]}, {month_name(first)} - {month_name(last)}"
  Spell { first, last, share: 0, unit: :not_nursing, line }
}

// With no dates that fit, a leave would be taken for the job's just above, so it follows a gap.
fn Writer.loosely(edit self, leave: Spell) -> Text {
  match @dice.below(6) {
    0 => "\nTook {leave.last - leave.first + 1} months of leave"
    1 => "\nMaternity leave, {month_name(leave.first)} - {month_name(leave.last - 12)}"
    2 => "\nMedical leave"
    else => leave.line
  }
}

fn Writer.dates(edit self, first: Int, last: Int) -> Text {
  if last == this_month { return "{@date(first)} - present" }
  length = if @one_in(6) { " ({last - first + 1} months)" } else { "" }
  "{@date(first)} - {@date(last)}{length}"
}

fn month_name(month: Int) -> Text {
  "{"Jan Feb Mar Apr May Jun Jul Aug Sep Oct Nov Dec".words().list()[month % 12]} {month / 12}"
}

fn Writer.date(edit self, month: Int) -> Text {
  (year, offset) = (month / 12, month % 12)
  match @dice.below(if @is_plain { 2 } else { 12 }) {
    1 => "{(offset + 1).zero_pad(2)}/{year}"
    2 => "{year}"
    3 => "{["winter", "spring", "summer", "fall"][(offset + 1) % 12 / 3]} {year}"
    4 => "{["early", "mid", "late"][offset / 4]} {year}"
    5 => "Q{offset / 3 + 1} {year}"
    6 => "{month_name(month)[..3]}{[" or ", "/"][@dice.below(2)]}{month_name(month + 1)}"
    7 => "{month_name(month - 2)} or {month_name(month)}"
    else => month_name(month)
  }
}

fn Spell.has(self, month: Int) -> Bool { @first <= month <= @last }

fn Spell.written(self, margin: Str) -> Text {
  deeper = if margin.is_empty() { "  - " } else { "  {margin}" }
  "{margin}{@line}" + @under.map(it => "\n{it.written(deeper)}").join("")
}

// The text of each separate job, and of the leave.
pub fn Career.blocks(self) -> List<Text> {
  var blocks = @jobs.map(it => it.written(""))
  if @leave is some(leave) { blocks.push(leave.line) }
  blocks
}

fn Spell.worked(self, month: Int, wanted: [Specialty]) -> Int {
  if @under.any(it => it.has(month)) { return @under.sum(it => it.worked(month, wanted)) }
  is_wanted = @unit != :not_nursing and (wanted.is_empty() or wanted.has(@unit))
  if @has(month) and is_wanted { @share } else { 0 }
}

// In thousandths of a month. With nothing `wanted`, any nursing counts.
pub fn Career.truth(self, wanted: [Specialty], years: Int?) -> Int {
  var total = 0
  for month in this_month - 12 * (years else 10)..this_month {
    var worked = 0
    for at, job in @jobs {
      if not (@left.has(at) and @leave?.has(month) == true) { worked += job.worked(month, wanted) }
    }

    total += min(1000, worked)
  }

  total
}
