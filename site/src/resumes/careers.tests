// Whole careers whose truth is known, from the résumé to the verdict.
import random
import ../report/breakdown
import ../report/verdict
import ../rules/range { Range }
import ../rules/requirement { Judgment, Requirement }
import ../testing/choosing { pick }
import ../testing/judging { converted }
import ../testing/today { this_month, this_year }
import ./drawing { Career }

const postings: List<Requirement> = [
  Requirement { months: 24 },
  Requirement { months: 12, specialties: [:icu] },
  Requirement { months: 6, specialties: [:icu], within_years: 3 },
  Requirement { months: 6, specialties: [:emergency, :telemetry] },
  Requirement { months: 12, specialties: [:icu], within_years: 5, at_half: [:emergency] },
]

// Work at half earns half of what it would add if it were wanted.
fn truth_for(posting: Requirement, drawn: Career) -> Int {
  in_full = drawn.truth(posting.specialties, posting.within_years)
  in_full + (drawn.truth(posting.specialties + posting.at_half, posting.within_years) - in_full) / 2
}

fn judgments(text: Str) -> List<Judgment> {
  found = converted(text)
  postings.map(it => verdict.judge(it, found.history, found.undated, this_month))
}

fn joined(blocks: [Text], is_spaced: Bool) -> Text {
  blocks.join(if is_spaced { "\n\n" } else { "\n" })
}

test "the truth lies between the least and the most, and no verdict is false" (
  seed: u32,
  is_spaced: Bool,
) {
  set_time_limit(120s)
  drawn = drawing.career(seed)
  text = joined(drawn.blocks(), is_spaced)
  for at, judgment in judgments(text) {
    truth = truth_for(postings[at], drawn)
    expect (text, judgment.credit) == (text, judgment.credit.hull(Range.exactly(truth)))
    expect judgment.verdict != if truth >= 1000 * postings[at].months { :not_met } else { :met }
  }
}

test "a career that's written with nothing vague gives just the truth" (
  seed: u32,
  is_spaced: Bool,
) {
  set_time_limit(120s)
  drawn = drawing.career(seed, is_plain: true)
  text = joined(drawn.blocks(), is_spaced)
  truths = postings.map(it => Range.exactly(truth_for(it, drawn)))
  expect (text, judgments(text).map(it => it.credit)) == (text, truths)

  // The table shares out the total, and gives all of the ICU's months to the ICU.
  rows = breakdown.rows(converted(text).history, [:icu], this_month)
  expect rows[0].credit == truths[1] and rows.sum(it => it.credit.high) == truths[0].high
}

test "the order of separate jobs changes nothing" (seed: u32, is_spaced: Bool) {
  set_time_limit(120s)
  var blocks = drawing.career(seed).blocks(), dice = random.new(seed)
  before = judgments(joined(blocks, is_spaced))
  dice.shuffle(edit blocks)
  text = joined(blocks, is_spaced)
  expect (text, judgments(text)) == (text, before)
}

test "no verdict is false, whichever of its agency's spells a placement was in" {
  (placed_in, staff_in) = (each(2019, 2025), each(2019, 2022, 2025))
  staff = "Staff ICU RN, Bay Hospital, Jan - Jun {staff_in}"
  later = each(
    " and Jan - Dec 2025\n- Mercy Hospital ICU",
    " and Jan - Dec 2025\n\nMercy Hospital ICU via Aya",
    "\nAya, ER RN, Jan - Dec 2025\n\nMercy Hospital ICU via Aya",
  )
  text = "{staff}\n\nAya, ER RN, Jan - Dec 2019{later}, 52 weeks"
  found = converted(text)
  for years in [3, 10] {
    is_staff_counted = staff_in != placed_in and staff_in >= this_year - years
    truth =
      (if placed_in >= this_year - years { 12 } else { 0 }) + (if is_staff_counted { 6 } else { 0 })
    for months in [6, 12, 18] {
      posting = Requirement { months, specialties: [:icu], within_years: years }
      given = verdict.judge(posting, found.history, found.undated, this_month).verdict
      expect given != if truth >= months { :not_met } else { :met }
    }
  }
}

const headings: [Str] = [
  "Aya, ICU RN", "AMN, ER RN", "Summit Staffing", "Travel RN, Banner ICU", "Aya, Sutter ER",
  "ICU RN, Mercy Hospital", "ER RN, Bay Hospital via Aya", "Staff RN, ICU, County Hospital",
  "Maternity leave",
]

type Half = Int where 0 <= it < 6
data Line { heading: u8, from: Half, to: Half, is_part_time: Bool }

fn Line.text(self) -> Text {
  (first, last) = (min(@from, @to), max(@from, @to))
  dates =
    "{["Jan", "Jul"][first % 2]} {2023 + first / 2} - {["Jun", "Dec"][last % 2]} {2023 + last / 2}"
  "{pick(headings, @heading)}, {dates}{if @is_part_time { ", 0.3 FTE" } else { "" }}"
}

fn Line.could_be_an_agency(self) -> Bool {
  ["Aya,", "AMN", "Summit", "Travel"].any(name => @text().starts_with(name))
}

fn Line.halves(self) -> Range { Range.exactly(@from).hull(Range.exactly(@to)) }

fn Line.lies_mostly_within(self, other: Line) -> Bool {
  2 * (@halves().overlap(other.halves())?.count() else 0) > @halves().count()
}

test "with no indents to go by, the order of dated lines only says which agency is the nearer" (
  drawn: [Line; 5],
  seed: u32,
) {
  set_time_limit(120s)
  var lines = drawn.map(it => it.text()), dice = random.new(seed)
  before = judgments(lines.join("\n"))
  agencies = drawn.filter(it => it.could_be_an_agency())
  is_contested = drawn.any(
    line => agencies.count(it => it.text() != line.text() and line.lies_mostly_within(it)) > 1
  )

  // Where a line is within two agencies' dates, none may be moved past an agency.
  var from = 0
  for at in 0..=drawn.size {
    if at < drawn.size and not (is_contested and drawn[at].could_be_an_agency()) { continue }
    dice.shuffle(edit lines[from..at])
    from = at + 1
  }

  text = lines.join("\n")
  expect (text, judgments(text)) == (text, before)
}
