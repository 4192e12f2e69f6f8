// A corrected history against one that plainly says the same. That one is written here, and owes
// nothing to the code that follows a correction.
import random
import ../rules/range { Range }
import ../rules/specialty { Specialty }
import ../stages/corrections { Schedule }
import ../testing/sitting { Sitting, dates }
import ../wording/calendar

// A `unit` of not_nursing is written as an aide's title.
data Line {
  name: Text,
  is_placed: Bool,
  months: Range,
  unit: Specialty?,
  hours: Int?,
  is_there: Bool = true,
}

fn Line.text(self) -> Text {
  work = match @unit {
    none => ""
    some(:not_nursing) => "CNA, "
    some(unit) => "{unit.label} RN, "
  }

  hours = @hours.map(it => ", {it} hours a week") else ""
  period = "{calendar.name(@months.low)} - {calendar.name(@months.high)}"
  "{if @is_placed { "  - " } else { "" }}{work}{@name}{hours}, {period}"
}

fn written(lines: [Line]) -> Text {
  lines.filter(it => it.is_there).map(it => it.text()).join("\n")
}

fn months(edit dice: random.Rng, first_year: Int) -> Range {
  start = 12 * first_year + dice.below(12)
  Range(start, 12 * first_year + 12 + dice.below(12))
}

const units: [Specialty] = [:icu, :emergency, :pacu]

fn line(edit dice: random.Rng, name: Str, is_placed: Bool) -> Line {
  Line {
    name,
    is_placed,
    months: months(edit dice, 2020),
    unit: units.get(dice.below(5)),
    hours: [12, 20, 36].get(dice.below(5)),
  }
}

test "the jobs are what they'd be if the history had plainly said so" (seed: u32) {
  set_time_limit(120s)
  var dice = random.new(seed)
  var lines = [
    line(edit dice, "Staff, Harbor Hospital", false),
    line(edit dice, "Aya Healthcare", false),
    line(edit dice, "Mercy Hospital", true),
    line(edit dice, "County Hospital", true),
  ].list()
  var it = Sitting(written(lines))

  for _ in 0..1 + dice.below(6) {
    at = dice.below(lines.size)
    match dice.below(7) {
      0 | 1 => {
        given = months(edit dice, 2020)
        it.correct(at + 1, dates(Range.exactly(given.low), Range.exactly(given.high)))
        lines[at].months = given
      }
      2 | 3 => {
        unit = units.get(dice.below(4)) else Specialty.not_nursing
        it.correct(at + 1, :specialty([unit]))
        lines[at].unit = unit
      }
      4 | 5 => {
        count = 1 + dice.below(40)
        it.correct(at + 1, :hours(Schedule.weekly(count)))
        lines[at].hours = count
      }
      else => {
        it.correct(at + 1, :leave_out)
        for edit gone in lines[at..if at == 1 { 4 } else { at + 1 }] { gone.is_there = false }
      }
    }
  }

  plain = Sitting(written(lines))
  expect (it, plain.text, it.converted().history) == (it, plain.text, plain.converted().history)
}
