// Draws a job whose unit, title and hours change, and writes it as a résumé. What each month truly
// was is kept beside the text, and owes nothing to the page's code.
import random
import ../report/answers { Answer }
import ../rules/credit
import ../rules/earning { Target }
import ../rules/history { History }
import ../rules/job { Fact }
import ../rules/range { Range }
import ../rules/specialty { Specialty }
import ../testing/choosing { one_of }
import ../testing/judging { converted }
import ../wording/calendar

const first = 12 * 2020
const last = 12 * 2023 + 11

data Work { unit: Specialty, is_rn: Bool, hours: Int }

// `months` has the work of each month from `first` on, which is none during a leave. `starts` has
// the month in which each stretch of the same work began.
data Drawn { text: Text, months: List<Work?>, starts: List<Int> }

const units: [Specialty] = [:icu, :emergency, :pacu, :med_surg]

fn title(work: Work) -> Str {
  if work.is_rn { "RN" } else { "CNA" }
}

// Gives the work after a change, and the words for it.
fn changed(edit dice: random.Rng, work: Work) -> (Work, Text) {
  if not work.is_rn and dice.below(2) == 0 {
    wording = one_of(edit dice, ["Promoted to RN in WHEN", "Promoted from CNA to RN, WHEN"])
    return (Work { ..work, is_rn: true }, wording)
  }

  if dice.below(2) == 0 {
    hours = [8, 20, 30, 40].filter(it => it != work.hours)[dice.below(3)]
    wording = one_of(edit dice, [
      "Went to NEW hrs/wk in WHEN",
      "NEW hours a week since WHEN",
      "Changed from OLD to NEW hours a week in WHEN",
      "WHEN: switched to NEW hrs/wk for school",
    ])

    return (
      Work { ..work, hours },
      wording.replace("NEW", "{hours}").replace("OLD", "{work.hours}"),
    )
  }

  unit = units.filter(it => it != work.unit)[dice.below(3)]
  wording = one_of(edit dice, [
    "Transferred to NEW in WHEN",
    "Moved from OLD to the NEW in WHEN",
    "In WHEN, she switched to NEW",
    "Transferred to NEW at Mercy Hospital (WHEN)",
  ])

  (Work { ..work, unit }, wording.replace("NEW", unit.label).replace("OLD", work.unit.label))
}

// The heading gives the job's first work or its last. With `is_vague`, a change may give only its
// year.
fn drawn(seed: u32, is_vague: Bool) -> Drawn {
  var dice = random.new(seed)
  var work = Work {
    unit: units[dice.below(4)],
    is_rn: dice.below(3) > 0,
    hours: [20, 40][dice.below(2)],
  }

  var heading = work, lines = List<Text>(), starts: List<Int> = [first]
  var months = List<Work?>.filled(last - first + 1, work)
  for _ in 0..1 + dice.below(3) {
    month = starts[starts.size - 1] + 1 + dice.below(15)
    (next, wording) = changed(edit dice, work)
    when = if is_vague and dice.below(2) == 0 { "{month / 12}" } else { calendar.name(month) }
    lines.push(wording.replace("WHEN", when))
    starts.push(month)
    months[month - first..].fill(next)
    work = next
  }

  if dice.below(2) == 0 { heading = work }
  var leave = ""
  if dice.below(3) == 0 {
    from = first + 1 + dice.below(40)
    margin = one_of(edit dice, ["\n• ", "\n"])
    leave = "{margin}Medical leave, {calendar.name(from)} - {calendar.name(from + 3)}"
    months[from - first..from - first + 4].fill(none)
  }

  layout = one_of(edit dice, ["\n• LINE", "\n    LINE", "\nLINE", " (LINE)"])
  dice.shuffle(edit lines)
  below = lines.map(it => layout.replace("LINE", it)).join("") + leave
  hours = if heading.hours == 40 and dice.below(2) == 0 { "" } else { "{heading.hours} hrs/wk, " }
  text = "{heading.unit.label} {title(heading)}, Mercy Hospital, {hours}Jan 2020 - Dec 2023"
  Drawn { text: text + below, months, starts }
}

fn Drawn.earned(self, month: Int, wanted: [Specialty]) -> Int {
  work = (@months.get(month - first) else none) else return 0
  if work.is_rn and wanted.has(work.unit) { 25 * work.hours } else { 0 }
}

fn Drawn.expect_each_month_to_fit(self, history: History) {
  for wanted in [[Specialty.icu].list(), [Specialty.emergency].list(), specialty.nursing] {
    for month in first - 2..=last + 2 {
      given = credit.in_month(history, month, Target { wanted })
      fits = given.has(@earned(month, wanted)) and (given.high == 0 or first <= month <= last)
      expect (@text, calendar.name(month), wanted[0], fits)
        == (@text, calendar.name(month), wanted[0], true)
    }
  }
}

// What a nurse would say of some months, if asked what they mainly were or were on average.
fn Drawn.account(self, months: Range) -> List<Fact> {
  worked = months.values().filter_map(month => @months[month - first])
  if worked.is_empty() { return [] }
  kinds = worked.map(it => if it.is_rn { it.unit } else { Specialty.not_nursing })
  mainly = kinds.max_by(kind => kinds.count(it => it == kind)) else panic("there's some work")
  [Fact.specialty(mainly), :load(25 * worked.sum(it => it.hours) / worked.size)]
}

// Each row is answered for the months that it's shown to have, once the changes have been dated.
test "whatever is truly answered, each month is credited only with the work that it had" (
  seed: u32,
  is_vague: Bool,
) {
  set_time_limit(120s)
  it = drawn(seed, is_vague)
  found = converted(it.text)
  it.expect_each_month_to_fit(found.history)

  rows = found.history.in_order(found.history.employers)
    .filter(at => not found.positions[at].title.starts_with("Medical leave"))
  var given = List<Answer>()
  for index, at in rows {
    end = if index + 1 < rows.size { it.starts[index + 1] - 1 } else { last }
    for fact in [Fact.start(it.starts[index])] + it.account(Range(it.starts[index], end)) {
      given.push(Answer { position: found.positions[at].key, fact })
      it.expect_each_month_to_fit(answers.apply(found, given).history)
    }
  }

  // With everything answered, nothing is left in doubt.
  history = answers.apply(found, given).history
  for month in first..=last {
    credited = credit.in_month(history, month, Target { wanted: [:icu] })
    expect (it.text, credited) == (it.text, Range.exactly(it.earned(month, [:icu])))
  }
}
