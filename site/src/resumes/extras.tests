// Call and weekends, which most nurses work on top of their hours.
import ../rules/range { Range }
import ../testing/choosing { pick }
import ../testing/judging { expect_outcome, judged, outcome }

const dates = "Jan 2020 - Dec 2021"
const job = "ICU RN, Mercy Hospital, {dates}"

test "an ordinary schedule doesn't turn a nurse down" {
  for (line, expected) in [
    ("Night shift, every other weekend", "1.2–24"),
    ("On call 2 nights per week", "9.6–24"),
  ] {
    expect_outcome("{job}\n- {line}", "Not settled, {expected} months")
    expect_outcome("{job}, full-time\n- {line}", "Met, 24 months")
  }
}

const weekends: [Str] = [
  "every other weekend",
  "Nights and every other weekend",
  "Every-other-weekend rotation",
]

const calls: [Str] = [
  "On call",
  "On-call, nights",
  "Worked on-call shifts",
  "On call 2 nights per week",
  "On call: 24 hours a week",
  "On-call, 2 shifts a month",
  "On call 48 hours a week",
  "2 nights per week on call",
  "2 nights per week, on call",
  "On call (16 hrs)",
  "On call 0.2 FTE",
  "On call once a week",
  "On call twice a month",
  "On call as needed",
  "On call weekends only",
  "On call 1 night a week and 1 weekend a month",
  "On call every other weekend",
  "On call after hours",
  "On call for the ECMO team 2 nights per week",
  "On Call Rotation: 1 night per week",
]

// Each has a place for a job's HOURS, and for more words on that line or BELOW it.
const layouts: [Str] = [
  "{job}HOURSBELOW",
  "ICU RN\nMercy Hospital\n{dates}HOURSBELOW\nER RN\nBay Hospital\n2018 - 2019",
  "Mercy Hospital, ICU, Jan 2025 - nowHOURSBELOW",
  "{job}HOURSBELOW\n- Charge nurse, {dates}",
  "{job}HOURS\n- Charge nurse, Jan - Dec 2021BELOW",
  "ICU RN, Aya, {dates}HOURSBELOW\n- Mercy Hospital, Jan - Dec 2020",
  "ICU RN, Aya, {dates}HOURS\n- Mercy Hospital, Jan - Dec 2020BELOW",
  "ICU RN, Aya, {dates}HOURS\nICU RN, Mercy Hospital, Jan - Dec 2020BELOW",
  "ICU RN, Aya, {dates}HOURSBELOW\n\nER RN, Bay Hospital, per diem, {dates}",
]

const margins: [Str] = ["\n- ", "\n    • ", "\n  ", "\n"]

// Gives a history without the words, and with them.
fn written(layout: u8, hours: Str, words: u8, margin: u8) -> (Text, Text) {
  text = pick(layouts, layout).replace("HOURS", hours)
  line = pick(weekends + calls, words)
  before = if weekends.has(line) { pick(margins + [", "], margin) } else { pick(margins, margin) }
  (text.replace("BELOW", ""), text.replace("BELOW", before + line))
}

test "call or weekends never lower the most, so they can't turn a verdict into Not met" (
  layout: u8,
  hours: u8,
  words: u8,
  margin: u8,
) {
  stated = pick(["", ", 0.5 FTE", ", part-time", ", per diem", ", 0.8 FTE"], hours)
  (plain, text) = written(layout, stated, words, margin)
  (before, after) = (judged(plain).credit, judged(text).credit)
  expect (text, after) == (text, Range(min(after.low, before.low), before.high))
}

test "they change nothing where the job says that it's full time" (
  layout: u8,
  hours: u8,
  words: u8,
  margin: u8,
) {
  stated = pick([", full-time", ", 36 hrs/wk", ", 0.9 FTE", " (FT)"], hours)
  (plain, text) = written(layout, stated, words, margin)
  expect_outcome(text, outcome(plain))
}

test "a job may say that it's full time on any of its lines" (words: u8) {
  line = pick(weekends + calls, words)
  for notes in ["- Full-time\n- {line}", "- {line}\n- 3x12", "- 36 hrs/wk, {line}"] {
    expect_outcome("{job}\n{notes}", "Met, 24 months")
  }
}

test "a change of hours to call or weekends lowers the least of a full-time job" {
  for change in [
    "\n- Switched to every other weekend in 2021",
    "\n- Later went on call",
    "\n- Every other weekend since 2021",
    ", then every other weekend",
  ] {
    expect_outcome("{job}, full-time{change}", "Not settled, 1.2–24 months")
  }

  expect_outcome("{job}\n- Every other weekend\n- Went full-time", "Not settled, 1.2–24 months")
}

test "the job's own hours still count on a line about call, and call in a heading is per diem" {
  for (words, expected) in [
    ("\n- 0.5 FTE, on call 2 nights per week", "9.6–12"),
    ("\n- 24 hrs/wk, on call", "14.4"),
    ("\n- On call, part-time", "1.2–19.2"),
    ("\n- Per diem, every other weekend", "1.2–14.4"),
    (", on call 2 nights per week", "9.6–14.4"),
  ] {
    expect_outcome(job + words, "Not met, {expected} months")
  }

  expect_outcome(
    "ICU RN, Aya, {dates}\n- Bay Hospital, on call, {dates}",
    "Not met, 1.2–14.4 months",
  )
}

test "a dated line about call or weekends doesn't take the months of the job that it's under" {
  for line in ["On call 2 nights per week", "ICU on call", "ICU, every other weekend"] {
    for employer in ["Mercy Hospital", "Kaiser", "Aya"] {
      text = "ICU RN, {employer}, {dates}\n- {line}, {dates}"
      expect (text, judged(text).credit.high) == (text, 24_000)
    }
  }
}

test "weekends in another unit may be a job on the side" {
  side_job = "ER RN, Bay Hospital, every other weekend, {dates}"
  expect_outcome("{job}\n- {side_job}", "Met, 24 months")
  expect_outcome("ICU RN, Aya, {dates}\n{side_job}", "Not settled, 0–24 months")
  expect_outcome("ICU RN, Aya, {dates}\n{side_job}, full-time", "Not met, 0 months")
}

test "a line that opens with call isn't the employer of the heading above it" {
  spell = "- Charge nurse, Jan - Dec 2021\n  On Call Rotation: 1 night per week"
  expect_outcome("{job}, 0.5 FTE\n{spell}", "Not met, 8.4–12 months")
  expect_outcome("ICU RN, {dates}\nOn call, Mercy Hospital", "Not met, 1.2–14.4 months")
}
