// A start and an end that are labeled, or are on two lines.
import ../testing/choosing { pick }
import ../testing/judging { converted, expect_outcome, judged, outcome }
import ../testing/today { this_month }

const form = "Employer: Mercy Hospital\nTitle: RN\nUnit: ICU"

test "an end date on a form, or on its own line, ends the job" {
  expect_outcome("{form}\nStart date: 01/2020\nEnd date: 12/2021", "Met, 24 months")
  expect_outcome("{form}\nFrom: 01/2020 To: 12/2021", "Met, 24 months")
  expect_outcome("ICU RN, Mercy Hospital, Jan 2020 -\nDec 2021", "Met, 24 months")
}

const starts: [Str] = ["01/2020", "Jan 2020", "2020", "summer 2019", "1/6/2020", "2020-03", "3/19"]
const ends: [Str] = ["12/2021", "December 2021", "2022", "end of 2021", "Apr 4, 2022", "Present"]
const breaks: [Str] = [" ", ", ", "\t", " | ", "\n", "\r\n", " \n  "]

const labels: [Str] = [
  "Start date: FIRST;End date: LAST",
  "Start: FIRST;End: LAST",
  "START DATE FIRST;END DATE LAST",
  "Start FIRST;End LAST",
  "Start date - FIRST;End date - LAST",
  "From: FIRST;To: LAST",
  "From FIRST;To LAST",
  "From date: FIRST;To date: LAST",
  "End date: LAST;Start date: FIRST",
  "To: LAST;From: FIRST",
]

const dashes: [Str] = ["FIRST -\nLAST", "FIRST–\nLAST", "FIRST — \r\n    LAST"]

// Two jobs with no gap between them, so that a lost line would show in either.
const layouts: [Str] = [
  "{form}\nDATES\n{form}\n2010 - 2012",
  "ICU RN, Mercy Hospital, DATES\nER RN, Bay Hospital, 2010 - 2012",
  "DATES\nICU RN\nMercy Hospital\n2010 - 2012\nER RN\nBay Hospital",
  "SKILLS\n- Vents\nICU RN, Mercy Hospital\nDATES\nPart-time",
]

test "a period means the same however its ends are labeled or its line is broken" (
  start: u8,
  end: u8,
  wording: u8,
  gap: u8,
  layout: u8,
) {
  (first, last) = (pick(starts, start), pick(ends, end))
  written = pick(labels + dashes, wording).replace(";", pick(breaks, gap))
  text =
    pick(layouts, layout).replace("DATES", written.replace("FIRST", first).replace("LAST", last))
  plain = pick(layouts, layout).replace("DATES", "{first} - {last}")
  expect_outcome(text, outcome(plain))
  expect converted(text).history == converted(plain).history
}

test "a date on the next line is the end only if it's alone or labeled" {
  for next in ["Dec 2021 Daisy Award", "Graduated 2021", "\nDec 2021", "End date:"] {
    history = converted("ICU RN, Mercy Hospital, Jan 2020 -\n{next}").history
    expect (next, history.jobs[0].end.high) == (next, this_month)
  }

  expect converted("ICU RN, 2020\n2021\nER RN").positions[0].date_words == ["2020"]
}

test "each label may have a bullet" {
  expect_outcome("- ICU RN, Mercy, start: 01/2020\n- End: 12/2021", "Met, 24 months")
  expect converted("{form}\n• Start date: 01/2020\n• End date: 12/2021").history
    == converted("{form}\n• 01/2020 - 12/2021").history
}

const job = "ICU RN, Mercy Hospital"

test "a job whose end can't be read may have run until today" {
  for end in ["- Presnt", "- Dec 2201", "- end of Dec 2021", "onwards", "(current)"] {
    expect_outcome("{job}, Jan 2020 {end}", "Not settled, 1–84 months")
  }

  expect_outcome("{job}, Jan 202 - Dec 2021", "Not settled, 0 months")
}

test "a job that has ended since doesn't run until today" {
  expect_outcome("{job}, since Jan 2020, left in 2021", "Not settled, 1–84 months")
  expect_outcome("She hasn't worked in the ICU at Mercy since 2019.", "Not settled, 0 months")
}

// Each is true of a job from January 2020 through December 2021, if only as a slip of the pen.
const true_starts: [Str] = [
  "Jan 2020", "01/2020", "1-Jan-2020", "start of Jan 2020", "Jan 202", "2020-1",
]

const joints: [Str] = [" - ", "–", " to ", " -> ", " ~ ", "? - ", " until "]

const true_ends: [Str] = [
  "Dec 2021",
  "31-Dec-2021",
  "the end of Dec 2021",
  "Dec. 31, '21",
  "2021-12",
  "Dec 2201",
  "Dec",
  "??",
  "TBD",
  "unknown",
  "2021ish",
]

test "however its dates are mangled, two years are never Not met, nor more than two for sure" {
  (start, end) = (true_starts[each(0..true_starts.size)], true_ends[each(0..true_ends.size)])
  dates = "{start}{joints[each(0..joints.size)]}{end}"
  for text in ["{job}, {dates}", "{job}\n{dates}", "{dates}, {job}"] {
    judgment = judged(text)
    expect (text, judgment.verdict == :not_met) == (text, false)
    expect (text, judgment.credit.low) == (text, min(judgment.credit.low, 24_000))
  }
}

test "a date that's one of two may be either" {
  expect_outcome("{job}, Jan/Feb 2020 - Dec 2021", "Not settled, 23–24 months")
  expect_outcome("{job}, Jan 2020 - Nov or Dec 2021", "Not settled, 23–24 months")
  expect_outcome("{job}, Jan 2020 - 2020 or 2021", "Not settled, 1–24 months")
}

test "a name or a remark after a dash isn't an end" {
  expect_outcome("ICU RN - Summer 2019 - Banner", "Not met, 1–3 months")
  expect converted("Updated May 2026 - draft").positions.is_empty()
}

test "a period whose numbers may be days is listed as needing dates" {
  text = "{job}, Jan 15 - Mar 20"
  expect_outcome(text, "Not settled, 0 months")
  expect converted(text).undated.map(it => (it.position.line, it.runs_backward)) == [(1, false)]

  for dates in ["Jan '15 - Mar '20", "1/15 - 3/20"] {
    expect_outcome("{job}, {dates}", "Met, 63 months")
  }

  expect_outcome("{job}, Jan 15 - Mar 20, 2021", "Not met, 2–3 months")
}

type Day = Int where 1 <= it <= 31

const months: [Str] = ["Jan", "February", "Mar.", "may", "Sept", "DEC"]
const days: [Str] = ["MONTH DAY", "MONTH DAYth", "DAY MONTH"]

test "days with no year earn nothing and hide no job, however they're written" (
  drawn: [(u8, Day, u8); 2],
  wording: u8,
  layout: u8,
) {
  written = drawn.map(
    ((month, day, order)) => pick(days, order)
      .replace("MONTH", pick(months, month))
      .replace("DAY", "{day}")
  )
  dates = pick(
    labels + dashes + ["FIRST - LAST", "FIRST to LAST", "between FIRST and LAST"],
    wording,
  )
    .replace(";", "\n")
    .replace("FIRST", written[0])
    .replace("LAST", written[1])
  text = pick(["{job}, DATES", "ICU RN\nKaiser\nDATES", "SKILLS\n{job}\nDATES"], layout)
    .replace("DATES", dates)
  expect_outcome(text, "Not settled, 0 months")
  expect (text, converted(text).undated.map(it => it.runs_backward)) == (text, [false])
}

test "a number is still a year if it's past 31, or the other end says that it is" {
  for (dates, expected) in [
    ("Jan 98 - Dec 01", "48"),
    ("Jan 20 - Dec 2021", "24"),
    ("Jan 2020 - Dec 21", "24"),
    ("Jan '20 - Dec 21", "24"),
    ("Jan 25 - present", "24"),
  ] {
    expect_outcome("{job}, {dates}", "Met, {expected} months")
  }
}

test "a placement with days and no year is still its agency's" {
  for list in ["Aya, DATES\n- ", "Aya, DATES\n", "Lumen, DATES\n- "] {
    text = "ICU RN, {list.replace("DATES", "Jan 2020 - Dec 2021")}Mercy Hospital, Jan 15 - Mar 20"
    expect_outcome(text, "Not settled, 0–24 months")
  }
}

test "an agency with days and no year still has its placements" {
  (year, agency) = ("Jan 2018 - Dec 2018", "ICU RN, Aya, 0.5 FTE, Jan 15 - Mar 20")
  for text in [
    "{agency}\n- Mercy Hospital, {year}",
    "{agency}\n\nMercy Hospital via Aya, {year}",
    "ICU RN, AMN, 0.5 FTE, {year}\n- {agency}\n  - Mercy Hospital, {year}",
    "ICU RN, AMN, 0.5 FTE, {year}\n- {agency}\n  - Summit Staffing, 12 months\n    - Mercy Hospital, {year}",
  ] {
    expect_outcome(text, "Not settled, 6 months")
  }
}

test "a line of dates that ends in a period isn't a sentence" {
  expect_outcome("SKILLS\n{job}\nStart date: Jan 1st\nEnd date: 1 Mar.", "Not settled, 0 months")
}
