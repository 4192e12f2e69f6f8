// A change of unit, title or hours within a job.
import ../report/asking
import ../report/questions
import ../rules/range { Range }
import ../rules/requirement { Judgment, Requirement }
import ../testing/judging { converted, expect_outcome, judged, outcome }
import ../testing/sitting { Sitting }
import ../testing/today { this_month }
import ../wording/calendar

const job = "ICU RN, Mercy Hospital, Jan 2020 - Dec 2022"
const two_years = "ICU RN, Mercy Hospital, Jan 2020 - Dec 2021"

test "a dated move splits the job, so no answer gives all of it to one unit" {
  text = "{job}\n• Transferred to ER in Sep 2021"
  var it = Sitting(text)
  it.answer(0, :specialty(:icu))
  expect it.outcome() == "Not met, 20 months"
  expect_outcome(text, "Not met, 20 months")
  expect outcome(text, [:emergency]) == "Not met, 16 months"
  expect outcome(text, []) == "Met, 36 months"
}

test "a change is read in any month, and not just in those that its job's heading names" {
  before = each(1..24)
  (first, last) = (calendar.name(12 * 2020 + before), calendar.name(12 * 2020 + before - 1))
  for line in [
    "Left the ICU for the ER in {first}",
    "Transferred to ER in {first}",
    "ICU until {last}, then ER",
    "ICU through {last}, then ER",
  ] {
    expect (line, judged("{job}\n• {line}").credit) == (line, Range.exactly(1000 * before))
  }
}

test "a dated change of hours splits the job" {
  expect_outcome("{two_years}\n• Per diem since Jun 2020", "Not met, 5.9–16.4 months")
  expect_outcome("{two_years}\nPer diem since Jun 2020", "Not met, 5.9–16.4 months")
  expect_outcome("{two_years}\n• Went PT in 2021", "Not met, 15.6–23.8 months")
}

test "a late move doesn't count from the job's start" {
  expect_outcome("{job}\n• Transferred to ICU in Jan 2022", "Not settled, 12–36 months")
  expect_outcome("{job}\n• Promoted to RN in Jan 2022", "Not settled, 12–36 months")
  expect_outcome("{job}\n• Went full-time in Jan 2022", "Not settled, 13.2–36 months")
  expect_outcome("{job}\n• Worked as a CNA until Dec 2021", "Not met, 12 months")
  expect_outcome("{job}\n• Transferred from med-surg to ICU in Jan 2022", "Not met, 12 months")
}

fn asked(text: Str) -> List<Text> {
  found = converted(text)
  posting = Requirement { months: 24, specialties: [:icu] }
  questions.find(found.history, posting, this_month, false)
    .map(it => asking.wording(it, found.positions[it.job]))
}

test "a change with no date splits nothing, and its doubt and its answer go for the whole job" {
  margin = each("\n• ", "\n")
  for line in [
    "Transferred to ER", "Transferred to ICU", "Went to the ER", "Promoted to RN",
    "First two years in med-surg", "Started in med-surg",
  ] {
    expect_outcome("{job}{margin}{line}", "Not settled, 0–36 months")
    expect asked("{job}{margin}{line}") == ["Which unit was it? The answer goes for the whole job."]
  }

  for (line, least) in [
    ("Went full-time", "1.8"), ("Went part-time", "10.8"), ("0.8 FTE at first", "28.8"),
  ] {
    expect outcome("{job}{margin}{line}", months: 30) == "Not settled, {least}–36 months"
  }

  for text in ["{job}{margin}Went part-time", "{job}, full-time, then per diem"] {
    expect asked(text) == ["How many hours a week? The answer goes for the whole job."]
  }

  expect asked("{job}, part-time") == ["How many hours a week, on average?"]
  expect outcome("{job}{margin}Transferred to ICU", []) == "Met, 36 months"
}

test "a new rank, a duty or another employer's line isn't a change in the job" {
  for line in [
    "Promoted to charge nurse in Jan 2022",
    "Promoted to ICU charge nurse",
    "Promoted to RN II in Jan 2022",
    "Preceptor since 2021",
    "Cared for patients transferred to the ICU",
    "Cared for patients who were\n  transferred to the ICU",
    "Started in the ICU as a new grad",
  ] {
    expect_outcome("{job}\n• {line}", "Met, 36 months")
  }

  for line in [
    "Floated to ER in 2021",
    "Transferred patients to the ER in 2021",
    "Transferred to ER at County Hospital in Sep 2021",
    "Transferred to ER in Sep 2024",
  ] {
    expect_outcome("{job}\n• {line}", "Not settled, 0–36 months")
  }
}

test "a vague change leaves the months around it in doubt, and loses none of them" {
  text = "{job}\n• Transferred to ER in 2021"
  expect_outcome(text, "Not met, 12–23 months")
  expect outcome(text, []) == "Met, 36 months"
  expect outcome("{job}\n• Transferred to ICU in Jan 2022", []) == "Met, 36 months"
}

test "what's new holds until it changes again, and all else carries over" {
  step_down = "Step-down RN, Mercy Hospital, Jan 2020 - Dec 2022"
  for (text, expected) in [
    ("{step_down}\nTransferred to ICU in Jan 2022", "Met, 12"),
    ("{step_down}\n• Transferred to ICU in Jan 2022", "Met, 12"),
    ("{step_down}\n• Transferred to ICU in Jan 2022\n• Moved to PACU in Oct 2022", "Not met, 9"),
    ("{step_down}\nMoved to ICU in Jan 2022, then to PACU in Oct 2022", "Not met, 9"),
    ("{step_down}\n• ICU since Jan 2022\n• Moved to PACU in Oct 2022", "Not met, 9"),
    ("{step_down}, 0.5 FTE\n• Transferred to ICU in Jan 2022", "Not met, 6"),
    ("{step_down}\n• Step-down until Jan 2022\n• Moved to ICU in Jan 2022", "Met, 12"),
    ("{job}\n• Half time, Jan - Jun 2021", "Met, 33"),
    ("{step_down}\n• Transferred to ICU, Jan 2022 - present", "Met, 12"),
    ("{step_down}\nTransferred to ICU, Jan 2022 - present", "Met, 60"),
    ("{job}\nHalf time until Dec 2020", "Met, 30"),
    ("{job}\n• Started in med-surg in Jan 2020\n• Moved to ICU in Jan 2022", "Met, 12–36"),
    ("CNA, ICU, Mercy Hospital, Jan 2020 - Dec 2022\n• Promoted to RN in Jan 2022", "Met, 12"),
    ("ER RN, Mercy, Jan - Dec 2019 and Jan - Dec 2021\n• Moved to ICU in Oct 2019", "Met, 15"),
  ] {
    expect (text, outcome(text, months: 12)) == (text, "{expected} months")
  }
}

test "a leave comes off the part that it falls in" {
  margin = each("\n• ", "\n", "\n\n")
  for (leave, icu, emergency) in [
    ("Mar - Apr 2022", 20, 14), ("Mar - Apr 2020", 18, 16), ("Aug - Oct 2021", 19, 14),
  ] {
    text = "{job}\n• Transferred to ER in Sep 2021{margin}Medical leave, {leave}"
    expect_outcome(text, "Not met, {icu} months")
    expect outcome(text, [:emergency]) == "Not met, {emergency} months"
  }

  expect outcome("{job}\n• Transferred to ER in Sep 2021\n• Took 2 months of leave", [])
    == "Met, 34 months"
}

test "a look back sees only the hours since the change" {
  found = converted("ICU RN, Mercy Hospital, Jan 2015 - present\n• Went per diem in Jan 2024")
  posting = Requirement { months: 18, specialties: [:icu], within_years: 2 }
  judgment = posting.judge(found.history, this_month, false)
  expect judgment == Judgment { credit: Range(1200, 14_400), verdict: :not_met }
}

test "a spell or a placement that runs across a change is split with its job" {
  aya = "Travel ICU RN, Aya, Jan 2020 - Dec 2022\n• Went half time in Jan 2022"
  for (text, expected) in [
    ("{job}\n• Charge nurse since Jan 2021\n• Transferred to ER in Sep 2021", "Not met, 20"),
    ("{job}\n• ICU charge nurse, Jan 2021 - Dec 2022\n• Moved to ER in Sep 2021", "Not met, 20"),
    ("{aya}\n• Mercy Hospital, Jan 2020 - Dec 2022", "Met, 30"),
    ("{aya}\n• Mercy Hospital, Jan 2020 - Dec 2022, 0.25 FTE", "Not met, 9"),
    ("{aya}\n• Mercy Hospital, Jan - Dec 2022", "Not settled, 6–30"),
  ] {
    expect_outcome(text, "{expected} months")
  }
}

test "a change never adds a month to its job, or a second job's hours" {
  dates = each(
    "Jan 2020 - Dec 2022",
    "2020 - 2022",
    "2020 - 2022 (20 months)",
    "Jun 2021 - Nov 2021",
    "2021",
    "Mar 16, 2020 - Oct 15, 2021",
    "summer 2020 - present",
  )
  above = "ICU RN, Mercy Hospital, 0.5 FTE, {dates}"
  before = judged(above, []).credit
  for line in [
    "Transferred to ER in 2021",
    "Moved to PACU in Sep 2021",
    "ER since 2021",
    "Med-surg until Sep 2021",
    "Moved to ER in 2021\n• Moved to PACU in 2021",
  ] {
    text = "{above}\n• {line}"
    after = judged(text, []).credit
    expect (text, after) == (text, Range(max(before.low, after.low), before.high))
  }
}

test "a change is found below a heading of several lines, and leaves the next job alone" {
  next =
    each("", "\nICU RN\nBay Hospital\nJan - Dec 2010", "\nICU RN, Bay Hospital, Jan - Dec 2010")
  for heading in [
    "ICU RN\nMercy Hospital\nJan 2020 - Dec 2021",
    "ICU RN, Jan 2020 - Dec 2021\nMercy Hospital",
    "Mercy Hospital\n  ICU RN, Jan 2020 - Dec 2021",
  ] {
    for line in [
      "Half time since Jan 2021",
      "Went to 0.5 FTE in Jan 2021",
      "Half time until Dec 2020",
    ] {
      margin = if heading.contains("  ") { "  " } else { "" }
      text = "{heading}\n{margin}{line}{next}"
      expect (text, judged(text).credit)
        == (text, Range.exactly(if next.is_empty() { 18_000 } else { 30_000 }))
    }
  }
}

test "hours that are another job's, a degree's or a duty's don't split the job above" {
  for lines in [
    "ER RN\nBay Hospital\nPer diem since Jun 2020",
    "\nPer diem since Jun 2020\nER RN\nBay Hospital",
    "• ER RN, per diem, since Jun 2020",
    "Went per diem at Bay Hospital in Jun 2020",
    "• Taught ACLS classes\n    • 4 hrs/wk since Jun 2020",
    "\nBSN, State University, 2019 - 2022\n• Part-time since Jun 2020",
  ] {
    text = "{two_years}\n{lines}"
    expect (text, judged(text).credit.high >= 24_000) == (text, true)
  }
}

test "a change may be in the heading's brackets" {
  for (text, expected) in [
    ("{two_years} (per diem since Jun 2020)", "Not met, 5.9–16.4"),
    ("{two_years} (nights; per diem since Jun 2020)", "Not met, 5.9–16.4"),
    ("{two_years} (CNA Jan 2020 - Jun 2021)", "Not met, 6"),
    ("{two_years} (half time, Jan - Jun 2021)", "Not met, 21"),
    ("{two_years} (CNA until Jun 2021)", "Not met, 6"),
    ("{two_years} (transferred to ICU)", "Not settled, 0–24"),
    ("{two_years} (went half time in Jan 2021) (moved to ER in Jul 2021)", "Not met, 15"),
    ("{two_years} (charge nurse since Jan 2021)\n• Half time", "Not met, 12"),
  ] {
    expect_outcome(text, "{expected} months")
  }
}

test "brackets mean what a bullet does, wherever in the heading they are" {
  words = each(
    "per diem since Jun 2020",
    "moved to ER in 2021",
    "promoted to RN",
    "CNA until Jun 2020",
    "charge nurse since Jan 2021",
    "CNA, Jan - Jun 2020",
  )
  for heading in [
    "ICU RN@, Mercy Hospital, Jan 2020 - Dec 2021",
    "Jan 2020 - Dec 2021: ICU RN, Mercy Hospital@",
    "ICU RN@\nMercy Hospital\nJan 2020 - Dec 2021",
    "ICU RN\nMercy Hospital@\nJan 2020 - Dec 2021",
    "ICU RN\nMercy Hospital\nJan 2020 - Dec 2021@",
    "Jan 2020 - Dec 2021\nICU RN@\nMercy Hospital",
  ] {
    (text, plain) = (heading.replace("@", " ({words})"), "{heading.replace("@", "")}\n• {words}")
    expect (text, converted(text).history) == (text, converted(plain).history)
  }
}

test "brackets that date a job of their own, or name another employer, are still a job's" {
  other = "ER RN\nBay Hospital\nJan 2019 - Dec 2022"
  for text in [
    "ICU RN, Mercy Hospital (half time since Jan 2021)",
    "{other}\nICU RN, Mercy Hospital (half time since Jan 2021)",
    "ICU RN, Mercy Hospital (half time since Jan 2021)\n{other}",
    "ER RN, Bay Hospital, Jan 2019 - Dec 2022 (ICU RN, Mercy Hospital, half time since Jan 2021)",
  ] {
    expect_outcome(text, "Met, 36 months")
  }
}

test "hours that are listed under a change aren't surely those of the months before it" {
  expect_outcome("{job}\nTransferred to ER in Jan 2022\n• Per diem", "Not settled, 1.2–24 months")
}

test "two changes that may have come in either order still give each part a name of its own" {
  found = converted("{job}\n• Moved to ER in 2021\n• Went PT in 2021")
  both = "“Moved to ER in 2021” and “Went PT in 2021”"
  expect found.positions.map(it => copy it.title)
    == ["before", "after 1 of", "after"].map(it => "ICU RN, Mercy Hospital, {it} {both}")
}
