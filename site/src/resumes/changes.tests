// A change of unit, title or hours within a job.
import ../corrected/sitting { Sitting }
import ../report/asking
import ../report/questions
import ../rules/requirement { Requirement }
import ./judging { converted, expect_outcome, outcome, this_month }

const job = "ICU RN, Mercy Hospital, Jan 2020 - Dec 2022"
const two_years = "ICU RN, Mercy Hospital, Jan 2020 - Dec 2021"

test "a dated move splits the job, so no answer gives all of it to one unit" {
  text = "{job}\n• Transferred to ER in Sep 2021"
  var it = Sitting(text)
  it.answer(0, :specialty(:icu))
  expect it.outcome() == "Not met, 20 months"
  expect_outcome(text, "Not met, 20 months")
  expect outcome(text, [:emergency]) == "Not met, 16 months"
  expect outcome(text, []) == "Met, 36 months"
}

test "a dated change of hours splits the job" {
  expect_outcome("{two_years}\n• Per diem since Jun 2020", "Not met, 5.9–16.4 months")
  expect_outcome("{two_years}\nPer diem since Jun 2020", "Not met, 5.9–16.4 months")
  expect_outcome("{two_years}\n• Went PT in 2021", "Not met, 15.6–23.8 months")
}

test "a late move doesn't count from the job's start" {
  expect_outcome("{job}\n• Transferred to ICU in Jan 2022", "Not settled, 12–36 months")
  expect_outcome("{job}\n• Promoted to RN in Jan 2022", "Not settled, 12–36 months")
  expect_outcome("{job}\n• Went full-time in Jan 2022", "Not settled, 13.2–36 months")
  expect_outcome("{job}\n• Worked as a CNA until Dec 2021", "Not met, 12 months")
  expect_outcome("{job}\n• Transferred from med-surg to ICU in Jan 2022", "Not met, 12 months")
}

fn asked(text: Str) -> List<Text> {
  found = converted(text)
  posting = Requirement { months: 24, specialties: [:icu] }
  questions.find(found.history, posting, this_month, false)
    .map(it => "{asking.wording(it, found.positions[it.job])}")
}

test "a change with no date splits nothing, and its doubt and its answer go for the whole job" {
  margin = each("\n• ", "\n")
  for line in [
    "Transferred to ER", "Transferred to ICU", "Went to the ER", "Promoted to RN",
    "First two years in med-surg", "Started in med-surg",
  ] {
    expect_outcome("{job}{margin}{line}", "Not settled, 0–36 months")
    expect asked("{job}{margin}{line}") == ["Which unit was it? The answer goes for the whole job."]
  }

  for (line, least) in [
    ("Went full-time", "1.8"), ("Went part-time", "10.8"), ("0.8 FTE at first", "28.8"),
  ] {
    expect outcome("{job}{margin}{line}", months: 30) == "Not settled, {least}–36 months"
  }

  for text in ["{job}{margin}Went part-time", "{job}, full-time, then per diem"] {
    expect asked(text) == ["How many hours a week? The answer goes for the whole job."]
  }

  expect asked("{job}, part-time") == ["How many hours a week, on average?"]
  expect outcome("{job}{margin}Transferred to ICU", []) == "Met, 36 months"
}

test "a new rank, a duty or another employer's line isn't a change in the job" {
  for line in [
    "Promoted to charge nurse in Jan 2022",
    "Promoted to ICU charge nurse",
    "Promoted to RN II in Jan 2022",
    "Preceptor since 2021",
    "Cared for patients transferred to the ICU",
    "Cared for patients who were\n  transferred to the ICU",
    "Started in the ICU as a new grad",
  ] {
    expect_outcome("{job}\n• {line}", "Met, 36 months")
  }

  for line in [
    "Floated to ER in 2021",
    "Transferred patients to the ER in 2021",
    "Transferred to ER at County Hospital in Sep 2021",
    "Transferred to ER in Sep 2024",
  ] {
    expect_outcome("{job}\n• {line}", "Not settled, 0–36 months")
  }
}
