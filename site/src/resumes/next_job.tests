// A line that says what job she left for.
import ../testing/choosing { pick }
import ../testing/judging { converted, expect_outcome, outcome }
import ../testing/sitting { Sitting, dates, month }

const job = "ICU RN, Mercy Hospital, Jan 2020 - Dec 2022"

test "the job that she left for isn't read into this one" {
  for line in [
    "Left in 2022 for a home health job",
    "Left for a part-time job in 2022",
    "Left for an ER position",
  ] {
    expect_outcome("{job}\n• {line}", "Met, 36 months", months: 36)
  }
}

test "it's a change if it names the unit that she left, or can't be when the job ended" {
  for (line, expected) in [
    ("Left the ICU for the ER in 2022", "Not met, 24–35 months"),
    ("Left for the ER from the ICU in 2022", "Not met, 24–35 months"),
    ("Left for an ER position in 2021", "Not met, 12–23 months"),
    ("Left for an ER position in Nov 2022", "Not met, 34 months"),
    ("Left a CNA job for an RN position in 2022", "Not met, 1–12 months"),
    ("Left for the ER, then returned to the ICU in 2022", "Not met, 1–12 months"),
  ] {
    expect_outcome("{job}\n• {line}", expected, months: 36)
  }
}

test "the next job still counts where the line gives its dates" {
  for next in [
    "Left for an ICU job at County Hospital, Jan - Dec 2023",
    "Left for County Hospital ICU\nJan - Dec 2023",
  ] {
    expect (next, outcome("{job}\n{next}")) == (next, "Met, 48 months")
  }
}

test "it goes by the job's end as that's been corrected" {
  var it = Sitting("{job}\n• Left for an ER position in Dec 2021")
  expect it.outcome() == "Not met, 23 months"

  it = Sitting("ICU RN, Mercy Hospital\n• Left for an ER position in Dec 2021")
  it.correct(1, dates(month(2020, 1), month(2021, 12)))
  expect it.outcome() == "Met, 24 months"
  it.correct(1, dates(month(2020, 1), month(2022, 12)))
  expect it.outcome() == "Not met, 23 months"
}

// Each may end in December 2022. The line goes at the mark.
const histories: [Str] = [
  "{job}@",
  "ICU RN, Mercy Hospital, per diem, 2020 - 2022@",
  "LPN, Oak Manor, Jan 2020 - Dec 2022@",
  "ICU RN\nMercy Hospital\nJan 2020 - Dec 2022@\nRN\nBay Hospital\nJan - Dec 2023",
  "ICU RN, Mercy Hospital, Jan - Jun 2018 and Jan 2020 - Dec 2022@",
  "Travel ICU RN, Aya Healthcare, Jan 2020 - Dec 2022@",
  "{job}@\n• Transferred to PACU in Jan 2021\n• Charge nurse, Jan - Dec 2020",
]

const leavings: [Str] = [
  "Left WHEN for NEXT",
  "Left for NEXT WHEN",
  "She left WHEN to take NEXT",
  "Left the hospital for NEXT WHEN",
  "Left my full-time job WHEN for NEXT",
  "Resigned WHEN for NEXT",
  "Dec 2022: left for NEXT",
]

const next_jobs: [Str] = [
  "an ER position", "a home health job", "a part-time job", "a full-time ICU job", "an RN position",
  "a per diem job at Kaiser", "a Med/Surg position at County Hospital", "a nurse educator role",
]

data Choice { history: u8, layout: u8, leaving: u8, next: u8, when: u8 }

test "a line about the job that she left for changes no job, with no date or the last month's" (
  it: Choice,
) {
  line = pick(leavings, it.leaving)
    .replace("NEXT", pick(next_jobs, it.next))
    .replace(
      " WHEN",
      pick(["", " in 2022", " in Dec 2022", " in late 2022", " (12/2022)"], it.when),
    )
  history = pick(histories, it.history)
  layouts = ["\n• LINE", "\nLINE", "\n    LINE", " (LINE)"]
  text = history.replace("@", pick(layouts, it.layout).replace("LINE", line))
  (found, plain) = (converted(text), converted(history.replace("@", "")))
  expect (text, found.history, found.undated.size) == (text, plain.history, 0)
}
