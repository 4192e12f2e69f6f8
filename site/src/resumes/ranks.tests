// A nurse's title within the job of an LPN or an aide.
import ../rules/credit
import ../rules/earning { Target }
import ../rules/range { Range }
import ../rules/specialty { Specialty }
import ../testing/choosing { pick }
import ../testing/judging { converted, expect_outcome, outcome }
import ../testing/sitting { Sitting }

const lpn = "LPN, Oak Manor, Jan 2020 - Dec 2022"
const any_nursing: [Specialty] = []

test "an LPN who's put in charge isn't surely an RN" {
  expect_outcome(
    "{lpn}\n• Promoted to charge nurse in Jan 2021",
    "Not settled, 0–24 months",
    any_nursing,
  )
  expect_outcome(
    "{lpn}\n• Charge nurse, Jan 2021 - Dec 2022",
    "Not settled, 0–24 months",
    any_nursing,
  )
  expect_outcome(
    "CNA, Oak Manor, Jan 2019 - Dec 2022\n• Promoted to LPN in Jan 2020\n• Promoted to charge nurse in Jan 2021",
    "Not settled, 0–24 months",
    any_nursing,
  )
}

test "nor is she with the same title beside her own, with hours of its own or with no date" {
  for text in [
    "LPN Charge Nurse, Oak Manor, Jan 2021 - Dec 2022\n• Promoted to charge nurse in Jan 2022",
    "{lpn} (charge nurse since Jan 2021)",
    "LPN, Oak Manor, Jan 2021 - Dec 2022\n• Promoted to charge nurse",
  ] {
    expect_outcome(text, "Not settled, 0–24 months", any_nursing)
  }

  expect_outcome(
    "LPN, ICU, Mercy Hospital, Jan 2020 - Dec 2022\n• Staff nurse, 0.5 FTE, Jan 2021 - Dec 2022",
    "Not met, 0–12 months",
    any_nursing,
  )
}

test "a nurse's job that's beside an LPN's, and not within it, is an RN's" {
  other = "ICU Nurse, Mercy Hospital, Jan 2021 - Dec 2022"
  expect_outcome("{lpn}\n{other}", "Met, 24 months", any_nursing)
  expect_outcome("LPN, Aya Healthcare, Jan 2020 - Dec 2022\n{other}", "Met, 24 months", any_nursing)
}

test "a placement of an RN's agency is an RN's, whatever its first note speaks of" {
  agency = "Travel RN, Aya, Jan 2021 - Dec 2022\n  Mercy Hospital, Jan 2021 - Dec 2022"
  expect_outcome("{agency}\n    Served as a mentor to a new tech", "Met, 24 months", any_nursing)
}

test "once she's an RN, a later rank takes nothing away" {
  for lines in [
    "• Promoted to RN in Jan 2021\n• Promoted to charge nurse in Jan 2022",
    "• Promoted to RN in Jan 2021\n• Charge nurse, Jan 2022 - Dec 2022",
    "• RN, Jan 2021 - Dec 2021\n• Charge nurse, Jan 2022 - Dec 2022",
  ] {
    expect_outcome("{lpn}\n{lines}", "Met, 24 months", any_nursing)
  }

  expect_outcome(
    "{lpn}\n• Promoted to RN in Jan 2021\n• Promoted to charge nurse",
    "Met, 24–36 months",
    any_nursing,
  )
  expect outcome("{lpn}\n• Promoted to RN in 2021\n• Promoted to charge nurse in 2021", [], 12)
    == "Met, 13–24 months"
}

test "the recruiter may say that she was an RN, by an answer or a correction" {
  text =
    "{lpn}\n• {each("Promoted to charge nurse in Jan 2021", "Charge nurse, Jan 2021 - Dec 2022")}"
  var answered = Sitting(text), corrected = Sitting(text)
  answered.answer(1, :specialty(:long_term_care))
  corrected.correct(2, :specialty([:long_term_care]))
  expect answered.outcome([]) == "Met, 24 months" and corrected.outcome([]) == "Met, 24 months"
}

type Title = other | nurse | rn

table titles(title: Title) -> List<Text> {
  :other => ["LPN", "CNA", "Licensed Practical Nurse"]
  :nurse => ["charge nurse", "Staff Nurse", "ICU nurse", "nurse manager", "Wound Care Nurse"]
  :rn    => ["RN", "Registered Nurse", "charge RN", "R.N.", "RN case manager"]
}

const headings: [Str] = [
  "LPN, Oak Manor, DATES",
  "CNA, ICU, Mercy Hospital, DATES",
  "Licensed Vocational Nurse\nOak Manor\nDATES",
  "LPN Experience\nOak Manor, DATES",
  "LPN, Aya Healthcare, DATES",
]

// A title is hers for a year, and is written as a change or as a dated role.
data Step { title: Title, name: u8, is_a_role: Bool }

test "a month of an LPN's job is sure just when the job says that she had become an RN" (
  heading: u8,
  steps: [Step; 3],
  is_reversed: Bool,
) {
  // An agency's own months are never sure once it lists a placement, so there each step is one.
  job = pick(headings, heading).replace("DATES", "Jan 2020 - Dec 2023")
  var lines = List<Text>()
  for index, step in steps {
    (names, year) = (titles(step.title), 2021 + index)
    name = names[Int(step.name) % names.size]
    is_a_role = step.is_a_role or job.contains("Aya")
    lines.push(
      if is_a_role { "{name}, Jan - Dec {year}" } else { "Promoted to {name} in Jan {year}" }
    )
  }

  if is_reversed { lines.reverse() }
  text = "{job}\n• {lines.join("\n• ")}"
  history = converted(text).history
  in_june = [2020, 2021, 2022, 2023].map(year => credit.in_month(history, 12 * year + 5, Target {
    wanted: specialty.nursing,
  }))

  expect (text, in_june[0].low) == (text, 0)
  for index, step in steps {
    expected = match step.title {
      :other => Range.exactly(0)
      _ if steps[..index + 1].any(it => it.title == :rn) => Range.exactly(1000)
      else => Range(0, 1000)
    }

    expect (text, index, in_june[index + 1]) == (text, index, expected)
  }
}
