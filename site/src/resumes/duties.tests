// The lines below a job's heading.
import ../testing/choosing { pick }
import ../testing/judging { converted, expect_outcome, judged, outcome }

const job = "ICU RN, Mercy Hospital, Jan 2020 - Dec 2021"

test "duties aren't read as hours" {
  bullets = [
    "- Charge nurse as needed",
    "- Coordinated with PT/OT",
    "- Managed intermittent dialysis",
    "- Took on-call shifts for the ECMO team",
  ]
  for bullet in bullets { expect_outcome("{job}\n{bullet}", "Met, 24 months") }
  expect_outcome("{job}\n{bullets.join("\n")}", "Met, 24 months")
}

test "a line about hours alone gives the hours, and any other lowers only the least" {
  expect_outcome("{job}\n- Worked as needed", "Not met, 1.2–14.4 months")
  expect_outcome("{job}\n- Went PT in 2021", "Not met, 15.6–23.8 months")
  expect_outcome("{job}\n- Relief charge PRN", "Not settled, 1.2–24 months")
}

const headings: [Str] = [
  job,
  "ICU RN\nMercy Hospital\nJan 2020 - Dec 2021",
  "Mercy Hospital, ICU, Jan 2020 - Dec 2021",
  "RN, Kaiser, Jan 2020 - Dec 2021",
  "Travel ICU RN, Aya, Jan 2020 - Dec 2021",
  "ICU RN, Mercy Hospital, 2018 - 2021, per diem\n- Went part-time in 2019",
]

// These say nothing of how much the nurse worked.
const plain_duties: [Str] = [
  "Charge nurse as needed",
  "On-call for the ECMO team",
  "Assisted with codes as needed",
  "Intermittent catheterizations",
  "Monitored PT/INR",
  "Referrals to OT, speech and PT",
  "Rounded with the pharmacist",
  "Oriented new tech hires",
  "Worked with a respiratory therapist",
  "PCA and epidural management",
  "PCA super user",
  "Made student assignments",
  "Teaches student nurses",
  "Intern teaching",
  "On call for hospital codes",
  "Floats to other hospital units as needed",
]

// These may leave the least in doubt.
const doubtful_duties: [Str] = [
  "Relief charge PRN", "Taught classes 4 hrs/wk", "Scheduled the part-time staff",
  "Responded to ER codes", "Covered for a manager on leave", "Took transfers from a 20-bed ER",
  "ER throughput committee",
]

// A paste from a PDF often loses its bullets.
const margins: [Str] = ["- ", "  • ", "  ", ""]

test "a duty never lowers the most, so it can't turn a verdict into Not met" (
  heading: u8,
  margin: u8,
  duties: List<(u8, Bool)>,
) {
  (above, indent) = (pick(headings, heading), pick(margins, margin))
  var text = "{above}"
  for (duty, is_dated) in duties {
    text.add("\n{indent}{pick(plain_duties + doubtful_duties, duty)}")

    // With dates and no indent, a line is a job of its own.
    if is_dated and not indent.is_empty() { text.add(", Jan 2020 - Dec 2021") }
  }

  expect judged(text).credit.high >= judged(above).credit.high
}

test "a duty that says nothing of hours changes neither its job nor the next" (
  heading: u8,
  margin: u8,
  duty: u8,
) {
  (above, below) = (pick(headings, heading), "ICU RN\nBay Hospital\nJan 2010 - Dec 2010")
  line = "{pick(margins, margin)}{pick(plain_duties, duty)}"
  expect_outcome("{above}\n{line}\n{below}", outcome("{above}\n{below}"))
}

test "a line about nothing but hours and shifts gives the hours" (margin: u8) {
  for line in ["As needed", "As needed, nights", "Status: per diem", "PRN, 12-hour night shifts"] {
    expect_outcome("{job}\n{pick(margins, margin)}{line}", "Not met, 1.2–14.4 months")
  }
}

test "the end of a duty that wraps isn't a line about hours" {
  expect_outcome("{job}\n- Served as charge nurse and preceptor\n  as needed", "Met, 24 months")
}

test "PT beside overtime is still part-time, and a heading's hours are never in doubt" {
  expect_outcome("{job}\n- PT, no OT", "Not settled, 7.2–24 months")
  expect_outcome("{job}, as needed", "Not met, 1.2–14.4 months")
  expect_outcome("ICU RN, Jan 2020 - Dec 2021\nMercy Hospital, on call", "Not met, 1.2–14.4 months")
  expect_outcome("ICU RN, Jan 2020 - Dec 2021\nKaiser (on call)", "Not met, 1.2–14.4 months")
  expect_outcome("Per diem ICU nurse\nKaiser\nJan 2020 - Dec 2021", "Not met, 1.2–14.4 months")
}

test "two duties in a row don't make a placement" {
  duties = "  Responded to ER codes\n  On call for hospital codes, Jan 2020 - Dec 2021"
  expect_outcome("Travel ICU RN, Aya, Jan 2020 - Dec 2021\n{duties}", "Met, 24 months")
}

test "a job's note isn't lost to the leave or the spell on the line above it" {
  expect_outcome("{job}\n- Maternity leave, Mar - Apr 2021\n- Part-time", "Not met, 6.6–22 months")
  spell = "- Charge nurse, Jan - Dec 2020"
  expect_outcome("{job}\n{spell}\n- Went part-time in 2021", "Not met, 15.6–23.8 months")
  expect_outcome("{job}\n{spell}\n- Moved to the ER in 2021", "Not met, 12–23 months")
}

test "a leave or a spell that's put above a job's note never raises the least" (heading: u8) {
  note = each("Per diem", "Went PT in 2021", "Relief charge PRN", "Transferred to the ER")
  for (margin, line) in [
    ("- ", "Charge nurse, Mar - Apr 2021"),
    ("  • ", "RN preceptor, 2020"),
    ("- ", "Medical leave, Mar - Apr 2021"),
    ("  ", "Took 2 months of leave"),
    ("", "Maternity leave, Mar - Apr 2021"),
  ] {
    // The last heading's dates are vague, and a spell may rightly show that it lasted longer.
    above = "{pick(headings[..headings.size - 1], heading)}\n{margin}"
    (without, with_line) = ("{above}{note}", "{above}{line}\n{margin}{note}")
    least = judged(with_line).credit.low
    expect (with_line, least) == (with_line, min(least, judged(without).credit.low))
  }
}

const unnamed = "RN, Mercy Hospital, Jan 2020 - Dec 2021"

test "a duty that speaks of beds and an ICU doesn't make the job an ICU's" {
  for duty in [
    "Coordinated bed placement for the ICU",
    "Transferred patients to a 20-bed ICU",
    "400-bed hospital with a busy ICU",
  ] {
    expect_outcome("{unnamed}\n- {duty}", "Not settled, 0–24 months")
  }
}

test "a job that began in another unit or role wasn't all an ICU RN's" {
  for line in ["Started in med-surg", "Started as a CNA", "Promoted from patient care tech"] {
    expect_outcome("{job}\n- {line}", "Not settled, 0–24 months")
  }
}

test "a note makes a unit sure just when it gives the size of the nurse's own" {
  unit = each("24-bed ICU", "24 bed surgical ICU", "12-bed Level I trauma ICU")
  for (note, is_hers) in [
    ("UNIT", true),
    ("Cared for patients in a UNIT", true),
    ("Charge nurse on a busy UNIT", true),
    ("Assigned to a UNIT", true),
    ("Busy UNIT in a 400-bed hospital", true),
    ("Escorted patients to the UNIT", false),
    ("Took admissions from a busy UNIT", false),
    ("Worked next to the UNIT", false),
    ("Hospital with a UNIT", false),
    ("Ordered supplies for the UNIT", false),
    ("Kept a bed free, and called the UNIT", false),
  ] {
    expected = if is_hers { "Met, 24 months" } else { "Not settled, 0–24 months" }
    expect_outcome("{unnamed}\n- {note.replace("UNIT", unit)}", expected)
  }
}

test "no note that she began elsewhere leaves all of the months sure" {
  before = each("in the ER", "on telemetry", "as an LPN", "as a nurse extern")
  for opener in ["Started", "Began", "Hired", "Initially worked", "Originally"] {
    expect_outcome("{job}\n- {opener} {before}", "Not settled, 0–24 months")
  }
}
