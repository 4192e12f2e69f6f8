// A certificate or schooling that a job tells of.
import ../rules/specialty { Specialty }
import ../testing/choosing { pick }
import ../testing/judging { converted, expect_outcome, judged, outcome }

const job = "ICU RN, Mercy Hospital, Jan 2020 - Dec 2022"
const step_down = "Step-down RN, Mercy Hospital, Jan 2020 - Dec 2022"
const per_diem = "ICU RN, Mercy Hospital, per diem, Jan 2020 - Dec 2022"
const lpn = "LPN, Oak Manor, Jan 2020 - Dec 2022"

test "the unit that she's certified in isn't the job's" {
  for line in [
    "Became certified in critical care in Jan 2021",
    "Became a Certified Critical Care Nurse in Jan 2021",
    "Certified in critical care since Jan 2021",
  ] {
    expect_outcome("{step_down}\n• {line}", "Not met, 0 months")
    expect outcome("{step_down}\n• {line}", [:step_down]) == "Met, 36 months"
  }

  expect_outcome("{job}\n• Became certified in critical care in Jan 2022", "Met, 36 months")
}

test "the title that she's at school for isn't the job's" {
  expect outcome("{lpn}\n• Went back to school for my RN in Jan 2021", []) == "Not met, 0 months"
}

test "a school's hours split nothing, and only put the job's in doubt" {
  expect_outcome(
    "{per_diem}\n• Returned to school full-time in Jan 2021",
    "Not settled, 1.8–36 months",
  )

  for line in ["Returned to school part-time in Jan 2021", "Part-time student since 2021"] {
    expect outcome("{job}\n• {line}", months: 36) == "Not settled, 10.8–36 months"
  }
}

test "a real change on the same line still counts" {
  expect_outcome(
    "{step_down}\n• Transferred to ICU in Jan 2021 and became certified in critical care",
    "Met, 24 months",
  )

  expect outcome("{job}\n• Went part-time in Jan 2021 while in school", months: 36)
    == "Not met, 19.2–31.2 months"
  expect_outcome("{job}\nHalf time since Jan 2021 while in school", "Met, 24 months")
  expect_outcome("{job}\n• Went part-time for nursing school", "Not settled, 10.8–36 months")
}

test "a job that speaks of a certificate or of school is still a job" {
  for heading in [
    "Certified ICU Nurse, Mercy Hospital, DATES",
    "Mercy Hospital\n  Certified ICU Nurse, DATES",
    "ACLS certified ICU RN, Kaiser, DATES",
    "Mercy Hospital\nDATES\nCertified in BLS\nICU RN",
    "ICU RN, Mercy Hospital, DATES\n• Licensed as an RN, active license",
    "ICU RN certified in emergency nursing, Mercy Hospital, DATES",
    "ICU RN, Mercy Hospital, DATES (Certified Emergency Nurse)",
    "She was a certified ICU nurse at Mercy Hospital from DATES.",
    "After school she worked in the ICU at Kaiser from DATES.",
  ] {
    dated = heading.replace("DATES", "Jan 2020 - Dec 2022")
    expect_outcome("ER RN, Bay Hospital, 2015 - 2016\n\n{dated}", "Met, 36 months")
  }

  for title in ["Nursing Student", "CNA certified", "Certified Medical Assistant"] {
    expect_outcome("{title}, ICU, Mercy Hospital, Jan 2020 - Dec 2022", "Not met, 0 months")
  }
}

test "a student may have been what she was there, at the start of a job or with no other title" {
  for text in [
    "{job}\n• Nursing student, Jan - Dec 2020",
    "{job}\n• Nursing student until Dec 2020",
    "ICU, Mercy Hospital, Jan 2020 - Dec 2022\n• Took ER admissions\n• Student, Jan - Dec 2021",
  ] {
    expect_outcome(text, "Not settled, 0–36 months")
  }

  for line in ["Student since 2020", "BSN student, 2020 - 2021", "Graduate student, 2021 - 2022"] {
    expect_outcome("{job}\n• {line}", "Met, 36 months")
  }
}

test "a certified nursing assistant's is still a title, and so is a student's that she worked as" {
  for line in [
    "Became a certified nursing assistant in Jan 2022",
    "Worked as a certified surgical tech until Dec 2020",
    "Promoted from nursing student to RN in Jan 2021",
    "Student nurse, Jan - Dec 2020",
  ] {
    expect_outcome("{job}\n• {line}", "Met, 24 months")
  }
}

const headings: [Str] = [
  job,
  step_down,
  per_diem,
  lpn,
  "RN, Kaiser, Jan 2020 - Dec 2022",
  "Step-down RN\nJan 2020 - Dec 2022\nMercy Hospital",
  "Travel ICU RN, Aya Healthcare, Jan 2020 - Dec 2022",
]

const layouts: [Str] = ["JOB\n• LINE", "JOB\n    LINE", "JOB\nLINE", "JOB (LINE)"]

// Each has the wording for a start, and then for a time that goes on.
const dates: [(Str, Str)] = [
  (" in Jan 2021", " since Jan 2021"), (" in 2022", " since 2022"), ("", ""),
  (", Mar 2020", ", 2021 - present"),
]

const without_hours: [Str] = [
  "Became certified in UNIT AT",
  "Became board certified in UNIT nursing and in ACLS AT",
  "Became a Certified UNIT Nurse AT",
  "Became UNIT certified AT",
  "Became a certified EMT AT",
  "Certified in UNIT ON",
  "Got certified in UNIT AT",
  "Certified as a nurse educator ON",
  "Earned UNIT certification AT",
  "Started a UNIT course AT",
  "Went back to school for my RN AT",
  "Returned to school to become a nurse practitioner AT",
  "Started RN school AT",
  "Started an LPN-to-RN program AT",
  "Studying for my RN ON",
  "Became a nurse practitioner student AT",
]

const with_hours: [Str] = [
  "Returned to school HOURS AT",
  "Returned HOURS to school AT",
  "Went back to school, HOURS, for my RN AT",
  "Started graduate school HOURS AT",
  "Became a HOURS student AT",
  "In school HOURS ON",
]

data Choice { heading: u8, layout: u8, wording: u8, date: u8, detail: u8 }

fn Choice.line(self, wordings: [Str]) -> Text {
  (at, on) = dates[Int(@date) % dates.size]
  pick(wordings, @wording)
    .replace("UNIT", pick(["critical care", "Emergency", "Med/Surg"], @detail))
    .replace("HOURS", pick(["full-time", "part-time", "20 hrs/wk"], @detail))
    .replace(" AT", at)
    .replace(" ON", on)
}

fn Choice.job(self) -> Str { pick(headings, @heading) }

fn Choice.job_over(self, line: Str) -> Text {
  pick(layouts, @layout).replace("JOB", @job()).replace("LINE", line)
}

test "a certificate, or schooling that gives no hours, changes no job" (it: Choice) {
  text = it.job_over(it.line(without_hours))
  (found, plain) = (converted(text), converted(it.job()))
  expect (text, found.history, found.undated.size) == (text, plain.history, 0)
}

test "schooling splits nothing, never raises the least and never lowers the most" (it: Choice) {
  text = it.job_over(it.line(with_hours))
  expect (text, converted(text).positions.size) == (text, 1)
  for wanted in [[Specialty.icu].list(), [Specialty.step_down].list(), []] {
    (credit, plain) = (judged(text, wanted).credit, judged(it.job(), wanted).credit)
    expect (text, credit) == (text, credit.hull(plain))
  }
}

test "a change means the same beside a certificate or schooling" (it: Choice, is_first: Bool) {
  change = pick(["transferred to the PACU", "went per diem", "was promoted to RN"], it.heading / 8)
  study = Choice { ..it, date: 2 }.line(without_hours)
  line = if is_first { "{study} and {change} in Jan 2021" } else { "{change} in Jan 2021; {study}" }
  text = "{it.job()}\n• {line}"
  expect (text, converted(text).history)
    == (text, converted("{it.job()}\n• {change} in Jan 2021").history)
}
