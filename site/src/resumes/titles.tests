// Whose work a job was.
import ../testing/choosing { pick }
import ../testing/judging { converted, expect_outcome, judged }
import ../wording/vocabulary

test "a therapist's or a PCA's years in an ICU earn nothing" {
  text = """
    Respiratory Therapist, ICU, Mercy Hospital, Jan 2016 - Dec 2017
    PCA, ICU, Mercy Hospital, Jan 2018 - Dec 2019
    ICU RN, Mercy Hospital, Jan 2020 - Dec 2020
    """
  expect_outcome(text, "Not met, 12 months")
}

const dates = "Jan 2020 - Dec 2021"

const other_titles: [Str] = [
  "Aide", "Certified nursing assistant", "LPN", "PCA", "Patient Care Associate",
  "Respiratory Therapist", "Occupational therapist", "Physiotherapist", "Clinical Pharmacist",
  "Registrar", "Health Unit Coordinator", "Senior Preceptorship", "Student Nurse Preceptorship",
  "Student RN", "Student Mentor", "Registered respiratory therapist",
]

const rn_titles: [Str] = [
  "RN", "Registered Nurse", "RN Preceptor", "RN and student preceptor", "Student Nurse Preceptor",
  "RN, preceptor for student nurses", "RN Preceptorship Coordinator", "RN (led the preceptorship)",
  "RN, PCA pump trainer",
]

// Each is a way to give a title to two years in an ICU.
const layouts: [Str] = [
  "TITLE, ICU, Mercy Hospital, {dates}",
  "ICU TITLE, Mercy Hospital, {dates}",
  "TITLE\nMercy Hospital, ICU\n{dates}",
  "Mercy Hospital, ICU, {dates}\nTITLE",
  "TITLE, Aya, {dates}\n  - Mercy Hospital ICU, {dates}",
  "TITLE\n  - Mercy Hospital ICU, {dates}",
  "Title: TITLE\nEmployer: Mercy Hospital\nCity: Portland\nUnit: ICU\n{dates}",
  "ER RN, Bay Hospital, 2022 - 2023\nTITLE\nMercy Hospital, ICU, {dates}",
]

test "a title that isn't an RN's earns nothing, however the job is laid out" (
  title: u8,
  layout: u8,
) {
  text = pick(layouts, layout).replace("TITLE", pick(other_titles, title))
  expect_outcome(text, "Not met, 0 months")
}

test "such a title doesn't help to meet a posting from below the heading, either" (title: u8) {
  for margin in ["  ", "- ", "- Served as a "] {
    text = "Mercy Hospital, ICU, {dates}\n{margin}{pick(other_titles, title)}"
    expect judged(text).credit.low == 0
  }
}

test "an RN loses nothing, even one who precepts" (title: u8, layout: u8) {
  text = pick(layouts, layout).replace("TITLE", pick(rn_titles, title))
  expect_outcome(text, "Met, 24 months")
}

test "precepting isn't taken out of the RN's job that it's under" {
  for line in [
    "Preceptor",
    "Preceptorship program, 2021",
    "Preceptor for student nurses, {dates}",
    "Student preceptorship coordinator, {dates}",
  ] {
    expect_outcome("ICU RN, Mercy Hospital, {dates}\n- {line}", "Met, 24 months")
  }
}

fn assumed(text: Str) -> List<Bool> {
  converted(text).positions.map(it => it.mapping.is_rn_assumed)
}

test "RN work is assumed where there's a unit and no title, the job's own or its agency's" {
  expect assumed("Dietitian, ICU, Mercy Hospital, {dates}") == [true]
  expect assumed("Aya, {dates}\n- Mercy ICU, 2020\n- ER RN, Banner, 2021") == [false, true, false]
  expect assumed("Travel RN, Aya, {dates}\n- Mercy ICU, 2020") == [false, false]
  for title in ["Nurse Manager, ICU", "School nurse", "PCA, ICU", "Acme"] {
    expect (title, assumed("{title}, {dates}")) == (title, [false])
  }
}

test "an aide's or an LPN's years earn nothing when the title has periods" {
  for title in ["C.N.A.", "L.P.N.", "Surgical Technologist"] {
    expect_outcome("{title}, ICU, Mercy Hospital, {dates}", "Not met, 0 months")
  }

  expect_outcome("Nurse Intern, ICU, Mercy Hospital, {dates}", "Not settled, 0–24 months")
}

test "every title of three letters means the same with periods" {
  for title, term in vocabulary.terms {
    if term != :other_role or title.size != 3 { continue }
    dotted = title.upper_ascii().bytes.map(letter => "{Char(letter)}.").join("")
    expect_outcome("{dotted}, ICU, Mercy Hospital, {dates}", "Not met, 0 months")
  }
}

test "no job under a heading on LPN work earns an RN's months" {
  text = """
    LPN EXPERIENCE
    ICU, Mercy Hospital, Jan 2016 - Dec 2017
    ICU, County Hospital, Jan 2018 - Dec 2019

    RN EXPERIENCE
    ICU, Harbor Hospital, Jan 2020 - Dec 2020
    """
  expect_outcome(text, "Not met, 12 months")
}

const section_headings: [Str] = [
  "LPN Experience", "CNA WORK HISTORY", "Nursing Assistant Experience:", "Experience as an LPN",
  "Employment (Respiratory Therapist)", "ICU Tech Positions", "LPN Assignments:", "LVN Roles",
]

const next_headings: [Str] = [
  "RN EXPERIENCE",
  "Experience",
  "Acute Care Experience",
  "Registered Nurse Positions",
  "RN Roles",
]

// Each is a year in an ICU, with no title.
const untitled: [Str] = [
  "ICU, NAME, Jan - Dec YEAR",
  "- NAME ICU, Jan - Dec YEAR",
  "NAME, ICU\nJan - Dec YEAR\n",
  "NAME\n  ICU, Jan - Dec YEAR",
  "Aya, Jan - Dec YEAR\n\nAssignments:\n  - NAME ICU, Jan - Dec YEAR",
]

test "a section's title is that of each job in it that has none, and of no other" (
  heading: u8,
  next: u8,
  layout: u8,
  has_own_title: [Bool; 3],
) {
  job = pick(untitled, layout).replace("NAME", "Mercy Hospital")
  var text = "{job.replace("YEAR", "2010")}\n\n{pick(section_headings, heading)}"
  for at, is_an_rn in has_own_title {
    text.add(
      "\n{job.replace("YEAR", "{2012 + 2 * at}").replace("ICU", if is_an_rn { "ICU RN" } else { "ICU" })}"
    )
  }

  text.add("\n\n{pick(next_headings, next)}")
  for year in ["2020", "2022"] { text.add("\n{job.replace("YEAR", year)}") }
  months = 36 + 12 * has_own_title.count(it => it)
  expect_outcome(text, "Met, {months} months")
}

test "a section's title reaches no job above it, and is kept from an RN's agency elsewhere" {
  lpn = "LPN Experience\nICU, Mercy Hospital, 2016 - 2017\nICU, Bay Hospital, Jan - Dec 2020"
  expect_outcome("ICU, Harbor Hospital, Jan - Dec 2022\n{lpn}", "Not met, 12 months")
  expect_outcome("{lpn}\n\nRN Experience\nICU RN, Aya, 0.5 FTE, {dates}", "Not met, 12 months")
}

test "under a heading with both kinds of title, a job with none counts only toward the most" {
  jobs = "ICU, Mercy Hospital, Jan - Dec 2018\nICU, Bay Hospital, Jan - Dec 2019"
  expect_outcome("RN and LPN Experience\n{jobs}", "Not settled, 0–24 months")
  agency = "ICU RN, Aya, {dates}\nMercy Hospital, Jan - Dec 2020"
  expect_outcome("RN and LPN Experience\n{agency}", "Not settled, 12–24 months")
}

test "a remark about other work gives no title to the jobs below it" {
  expect_outcome("Has CNA experience\n\nICU, Mercy Hospital, {dates}", "Met, 24 months")
}
