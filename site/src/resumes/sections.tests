// Which parts of a résumé are work.
import ../testing/choosing { pick }
import ../testing/judging { converted, expect_outcome }

const summary = "PROFESSIONAL SUMMARY\nICU nurse since 2015."
const job = "ICU RN, Mercy Hospital, Jan 2020 - Dec 2023"

test "work begins after a summary, under any heading about work" {
  for heading in [
    "HEALTHCARE EXPERIENCE",
    "Healthcare Experience",
    "Travel Assignments",
    "Related Experience",
    "Professional Background",
  ] {
    expect_outcome("{summary}\n\n{heading}\n{job}", "Met, 48 months")
  }
}

test "the jobs after one job's own skills are counted, and volunteering isn't" {
  text = """
    EXPERIENCE
    ICU RN, Mercy Hospital, Jan 2022 - Dec 2022
    Skills:
    - Vents, CRRT
    ICU RN, County Hospital, Jan 2020 - Dec 2021

    VOLUNTEER EXPERIENCE
    ICU RN, Harbor Hospital, Jan 2018 - Dec 2019
    """
  expect_outcome(text, "Met, 36 months")
  expect converted(text).skipped.map(it => (it.line, it.reason))
    == [(4, :other_section), (8, :other_section)]
}

// Each of these is 48 months in an ICU.
const layouts: [Str] = [
  job,
  "- {job}",
  "Staff ICU RN, Mercy Hospital, Jan 2020 - Dec 2023.",
  "ICU RN at Kaiser Permanente, 01/2020 - 12/2023",
  "ICU RN, Texas Health, Jan 2023 - present",
  "ICU RN, BSN, University of Utah, Jan 2020 - Dec 2023",
  "Certified ICU Nurse\nMercy Hospital\nJan 2020 - Dec 2023",
  "Jan 2020 - Dec 2023\nRegistered Nurse, ICU\nKaiser Permanente",
  "Kaiser Permanente\nICU RN, Jan 2020 - Dec 2023",
  "Mercy Hospital\n  ICU RN, Jan 2020 - Dec 2023",
]

const unpaid_headings: [Str] = [
  "Volunteering",
  "Volunteer Experience",
  "Community Volunteer Work",
  "Volunteer Activities",
  "Volunteer Experience & Service",
  "Volunteering Abroad",
  "Clinical Rotations",
  "Student Rotation Experience",
]

const work_headings: [Str] = [
  "Experience", "Related experience", "Acute Care Work", "Hospital Employment", "Job History",
  "Professional Background", "Recent Assignments", "Emergency and Critical Care Experience",
  "Summary of Experience", "Licenses and Work History",
]

const other_headings: [Str] = [
  "Summary",
  "Skills",
  "Education",
  "Licenses",
  "Certifications",
  "Awards",
  "Academic Background",
  "Career Highlights",
  "Where I've Been",
  "Hospital Roles",
  "Work Experience (10 years)",
  "Nursing Experience and Other Related Work Since Graduation",
]

// Whatever may come above a heading. None of it is work.
const openings: [Str] = [
  "Ana Ruiz",
  summary,
  "Profile\nICU nurse at Mercy Hospital since 2015.",
  "Experience Summary\nDedicated ICU nurse at Mercy Hospital from 2010 to 2016, skilled in\nvents.",
  "Skills:\nVents, telemetry, dialysis",
  "Education\nRN to BSN, Western Governors University, 2012 - 2016",
  "Educational Background\nRN Diploma, Mercy Hospital School of Nursing, 2010 - 2013",
  "Education\nMSN, Critical Care Nurse Specialist, Duke University, 2012 - 2016",
  "Education\nRegistered Nurse Program, Mercy Hospital, 2012 - 2016",
  "Objective\nHardworking ICU nurse, 2015 - present.",
  "Licenses\nRegistered Nurse, Oregon, 2015 - present\nRN, Texas Board of Nursing, 2016 - present",
  "Certifications\nCritical Care Registered Nurse (CCRN), AACN, 2015 - present",
  "Volunteering\nICU RN, Harbor Hospital, Jan 2010 - Dec 2015",
  "Clinical Rotations\nICU RN, Harbor Hospital, Jan 2010 - Dec 2015",
]

type Style = plain | capitals | colon

// A history in which `heading` is over `section`.
fn under(opening: u8, heading: Str, style: Style, section: Str) -> Text {
  styled = match style {
    :plain => "{heading}"
    :capitals => heading.upper_ascii()
    :colon => "{heading}:"
  }

  "{pick(openings, opening)}\n\n{styled}\n{section}"
}

test "an RN's job is counted under any heading but volunteering or rotations, and nothing else is" (
  opening: u8,
  heading: u8,
  style: Style,
  layout: u8,
) {
  text = under(opening, pick(work_headings + other_headings, heading), style, pick(layouts, layout))
  expect_outcome(text, "Met, 48 months")
  expect converted(text).positions.filter(it => it.kind != :heading).size == 1
}

test "under a heading about work, a job needs no title" (opening: u8, heading: u8, style: Style) {
  section = "Mercy Hospital, ICU, Jan 2020 - Dec 2023"
  expect_outcome(under(opening, pick(work_headings, heading), style, section), "Met, 48 months")
}

test "nothing is counted under volunteering or rotations" (
  opening: u8,
  heading: u8,
  style: Style,
  layout: u8,
) {
  section = "{pick(layouts, layout)}\nSkills:\n- Vents\nICU RN, Bay Hospital, 2016 - 2019"
  text = under(opening, pick(unpaid_headings, heading), style, section)
  expect converted(text).segments == []
}

test "work doesn't begin again without an RN's title, an employer, a start and an end" {
  for line in [
    "Mercy Hospital, ICU, Jan 2020 - Dec 2023",
    "ICU RN, Jan 2020 - Dec 2023",
    "Staff ICU RN, Mercy Hospital, 2020",
    "ICU RN, Mercy Hospital, Jan 2020 -",
    "Critical Care Registered Nurse (CCRN), AACN, 2015 - present",
    "Registered Nurse, State of Oregon, 2015 - present",
  ] {
    expect_outcome("SKILLS\n- Vents\n{line}", "Not met, 0 months")
  }
}

test "a summary's sentences and a license stay set aside, even after a job" {
  expect_outcome("SUMMARY\n{job}\nICU nurse since 2015.", "Met, 48 months")
  expect_outcome("SUMMARY\n\nStrong ICU background\nICU nurse since 2015.", "Not met, 0 months")
  expect_outcome("SUMMARY\nCalm.\nStrong Work Ethic\nICU nurse since 2015.", "Not met, 0 months")
  expect_outcome("LICENSES\n{job}\nRN, Oregon, 2015 - present", "Met, 48 months")
}

test "a heading is known without a blank line above it, or by its capitals" {
  untitled = "Mercy Hospital, ICU, Jan 2020 - Dec 2023"
  expect_outcome("{summary}\nRelated experience\n{untitled}", "Met, 48 months")
  expect_outcome("VOLUNTEER\nFood bank, 2019\nCareer Highlights\n{job}", "Met, 48 months")
  expect_outcome("VOLUNTEER\nFood bank, 2019\n\nCRITICAL CARE\n{job}", "Met, 48 months")
  expect_outcome("VOLUNTEER\nFood bank, 2019\n\nRed Cross\n{job}", "Not met, 0 months")
  expect_outcome("VOLUNTEER\n\nRelief Work, Haiti, 2019\n\n{job}", "Not met, 0 months")
}

test "a list of skills isn't part of the heading below it" {
  expect_outcome("Skills:\nVents, telemetry\n{job}", "Met, 48 months")
}

test "a heading about work still gives its unit, or gathers an agency's list" {
  expect_outcome("ICU EXPERIENCE\nRN, Mercy Hospital, Jan 2020 - Dec 2023", "Met, 48 months")
  expect_outcome("Aya, Jan-Dec 2020\n\nAssignments:\nMercy ICU, 13 weeks", "Not met, 3–12 months")
}
