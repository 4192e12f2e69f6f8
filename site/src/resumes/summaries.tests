// Sentences that sum up a career, where no "Summary" heading is over them.
import ../stages/finding { Reason }
import ../testing/choosing { pick }
import ../testing/judging { expect_nursing, expect_set_aside, outcome, year }

const job = "ICU RN, Mercy Hospital, Jan 2020 - Dec 2020"

test "an opening sentence isn't a job" {
  expect_nursing("ICU nurse since 2015, looking for a new role.\n\n{year}", "Not met, 12 months", [
    1,
  ])
  expect_nursing("Summary: ICU nurse since 2015.\n\n{year}", "Not met, 12 months", [1])
  expect_nursing("Summary: ICU nurse since 2015.\n\n{job}", "Not met, 12 months", [1])
}

test "a position above the first heading counts, and so do notes with no heading" {
  expect_nursing("County Hospital, ER, Jan 2021 - Dec 2021\n\n{year}", "Met, 24 months", [])
  expect_nursing("She worked in the ICU at Mercy from Jan 2020 to Dec 2021.", "Met, 24 months", [])
}

const sentences: [Str] = [
  "ICU nurse since 2015, looking for a new role.",
  "Critical care RN with ten years at Mercy Hospital.",
  "I have been an ER nurse since 2012",
  "Experienced ICU RN, 2015 - present, seeking a day shift",
  "Worked in the ICU from 2012 to 2015. Then the ER from 2015 to 2019.",
  "Compassionate ICU nurse since 2015\nwho thrives under pressure.",
  "Dedicated nurse with a calm manner and a long record in\nICU, 2015 - present.",
  "She worked ICU 2015-2019.",
  "Experienced ICU RN since 2015!",
  "Hardworking ICU nurse, 2015 - present.",
  "- Travel nurse with Aya since 2018.",
  "ICU nurse since 2015",
  "Experienced critical care RN since May 2012",
]

const tops: [Str] = [
  "",
  "Ana Ruiz, RN\n",
  "Ana Ruiz\nPortland\n\n",
  "SKILLS\n- Vents\n\n",
  "County Hospital, ER, Jan 2021 - Dec 2021\n- Worked part-time for the whole of the year.\n\n",
  "ER RN, County Hospital, Jan 2021 - Dec 2021\n\n",
]

const work_headings: [Str] = [
  "EXPERIENCE",
  "\nWork History",
  "Healthcare Experience",
  "\nRelated experience",
  "\nTravel Assignments:",
  "\nLicenses and Work History",
]

const reasons: [Reason] = [:other_section, :summary]

test "no sentence above the first heading on work changes a figure" (
  top: u8,
  heading: u8,
  first: u8,
  others: List<u8>,
) {
  added = ([first] + others).map(it => "{pick(sentences, it)}").join("\n")
  expect_set_aside(pick(tops, top), added, "{pick(work_headings, heading)}\n{job}", reasons)
}

const history = """
  Ana Ruiz
  EXPERIENCE
  ER RN
  County Hospital, Jan 2021 - Dec 2021
  - Part-time
  Aya, Jan 2019 - Dec 2019
  Mercy ICU, 13 weeks

  Mercy Hospital, ICU, Jan 2018 - Dec 2018
  """

test "no line that's labeled as a summary changes a figure, wherever it is" (
  label: u8,
  words: u8,
  place: u8,
) {
  added = pick(
    [
      "Summary: ",
      "PROFILE: ",
      "- Objective: ",
      "Professional Summary: ",
      "Career objective: ",
      "Summary of Qualifications: ",
    ],
    label,
  ) + pick(sentences + [job, "a job to grow in"], words)
  lines = history.lines().map(it => "{it}\n")
  at = Int(place) % (lines.size + 1)
  expect_set_aside(lines[..at].join(""), added, lines[at..].join(""), reasons)
}

test "a position above the first heading counts as it would with no heading" {
  for position in [
    "ER nurse, County Hospital, Jan 2021 - Dec 2021.",
    "ER nurse, Kaiser, Jan 2021 - Dec 2021.",
    "ER RN at County Hospital, Jan 2021 - Dec 2021.",
    "ER RN, Center for Women at County Hospital, Gary, IN, from Jan 2021 to Dec 2021",
    "ER RN at County Hospital, Jan 2021 - Dec 2021\nprovided care for adults.",
    "ER RN at County Hospital in Portland\nJan 2021 - Dec 2021",
    "ER RN\nCounty Hospital\nFrom Jan 2021 to Dec 2021.",
    "ER RN, County Hospital, Jan 2021 - Dec 2021\n- Worked per diem for most of the year.",
    "ER RN, County Hospital, Jan 2021 - Dec 2021\nWas on leave from Mar to Jun 2021.",
    "Travel RN, Aya, Jan 2021 - Dec 2021\n- Placed at Bay Hospital from Jan to Mar 2021.",
  ] {
    expect (position, outcome("{position}\n\n{year}", specialties: []))
      == (position, outcome("{position}\n\n{job}", specialties: []))
  }
}

test "notes count unless a heading on work is below them" {
  notes = "She worked in the ER at County from Jan 2021 to Dec 2021."
  expect_nursing("{year}\n{notes}", "Met, 24 months", [])
  expect_nursing("{notes}\n\n{job}\n\nWants night work", "Met, 24 months", [])
  expect_nursing("{notes}\n\n{job}\n\nWants night work\n\nMember, AACN, 2018", "Met, 24 months", [
    7,
  ])
  expect_nursing(
    "{notes}\n\nStrong ER background\n\n{notes.replace("2021", "2020")}",
    "Met, 24 months",
    [],
  )
  expect_nursing("{notes}\n\n{job}\n\nEDUCATION\nBSN, 2016", "Met, 24 months", [6])
}

test "a summary isn't a job for having a longer label, or no period" {
  expect_nursing("Professional Summary: ICU nurse since 2015.\n{job}", "Not met, 12 months", [1])
  expect_nursing("ICU nurse since 2015\n{year}", "Not met, 12 months", [1])
  expect_nursing("ICU nurse since 2025\nBay Hospital\n{year}", "Met, 25–36 months", [])
}
