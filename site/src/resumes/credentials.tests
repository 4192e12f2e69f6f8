// Licenses and degrees that are written like an RN's job.
import ./judging { expect_nursing, expect_set_aside, outcome, pick, year }

test "a license or a degree isn't a job" {
  lines = [
    "RN, Texas BON, 2019 - present",
    "Registered Nurse, Florida (multi-state), 2019 - present",
    "Registered Nurse, Texas, valid 06/2019 - 06/2027",
    "Registered Nurse, Commonwealth of Virginia, 2019 - present",
  ]
  for line in lines {
    expect_nursing("{year}\n\nLICENSES\n{line}", "Not met, 12 months", [5])
  }

  expect_nursing("{year}\n\nLICENSES\n{lines.join("\n")}", "Not met, 12 months", [5, 6, 7, 8])

  degree = "Registered Nurse, Chamberlain, Aug 2016 - May 2019"
  expect_nursing("{year}\n\nEDUCATION\n{degree}", "Not met, 12 months", [5])
}

test "a license isn't a job even after a job under the same heading" {
  for job in ["ICU RN, Kaiser Permanente", "RN, County Hospital"] {
    section = "Certifications:\n- ACLS\n{job}, Jan 2018 - Dec 2019\nRN, Texas BON, 2017 - present"
    expect_nursing("{year}\n{section}", "Met, 36 months", [4, 6])
  }
}

const headings: [Str] = [
  "LICENSES", "Licensure", "Certifications:", "Licenses & Certifications", "Credentials",
  "Education", "Academic Background", "Nursing License", "State Licenses", "Education and Training",
]

const titles: [Str] = ["RN", "Registered Nurse", "Professional Nurse"]

const issuers: [Str] = [
  "Texas", "Texas BON", "Florida (multi-state)", "unrestricted", "Commonwealth of Virginia",
  "District of Columbia", "in good standing", "#884213, NLC", "Chamberlain", "Galen, Louisville",
  "Western Governors University", "evening cohort, part-time",
]

const periods: [Str] = ["2019 - present", "valid 06/2019 - 06/2027", "since 2016", "2016"]

const layouts: [Str] = [
  "TITLE, ISSUER, DATES",
  "- TITLE, ISSUER, DATES",
  "DATES: TITLE, ISSUER",
  "TITLE\nISSUER\nDATES",
  "\nISSUER\nTITLE, DATES",
  "TITLE, ISSUER, DATES\n  - Part-time",
  "TITLE, ISSUER, DATES\nPediatric Advanced Life Support",
  "Neonatal Resuscitation Program\nTITLE, ISSUER, DATES",
]

data Credential { title: u8, issuer: u8, period: u8, layout: u8 }

fn Credential.written(self, layout: Str) -> Text {
  layout
    .replace("TITLE", pick(titles, @title))
    .replace("ISSUER", pick(issuers, @issuer))
    .replace("DATES", pick(periods, @period))
}

// Each of these is 24 months of nursing, and names a unit, a hospital or an agency.
const jobs: [Str] = [
  "ICU RN, Kaiser Permanente, Jan 2014 - Dec 2015\n",
  "RN, County Hospital, Jan 2014 - Dec 2015\n- Full-time, nights\n",
  "RN, Aya, Jan 2014 - Dec 2015\n",
  "RN, Kaiser, Jan 2014 - Dec 2015\nEmergency Department\n",
  "ER RN\nKaiser, Jan 2014 - Dec 2015\n",
  "County Hospital\nRN, Jan 2014 - Dec 2015\n",
  "County Hospital\n  RN, Jan 2014 - Dec 2015\n",
  "Jan 2014 - Dec 2015\nRegistered Nurse\nCounty Hospital\n",
]

test "no license or degree changes a figure, however it's written" (
  heading: u8,
  job: u8,
  first: Credential,
  others: List<Credential>,
) {
  added = ([first] + others).map(it => it.written(pick(layouts, first.layout))).join("\n")
  title = "{year}\n\n{pick(headings, heading)}\n"
  for above in ["{title}", "{title}{pick(jobs, job)}\n"] {
    expect_set_aside(above, added, "", [:other_section, :credential])
  }
}

test "a job keeps its months with a license right above or below it" (
  heading: u8,
  job: u8,
  license: Credential,
) {
  (title, added) = ("{year}\n\n{pick(headings, heading)}\n", license.written(layouts[0]))
  expect outcome("{title}{pick(jobs, job)}", specialties: []) == "Met, 36 months"
  expect_set_aside(title, added, pick(jobs, job), [:other_section, :credential])
  expect_set_aside("{title}{pick(jobs, job)}", added, "", [:other_section, :credential])
}
