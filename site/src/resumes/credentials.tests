// Licenses and degrees that are written like an RN's job.
import ../stages/finding { Reason }
import ../testing/choosing { pick }
import ../testing/judging { expect_nursing, expect_set_aside, outcome, year }

test "a license or a degree isn't a job" {
  lines = [
    "RN, Texas BON, 2019 - present",
    "Registered Nurse, Florida (multi-state), 2019 - present",
    "Registered Nurse, Texas, valid 06/2019 - 06/2027",
    "Registered Nurse, Commonwealth of Virginia, 2019 - present",
  ]
  for line in lines {
    expect_nursing("{year}\n\nLICENSES\n{line}", "Not met, 12 months", [5])
  }

  expect_nursing("{year}\n\nLICENSES\n{lines.join("\n")}", "Not met, 12 months", [5, 6, 7, 8])

  degree = "Registered Nurse, Chamberlain, Aug 2016 - May 2019"
  expect_nursing("{year}\n\nEDUCATION\n{degree}", "Not met, 12 months", [5])
}

test "a license isn't a job even after a job under the same heading" {
  for job in ["ICU RN, Kaiser Permanente", "RN, County Hospital"] {
    section = "Certifications:\n- ACLS\n{job}, Jan 2018 - Dec 2019\nRN, Texas BON, 2017 - present"
    expect_nursing("{year}\n{section}", "Met, 36 months", [4, 6])
  }
}

const headings: [Str] = [
  "LICENSES", "Licensure", "Certifications:", "Licenses & Certifications", "Credentials",
  "Education", "Academic Background", "Nursing License", "State Licenses", "Education and Training",
]

const titles: [Str] = ["RN", "Registered Nurse", "Professional Nurse"]

const issuers: [Str] = [
  "Texas", "Texas BON", "Florida (multi-state)", "unrestricted", "Commonwealth of Virginia",
  "District of Columbia", "in good standing", "#884213, NLC", "Chamberlain", "Galen, Louisville",
  "Western Governors University", "evening cohort, part-time",
]

const periods: [Str] = ["2019 - present", "valid 06/2019 - 06/2027", "since 2016", "2016"]

const layouts: [Str] = [
  "TITLE, ISSUER, DATES",
  "- TITLE, ISSUER, DATES",
  "DATES: TITLE, ISSUER",
  "TITLE\nISSUER\nDATES",
  "\nISSUER\nTITLE, DATES",
  "TITLE, ISSUER, DATES\n  - Part-time",
  "TITLE, ISSUER, DATES\nPediatric Advanced Life Support",
  "Neonatal Resuscitation Program\nTITLE, ISSUER, DATES",
]

data Credential { title: u8, issuer: u8, period: u8, layout: u8 }

fn Credential.written(self, layout: Str) -> Text {
  layout
    .replace("TITLE", pick(titles, @title))
    .replace("ISSUER", pick(issuers, @issuer))
    .replace("DATES", pick(periods, @period))
}

// Each of these is 24 months of nursing, and names a unit, a hospital or an agency.
const jobs: [Str] = [
  "ICU RN, Kaiser Permanente, Jan 2014 - Dec 2015\n",
  "RN, County Hospital, Jan 2014 - Dec 2015\n- Full-time, nights\n",
  "RN, Aya, Jan 2014 - Dec 2015\n",
  "RN, Kaiser, Jan 2014 - Dec 2015\nEmergency Department\n",
  "ER RN\nKaiser, Jan 2014 - Dec 2015\n",
  "County Hospital\nRN, Jan 2014 - Dec 2015\n",
  "County Hospital\n  RN, Jan 2014 - Dec 2015\n",
  "Jan 2014 - Dec 2015\nRegistered Nurse\nCounty Hospital\n",
]

const reasons: [Reason] = [:other_section, :credential, :no_workplace]

test "no license or degree changes a figure, however it's written" (
  heading: u8,
  job: u8,
  first: Credential,
  others: List<Credential>,
) {
  added = ([first] + others).map(it => it.written(pick(layouts, first.layout))).join("\n")
  title = "{year}\n\n{pick(headings, heading)}\n"
  for above in ["{title}", "{title}{pick(jobs, job)}\n"] {
    expect_set_aside(above, added, "", reasons)
  }
}

test "a job keeps its months with a license right above or below it" (
  heading: u8,
  job: u8,
  license: Credential,
) {
  (title, added) = ("{year}\n\n{pick(headings, heading)}\n", license.written(layouts[0]))
  expect outcome("{title}{pick(jobs, job)}", specialties: []) == "Met, 36 months"
  expect_set_aside(title, added, pick(jobs, job), reasons)
  expect_set_aside("{title}{pick(jobs, job)}", added, "", reasons)
}

const kaiser = "RN, Kaiser, Jan 2018 - Dec 2019"

test "a job that names only its employer is set aside under those headings, and no others" {
  expect_nursing("{year}\n\nLICENSES\n{kaiser}", "Not met, 12 months", [5])
  expect_nursing("{year}\nLicenses: {kaiser}", "Not met, 12 months", [3])
  expect_nursing("{year}\n\nActive RN License\n\n{kaiser}", "Met, 36 months", [4])
  for heading in ["Licenses and Work History", "Awards", "Skills", "School Nurse Experience"] {
    expect_nursing("{year}\n\n{heading}\n{kaiser}", "Met, 36 months", [])
  }
}

test "the list ends at the next heading, and not at a name or a certificate" {
  above = "{year}\n\nLicenses\nER RN, Bay Hospital, Jan - Jun 2010"
  for heading in ["Related Experience", "Career Highlights", "Where I've Been"] {
    expect outcome("{above}\n\n{heading}\n{kaiser}", specialties: []) == "Met, 42 months"
  }

  for line in ["CMSRN", "\nCPR", "\nGalen", "\nNew York", "\nBasic Life Support\n"] {
    expect outcome("{above}\n{line}\n{kaiser}", specialties: []) == "Not met, 18 months"
  }
}

test "a license doesn't begin work for the lines below it" {
  below = "RN, Texas BON, 2019 - present\nBay Hospital, ER, Jan 2018 - Dec 2019"
  expect_nursing("{year}\n\nLICENSES\n{below}", "Not met, 12 months", [5, 6])
}

test "a job among licenses keeps its hours, its leave and its placements" {
  for job in [
    "ICU RN, Kaiser, Jan 2018 - Dec 2019\n- Went part-time in 2019",
    "ICU RN, Kaiser, Jan 2018 - Dec 2019\n- Per diem while in school, 2019",
    "ICU RN, Kaiser, Jan 2018 - Dec 2019\nMaternity leave, Mar - Jun 2019",
    "Travel RN, Aya, Jan 2018 - Dec 2019\n- Banner, Jan - Mar 2018",
    "RN, Lumen, Jan 2018 - Dec 2019\n- Mercy Hospital, Jan - Mar 2018",
  ] {
    expect (job, outcome("Certifications:\n- ACLS\n{job}", specialties: []))
      == (job, outcome(job, specialties: []))
  }
}

test "a degree's clinicals don't make it an agency" {
  degree = "Registered Nurse, Chamberlain, 2016 - 2019\n- Mercy Hospital ICU, Jan - May 2019"
  expect_nursing("{year}\n\nEDUCATION\n{degree}", "Not met, 12 months", [5, 6])
  expect_nursing("{year}\n\nEducation and Training\n{degree}", "Not met, 12 months", [5, 6])
}

test "a license on several lines is set aside whole" {
  above = "{year}\n\nLicensure\n{jobs[0]}\n"
  for added in [
    "unrestricted\nRN, valid 06/2019 - 06/2027",
    "Galen, Louisville\nProfessional Nurse, 2016 - 2019",
    "Professional Nurse\n#884213, NLC\n2019 - present",
    "evening cohort, part-time\nRN, 2016 - 2019",
  ] {
    expect_set_aside(above, added, "", reasons)
  }
}
