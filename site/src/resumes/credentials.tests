// Licenses and degrees that are written like an RN's job.
import ./judging { expect_nursing, year }

test "a license or a degree isn't a job" {
  lines = [
    "RN, Texas BON, 2019 - present",
    "Registered Nurse, Florida (multi-state), 2019 - present",
    "Registered Nurse, Texas, valid 06/2019 - 06/2027",
    "Registered Nurse, Commonwealth of Virginia, 2019 - present",
  ]
  for line in lines {
    expect_nursing("{year}\n\nLICENSES\n{line}", "Not met, 12 months", [5])
  }

  expect_nursing("{year}\n\nLICENSES\n{lines.join("\n")}", "Not met, 12 months", [5, 6, 7, 8])

  degree = "Registered Nurse, Chamberlain, Aug 2016 - May 2019"
  expect_nursing("{year}\n\nEDUCATION\n{degree}", "Not met, 12 months", [5])
}

test "a license isn't a job even after a job under the same heading" {
  for job in ["ICU RN, Kaiser Permanente", "RN, County Hospital"] {
    section = "Certifications:\n- ACLS\n{job}, Jan 2018 - Dec 2019\nRN, Texas BON, 2017 - present"
    expect_nursing("{year}\n{section}", "Met, 36 months", [4, 6])
  }
}
