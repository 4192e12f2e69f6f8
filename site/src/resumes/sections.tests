// Which parts of a résumé are work.
import ./judging { converted, expect_outcome }

const summary = "PROFESSIONAL SUMMARY\nICU nurse since 2015."
const job = "ICU RN, Mercy Hospital, Jan 2020 - Dec 2023"

test "work begins after a summary, under any heading about work" {
  for heading in [
    "HEALTHCARE EXPERIENCE",
    "Healthcare Experience",
    "Travel Assignments",
    "Related Experience",
    "Professional Background",
  ] {
    expect_outcome("{summary}\n\n{heading}\n{job}", "Met, 48 months")
  }
}

test "the jobs after one job's own skills are counted, and volunteering isn't" {
  text = """
    EXPERIENCE
    ICU RN, Mercy Hospital, Jan 2022 - Dec 2022
    Skills:
    - Vents, CRRT
    ICU RN, County Hospital, Jan 2020 - Dec 2021

    VOLUNTEER EXPERIENCE
    ICU RN, Harbor Hospital, Jan 2018 - Dec 2019
    """
  expect_outcome(text, "Met, 36 months")
  expect converted(text).skipped.map(it => (it.line, it.reason))
    == [(4, :other_section), (8, :other_section)]
}
