import test_tabs { css }
import ../testing/reading_back { ask_for, open_with, outcome, specialties }

with test_tabs

const history = """
  Ana Ruiz
  Travel RN, Aya, 2020 - 2021
    - Mercy CVICU, summer 2020 (13 weeks)
  RN, Banner Hospital, Jan 2018 - fall 2019, part-time
  BSN, 2016
  """

test "each position is shown as it was read, beside its own words" {
  tab = open_with(history)
  expect tab.texts(css(".positions td span")) == [
    "Travel RN, Aya", "Jan–Dec 2020 to Jan–Dec 2021", "ICU or Other nursing",
    "0–40 h a week between placements",
    "Mercy CVICU", "Jun 2020 to Aug 2020", "ICU", "full time",
    "RN, Banner Hospital", "Jan 2018 to Sep–Nov 2019", "Unit not stated", "12–32 h a week",
  ]
  expect tab.texts(css(".positions td small"))[4..8]
    == ["Line 3", "“summer 2020”, “13 weeks”", "“CVICU”", "assumed"]
  expect tab.texts(css(".positions .placed span")) == ["Mercy CVICU"]
}

test "a job with a unit but no title is counted, and marked as assumed to be an RN's" {
  tab = open_with("Mercy Hospital, ICU, Jan 2020 - Dec 2021")
  ask_for(tab, "24")
  expect outcome(tab) == "Met 24 months" and tab.is_visible("RN assumed")
  tab.type("Paste a work history", "RN, Mercy Hospital, ICU, Jan 2020 - Dec 2021")
  expect outcome(tab) == "Met 24 months" and not tab.is_visible("RN assumed")
}

test "the stages say what they did, and the words that they read are marked" {
  tab = open_with(history)
  expect tab.texts(css(".stages li"))
    == ["Found 3 positions", "Nested 1 placement", "Mapped 1 of 3 units", "Weighted 1 part-time"]
  expect tab.texts(css(".layers .ink-dates"))
    == ["2020 - 2021", "summer 2020", "13 weeks", "Jan 2018 - fall 2019"]
  expect tab.texts(css(".layers .ink-hours")) == ["part-time"]
}

test "dates on two lines are marked on both, and later lines keep their numbers" {
  tab = open_with("RN, Mercy\nStart date: 01/2020\nEnd date: 12/2021, ICU\n\nBSN, 2016")
  expect tab.texts(css(".layers .ink-dates")) == ["Start date: 01/2020", "End date: 12/2021"]
  expect tab.texts(css(".layers .ink-unit")) == ["ICU"]
  expect tab.texts(css(".positions td span"))
    == ["RN, Mercy, ICU", "Jan 2020 to Dec 2021", "ICU", "full time"]
  expect tab.texts(css(".skipped li button.link")) == ["Line 5"]
}

test "a duty's words aren't shown as hours unless they were read as hours" {
  tab = open_with("ICU RN, Mercy, 2020 - 2021\n- Charge nurse as needed\n- PT/OT rounds PRN")
  expect tab.texts(css(".layers .ink-hours")) == ["PRN"]
  expect tab.texts(css(".positions td span")).last() == "2–40 h a week"
}

test "a line that isn't counted is listed with the reason, and leads back to the text" {
  tab = open_with(history)
  expect tab.texts(css(".skipped .said")) == [
    "Line 1 “Ana Ruiz” names no job.",
    "Line 5 “BSN, 2016” reads as a degree, a license or an award.",
  ]
  tab.click("Line 5")
  expect tab.is_focused("Paste a work history")
}

test "a summary, a membership and a license are each listed with their own reason" {
  tab = open_with("""
    ICU nurse since 2015.

    EXPERIENCE
    ICU RN, Mercy Hospital, Jan 2020 - Dec 2020
    Member, AACN, 2018 - present
    - Chapter lead, 2019
    Certifications:
    ER RN, Kaiser, Jan - Jun 2018
    RN, Texas BON, 2017 - present
    """)
  expect specialties(tab) == ["ICU 12 12", "Emergency 6 6", "All nursing 18 18"]
  expect tab.texts(css(".skipped .said")) == [
    "Line 1 “ICU nurse since 2015.” reads as part of a summary.",
    "Line 5 “Member, AACN, 2018 - present” reads as a membership or a seat on a committee, and has no RN's title.",
    "Line 6 “Chapter lead, 2019” is under a line that isn't counted.",
    "Line 9 “RN, Texas BON, 2017 - present” is under licenses, certifications or education, and names no unit, hospital or agency.",
  ]
}

test "Baylor stays in an employer's name, and is marked as hours only where it may be" {
  tab = open_with("ICU RN, Baylor Scott & White, Jan - Dec 2020\nER RN, Baylor, Jan - Dec 2021")
  expect tab.texts(css(".positions td span")) == [
    "ICU RN, Baylor Scott & White", "Jan 2020 to Dec 2020", "ICU", "full time",
    "ER RN, Baylor", "Jan 2021 to Dec 2021", "Emergency", "12–40 h a week",
  ]
  expect tab.texts(css(".layers .ink-hours")) == ["Baylor"]
}

test "a long history has a row for every position" {
  tab = open_with("")
  jobs = List.filled_by(40, at => "ICU RN, Jan-Dec {1980 + at}")
  tab.paste("Paste a work history", jobs.join("\n"))
  expect tab.count(css(".positions td button.link")) == 40
}

test "each position is listed below the one that it's under" {
  tab = open_with("ER RN, 2019 - 2022\nICU RN, 2020 - 2023\nLeave, Mar - May 2021")
  expect tab.texts(css(".positions tbody td:first-child div > span"))
    == ["ER RN", "Leave, from ER RN", "ICU RN", "Leave, from ICU RN", "Leave"]
}
