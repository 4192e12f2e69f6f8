// Histories that go through most of the stages at once, as a recruiter sees them on the page.
import test_tabs { BrowserTab, css, open_blank_tab, role }
import ./testing/reading_back {
  add, ask_for, correct, in_use, open_for_24, outcome, paste_over, press, specialties,
}

with test_tabs

// README.md shows this one.
const traveler = """
  Travel ICU RN, Aya Healthcare, Jan 2023 - Dec 2024
    - Mercy Hospital, Jan - Jun 2023
    - County Hospital, ER, Jul 2023 - Dec 2024
  Step-down RN, Bay Hospital, summer 2019 - Dec 2022
  • Transferred to ICU in Jan 2021
  • Went half time in Jul 2022
  """

const job = "ICU RN, Mercy Hospital, Jan 2020 - Dec 2022"

fn not_counted(tab: BrowserTab) -> List<Text> { tab.texts(css(".skipped .said")) }

test "an agency's placements and a job's changes are added up by specialty" {
  set_time_limit(120s)
  tab = open_for_24(traveler)
  expect outcome(tab) == "Met 27 months"
  expect specialties(tab)
    == ["ICU 27 27", "Emergency 18 18", "Step-down 17 19", "All nursing 62 64"]
  tab.type(css(".posting select"), "In the last 5 years")
  expect outcome(tab) == "Not met 13 months"
}

test "an answer and three corrections each move the figures in turn" {
  set_time_limit(120s)
  tab = open_for_24(traveler)
  ask_for(tab, "36")
  add(tab, "Counts at half", "Step-down")
  expect outcome(tab) == "Not settled 35.5–36.5 months"
  expect tab.texts(css(".open h3")) == ["Which was the first month?"]
  expect tab.texts(css(".open .about"))[0].starts_with("Step-down RN, Bay Hospital")
  expect tab.texts(css(".stakes")) == ["Met if Jun 2019 to Jul 2019. Not met if Aug 2019."]

  tab.click(css(".choices > button", text: "Jul 2019"))
  expect outcome(tab) == "Met 36 months"
  bay = "Step-down RN, Bay Hospital"
  correct(tab, "{bay}, “Went half time in Jul 2022” (line 6)", [("Hours", "24 h a week")])
  expect outcome(tab) == "Met 36.6 months"
  correct(tab, "{bay}, “Transferred to ICU in Jan 2021” (line 5)", [("Start", "Jul 2021")])
  expect outcome(tab) == "Not met 33.6 months"
  press(tab, "Correct County Hospital, ER (line 3)")
  tab.click("Leave it out")
  expect outcome(tab) == "Not settled 33.6–51.6 months"
  expect tab.texts(css(".open h3")) == ["How many hours a week, between the listed placements?"]
  expect tab.stored(:session, "candidate") == saved_candidate
  expect tab.stored(:local, "postings") == saved_postings
}

// These are what the page saved in January 2027, at the end of the test above. Don't update them.
const saved_candidate = `{"text":"`
  + traveler.replace("\n", `\n`)
  + `",`
  + `"answers":[{"position":"0 Transferred to ICU in Jan 2021\nStep-down RN, Bay Hospital, summer 2019 - Dec 2022",`
  + `"fact":{"start":24234}}],`
  + `"corrections":[{"position":">0+0+ Step-down RN, Bay Hospital, summer 2019 - Dec 2022\nWent half time in Jul 2022",`
  + `"change":{"hours":{"weekly":24}}},`
  + `{"position":">0+0+ Step-down RN, Bay Hospital, summer 2019 - Dec 2022\nTransferred to ICU in Jan 2021",`
  + `"change":{"dates":{"start":{"low":24258,"high":24258},"end":{"low":24269,"high":24269}}}},`
  + `{"position":"0 County Hospital, ER, Jul 2023 - Dec 2024","change":"leave_out"}]}`

const saved_postings = `{"postings":[{"months":36,"specialties":["icu"],"at_half":["step_down"]},`
  + `{"months":12,"specialties":["med_surg","telemetry"],"at_half":[]},`
  + `{"months":24,"specialties":["emergency"],"at_half":[]}]}`

test "what an earlier page saved opens with its answer and its corrections in use" {
  set_time_limit(120s)
  tab = open_blank_tab()
  tab.store(:session, "candidate", saved_candidate)
  tab.store(:local, "postings", saved_postings)
  tab.visit("/")
  expect outcome(tab) == "Not settled 33.6–51.6 months"
  expect in_use(tab) == "3 corrections are in use."
  expect tab.texts(css(".answers li > span"))
    == ["Step-down RN, Bay Hospital, before “Transferred to ICU in Jan 2021”: began Jul 2019"]
}

test "a job under Skills is quoted, and is split at its change once it's counted" {
  set_time_limit(120s)
  tab = open_for_24("""
    EXPERIENCE
    ER RN, County Hospital, Jan 2018 - Dec 2019

    SKILLS
    ICU RN, Jan 2020 - Dec 2022
    • Became certified in oncology in Jan 2021
    • Went half time in Jan 2022
    • Left for an ER position
    """)
  expect outcome(tab) == "Not met 0 months"
  expect tab.texts(css(".posting .said"))
    == ["Line 5 “ICU RN, Jan 2020 - Dec 2022” isn't in a section on work."]

  press(tab, "Count it: ICU RN, Jan 2020 - Dec 2022 (line 5)")
  expect outcome(tab) == "Met 30 months"
  expect tab.texts(css(".positions tbody .source small")) == ["Line 2", "Line 5", "Line 7"]
  expect specialties(tab) == ["ICU 30 30", "Emergency 24 24", "All nursing 54 54"]
  expect not_counted(tab)
    == ["Line 6 “Became certified in oncology in Jan 2021” reads as a note on the job above."]
}

test "a line that only hints at a move puts the unit in doubt, and a duty doesn't" {
  set_time_limit(120s)
  tab = open_for_24(job)
  for (line, expected) in [
    ("Transferred to ER at County Hospital", "Not settled 0–36 months"),
    ("Switched to PACU during the surge", "Not settled 0–36 months"),
    ("Initially floated to med-surg", "Not settled 0–36 months"),
    ("Reassigned beds in the ER", "Met 36 months"),
    ("Decreased ER boarding times", "Met 36 months"),
  ] {
    paste_over(tab, "{job}\n• {line}")
    expect (line, outcome(tab)) == (line, "{expected}")
  }
}

test "a line below a repeated heading is about the original" {
  set_time_limit(120s)
  jobs = "{job}\nER RN, County Hospital, Jan 2018 - Dec 2019\n{job}"
  tab = open_for_24("{jobs}\n• Transferred to PACU in Jan 2021")
  expect outcome(tab) == "Not met 12 months"
  expect specialties(tab)[..3].sorted() == ["Emergency 24 24", "ICU 12 12", "PACU 24 24"]
  expect not_counted(tab) == ["Line 3 “{job}” repeats an earlier position."]
  expect outcome(open_for_24("{jobs}\n• Left in 2022 for a home health job")) == "Met 36 months"
}

test "a promotion leaves the unit open, at half credit and after a change of hours" {
  set_time_limit(120s)
  promoted = "{job}\n• Promoted to assistant nurse manager in Jan 2021"
  expect outcome(open_for_24("{promoted}\n• Went half time in Jan 2022"))
    == "Not settled 12–30 months"
  tab = open_for_24(promoted)
  add(tab, "Counts at half", "Other nursing")
  expect outcome(tab) == "Met 24–36 months"
}

test "an LPN's school and next job split nothing, and her promotion and hours do" {
  set_time_limit(120s)
  tab = open_for_24("""
    LPN, Oak Manor, Jan 2019 - Dec 2022
    • Went back to school for my RN in Jan 2019
    • Promoted to RN in Jan 2021
    • Went half time in Jan 2022
    • Left for an ICU position
    """)
  tab.press_in("In any of these specialties", "backspace")
  expect outcome(tab) == "Not met 18 months"
  expect tab.texts(css(".positions tbody .source small")) == ["Line 1", "Line 3", "Line 4"]
}
