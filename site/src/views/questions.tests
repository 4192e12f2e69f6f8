import test_tabs { BrowserTab, css, open_tab, role }
import ../testing/reading_back { ask_for, open_with, outcome, specialties }

with test_tabs

fn stakes(tab: BrowserTab) -> List<Text> { tab.texts(css(".stakes")) }

fn choose(tab: BrowserTab, question: Int, answer: Str) {
  tab.click(css(".open > li:nth-child({question}) .choices > button", text: answer))
}

test "a question says which answers would settle it, and an answer does" {
  tab = open_with("ICU RN, Mercy, summer 2019 - Dec 2020")
  ask_for(tab, "18")
  expect tab.texts(css(".open h3")) == ["Which was the first month?"]
  expect stakes(tab) == ["Met if Jun 2019 to Jul 2019. Not met if Aug 2019."]
  expect tab.texts(css(".choices > .is-met")) == ["Jun 2019", "Jul 2019"]

  choose(tab, 1, "Jul 2019")
  expect outcome(tab) == "Met 18 months" and specialties(tab)[0] == "ICU 18 18"
  expect tab.texts(css(".standing")) == ["18 of the 18 needed"]
  expect tab.texts(css(".answers li > span")) == ["ICU RN, Mercy: began Jul 2019"]
  expect stakes(tab) == []

  tab.click("Take back ICU RN, Mercy: began Jul 2019")
  expect outcome(tab) == "Not settled 17–19 months"
}

test "hours that have no button are in the menu" {
  tab = open_with("ICU RN, Jan 2019 - Aug 2020, part-time")
  ask_for(tab, "15")

  // Twenty months at 30 of 40 hours are fifteen.
  expect stakes(tab) == ["Met if 30 h to 32 h. Not met if 12 h to 29 h."]
  tab.click("Other")
  tab.click(css("[role=menuitem]", text: "29 h"))
  expect outcome(tab) == "Not met 14.5 months"
}

test "an unknown unit is asked about, with the likely answers first" {
  tab = open_with("RN, 4 West, Jan 2018 - Dec 2021\n- Cared for tele patients")
  expect stakes(tab) == ["Met if ICU. Not met if anything but ICU."]
  expect tab.texts(css(".choices > button")) == ["ICU", "Telemetry", "Other"]
}

test "where no one answer settles it, each says how far it could go" {
  tab = open_with("ICU RN, summer 2019 - early 2020")
  ask_for(tab, "10")
  expect stakes(tab) == ["Not met if Jan 2020 to Feb 2020.", "Not met if Aug 2019."]
  ask_for(tab, "7")
  expect stakes(tab) == ["Met if Feb 2020 to Apr 2020.", "Met if Jun 2019 to Jul 2019."]
  tab.type("Paste a work history", "ICU RN, 2019 - 2020")
  ask_for(tab, "14")
  expect stakes(tab) == ["Not met if Dec 2019.", "Not met if Jan 2020."]
  tab.type("Paste a work history", "ICU RN, 2019 - 2020\nICU RN, 2022 - 2023")
  ask_for(tab, "20")
  expect stakes(tab)[0] == "Could add 11 months to the least."
}

test "a double click answers only one question" {
  tab = open_with("ICU RN, 2019 - 2020\nICU RN, 2022 - 2023")
  ask_for(tab, "26")
  tab.double_click(css(".open > li:nth-child(1) .choices > button", text: "Feb 2019"))
  expect tab.count(css(".answers li")) == 1
}

test "an answer outlasts edits to other lines, but not to its own" {
  tab = open_with("ICU RN, summer 2019 - Dec 2020")
  ask_for(tab, "18")
  choose(tab, 1, "Jun 2019")
  tab.focus("Paste a work history")
  tab.press("ctrl+end")
  tab.paste("Paste a work history", "\n\nER RN, 2015")
  expect outcome(tab) == "Met 19 months"
  tab.type("Paste a work history", "ICU RN, summer 2019 - Nov 2020")
  tab.type("Paste a work history", "ICU RN, summer 2019 - Dec 2020")
  expect outcome(tab) == "Not settled 17–19 months"
}

test "missing and backward dates are asked for" {
  tab = open_with("ICU RN at Banner\nICU RN, Mercy, 2021 - 2019")
  expect tab.texts(css(".open h3"))
    == ["When did it begin and end?", "These dates run backward. What should they be?"]
  tab.click("See 2 questions")
  expect tab.is_focused(css("#questions"))
  tab.click("Edit line 2")
  expect tab.is_focused("Paste a work history")
}

test "a leave that may be from either of two jobs is asked about" {
  tab = open_with(
    "ER RN, per diem, 2019 - 2022\nICU RN, Jan 2020 - Dec 2021\nLeave, Mar - May 2021"
  )
  ask_for(tab, "24")
  expect tab.texts(css(".open h3")) == ["Which was the last month away from this job?"]
  expect stakes(tab) == ["Met if no leave. Not met if Mar 2021 to May 2021."]
  choose(tab, 1, "No leave")
  expect outcome(tab) == "Met 24 months"
  tab.click("Take back Leave, from ICU RN: no leave from this job")
  choose(tab, 1, "May 2021")
  expect outcome(tab) == "Not met 21 months"
}

test "a part-time job that may be another's second title is asked about" {
  job = "Mercy Hospital, 0.5 FTE, Jan 2020 - Dec 2021"
  tab = open_with("ICU RN, {job}\nCharge Nurse, ICU, {job}")
  ask_for(tab, "24")
  expect outcome(tab) == "Not settled 12–24 months"
  expect tab.is_visible("May be another job's second title")
  expect tab.is_visible("0–20 h a week on top of the other job in that unit")
  expect tab.texts(css(".open h3"))
    == ["How many hours a week, on top of the other job in that unit?"]
  expect stakes(tab) == ["Met if 20 h. Not met if none to 19 h."]
  choose(tab, 1, "None")
  expect outcome(tab) == "Not met 12 months"
  tab.click("Take back ICU RN, Mercy Hospital: no hours on top of the other job")
  choose(tab, 1, "20 h")
  expect outcome(tab) == "Met 24 months"
}

const field = "Paste a work history"

fn answered() -> BrowserTab {
  tab = open_with("\nICU RN, summer 2019 - Dec 2020")
  ask_for(tab, "18")
  choose(tab, 1, "Jun 2019")
  tab
}

test "an answer outlasts the first letter of a job that's typed just below" {
  tab = answered()
  tab.press_in(field, "ctrl+end")
  tab.paste(field, "\nE")
  tab.paste(field, "R RN, 2015")
  expect outcome(tab) == "Met 19 months"
}

test "an answer outlasts whatever is typed beside its line and rubbed out, a key at a time" {
  set_time_limit(120s)
  tab = answered()
  tab.press_in(field, each("ctrl+home", "ctrl+end"))
  typed = each("\nER RN, 2015", "\n- 20 hrs", "\nSkills")
  for char in typed.chars { tab.paste(field, "{char}") }
  for _ in typed.chars { tab.press("backspace") }
  expect outcome(tab) == "Met 19 months"
}
