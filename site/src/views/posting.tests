import test_tabs { css, open_tab, role }
import ../testing/reading_back { ask_for, open_with, outcome, specialties }

with test_tabs

test "a requirement is met only when the lowest reading meets it" {
  tab = open_with("ICU RN, summer 2019 - Dec 2020")
  expect outcome(tab) == "Not met 17–19 months"
  expect tab.is_visible("Even the highest reading gives only 19 of the 36 needed.")
  ask_for(tab, "19")
  expect outcome(tab) == "Not settled 17–19 months"
  ask_for(tab, "18")
  expect outcome(tab) == "Not settled 17–19 months"
  ask_for(tab, "17")
  expect outcome(tab) == "Met 17–19 months"
  expect tab.is_visible("Even the lowest reading gives 17, with 17 needed.")
}

test "the gauge draws the least, the most and what's needed on one scale" {
  tab = open_with("ICU RN, summer 2019 - Dec 2020")
  ask_for(tab, "40")
  styles =
    [".sure", ".maybe", ".needle"].map(part => tab.attribute(css(".gauge {part}"), "style") else "")
  expect styles == ["width: 34%;", "width: 38%;", "left: 80%;"]
}

test "months that make no sense leave the posting as it was" {
  tab = open_with("ICU RN, Jan-Dec 2020")
  for typed in ["0", "", "1.5", "9999"] {
    ask_for(tab, typed)
    expect outcome(tab) == "Not met 12 months" and tab.is_visible("Needs 36")
  }
}

test "only recent months count when the posting says so" {
  tab = open_with("ICU RN, Jan 2020 - Dec 2025")
  expect outcome(tab) == "Met 72 months"
  tab.type("Worked", "In the last 2 years")
  expect outcome(tab) == "Not met 10 months"  // March to December 2025.
  tab.type("Worked", "At any time")
  expect outcome(tab) == "Met 72 months"
}

test "a specialty can be added by a unit's name, and with none any nursing counts" {
  tab = open_with("ICU RN, Jan-Dec 2020\nER RN, Jan-Jun 2021\nNICU RN, Jul 2021")
  tab.type("In any of these specialties", "ED")
  tab.click(role(:option, "Emergency"))
  expect outcome(tab) == "Not met 18 months"
  tab.press_in("In any of these specialties", "backspace")
  tab.press_in("In any of these specialties", "backspace")
  expect outcome(tab) == "Not met 19 months"
}

test "each posting has its own verdict, and its specialty is served first" {
  tab = open_with("ICU RN, Jan 2018 - Dec 2021\nER RN, Jan 2018 - Dec 2021, 0.25 FTE")
  expect tab.count(css("[role=tab] .is-met")) == 1 and tab.count(css("[role=tab] .is-not_met")) == 2
  expect specialties(tab) == ["ICU 48 48", "Emergency 0 0", "All nursing 48 48"]
  tab.click(css("[role=tab]", text: "24 mo Emergency"))
  expect outcome(tab) == "Not met 12 months"
  expect specialties(tab) == ["Emergency 12 12", "ICU 36 36", "All nursing 48 48"]
}

test "a position with no dates keeps the verdict open if it might count" {
  expect outcome(open_with("ICU RN, Jan-Dec 2020\nICU RN at Banner")) == "Not settled 12 months"
  tab = open_with("ICU RN, summer 2020 - Dec 2020\nICU RN at Banner")
  expect tab.has_text(css(".outcome p"), "Only 5 of the 36 needed are sure, and 1 position can't")
  expect outcome(open_with("ICU RN, Jan-Dec 2020\nER RN at Banner")) == "Not met 12 months"
}

test "postings are added, removed, brought back and remembered" {
  tab = open_tab("/")
  tab.click("Add posting")
  ask_for(tab, "6")
  tab.reload()
  tab.click("Remove this posting")
  expect tab.texts(css("[role=tab]"))
    == ["12 mo Med-surg or Telemetry", "24 mo Emergency", "6 mo any nursing"]
  tab.click("Undo")
  expect tab.texts(css("[role=tab][aria-selected=true]")) == ["36 mo ICU"]
}

test "a posting that's selected in one tab can be removed in another" {
  (first, second) = (open_tab("/"), open_tab("/"))
  first.click(css("[role=tab]", text: "24 mo Emergency"))
  second.click("Remove this posting")
  second.click("Remove this posting")
  expect second.is_disabled("Remove this posting")
  ask_for(first, "5")
  expect second.texts(css("[role=tab]")) == ["5 mo Emergency"]
}

test "a Not met quotes the job that was set aside, and so does its summary" {
  tab = open_with("""
    EXPERIENCE
    ICU RN, Mercy Hospital, Jan 2020 - Dec 2020

    SKILLS
    ICU RN, Jan 2021 - Dec 2021

    EDUCATION
    BSN, State University, 2015 - 2019
    """)
  quote = "“ICU RN, Jan 2021 - Dec 2021” isn't in a section on work."
  ask_for(tab, "24")
  expect outcome(tab) == "Not met 12 months"
  expect tab.texts(css(".outcome .said")) == ["Line 5 {quote}"]
  tab.click("Copy summary")
  expect tab.copied() == """
    Needs 24 months of ICU
    Not met: 12 months. The history gives only 12 of the 24 needed.

    Set aside, with dates and a unit that this posting wants
    - {quote}

    By specialty, over the whole career
    - ICU: 12 months
    """

  ask_for(tab, "12")
  expect outcome(tab) == "Met 12 months" and tab.count(css(".outcome li")) == 0
  tab.click("Copy summary")
  expect tab.copied()?.contains("2021") == false

  tab.click(css("[role=tab]", text: "24 mo Emergency"))
  expect outcome(tab) == "Not met 0 months" and tab.count(css(".outcome li")) == 0
  tab.click("Copy summary")
  expect tab.copied()?.contains("2021") == false
}

// Each is the end of an icon's path, which draws what's inside its circle.
const tick = "M16 9l-5.5 5.5L8 12"
const question_mark = "2-3 3-3 3M12 17h.01"
const cross = "M15 9l-6 6M9 9l6 6"

test "a posting's tab has the mark, the color and the name of its own verdict" {
  job = "Mercy Hospital, ICU, Jan 2020 - Dec 2021"
  icon = "[role=tab][aria-selected=true] .verdict-icon"
  for (history, verdict, class, mark) in [
    ("{job}", "Met", "is-met", tick),
    ("{job}\nMaternity leave", "Not settled", "is-open", question_mark),
    ("{job}, 0.5 FTE", "Not met", "is-not_met", cross),
  ] {
    tab = open_with(history)
    ask_for(tab, "24")
    expect outcome(tab).starts_with(verdict)
    expect tab.attribute(css("{icon}.{class}"), "aria-label") == "{verdict}"
    drawn = tab.attribute(css("{icon} path"), "d") else ""
    expect (verdict, drawn.ends_with(mark)) == (verdict, true)
  }
}
