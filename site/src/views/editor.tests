import test_tabs { css, open_tab, wait }
import ../testing/reading_back { ask_for, open_with, outcome, specialties }

with test_tabs

test "the history and its answers outlast a reload, and stay in their own tab" {
  tab = open_with("ICU RN, summer 2019 - Dec 2020")
  ask_for(tab, "18")
  tab.click(css(".choices > button", text: "Jun 2019"))
  tab.reload()
  expect outcome(tab) == "Met 19 months"
  expect open_tab("/").value("Paste a work history").starts_with("Dana Whitfield")
}

test "clearing can be undone, answers and all" {
  tab = open_with("ICU RN, summer 2019 - Dec 2020")
  ask_for(tab, "18")
  tab.click(css(".choices > button", text: "Jun 2019"))
  tab.click("Clear")
  expect tab.is_visible("Paste a work history to begin") and outcome(tab) == ""
  expect tab.is_focused("Paste a work history") and tab.is_disabled("Clear")
  tab.click("Undo")
  expect outcome(tab) == "Met 19 months"
}

test "text with no positions gets no verdict, and is explained" {
  tab = open_with("Dear recruiter")
  expect tab.is_visible("No positions were found") and outcome(tab) == ""
  expect tab.texts(css(".skipped .said")) == ["Line 1 “Dear recruiter” names no job."]
}

test "the traveler's ICU months are those worked out by hand" {
  // Providence gives 18 to 20, Mercy 6, Banner 3 and St. Luke's up to 9. The agency's other 18
  // months may add 17, since Providence has January 2021.
  expect outcome(open_tab("/")) == "Not settled 27–55 months"
}

test "the résumé's months are those worked out by hand" {
  tab = open_tab("/")
  tab.click("Examples")
  tab.click("A full résumé")
  tab.click(css("[role=tab]", text: "24 mo Emergency"))
  expect tab.texts(css(".job .name small")) == [
    "Emergency · 12–32 h a week",
    "Not RN work, so it earns nothing",
    "Unit not stated · full time",
    "Agency, between its placements",
    "Emergency · full time",
    "Not RN work, so it earns nothing",
  ]

  // Lakeview's 26 months at 30% give 7.8. Tillamook's 6 may take in two of those, which adds 5.4.
  // At the most, 4 West gives 27, Lakeview 24 months at 80% before 2024, and the agency 24.
  expect specialties(tab)[0] == "Emergency 13.2 70.2"
}

test "the phone call's months are those worked out by hand" {
  tab = open_tab("/")
  tab.click("Examples")
  tab.click("Notes from a phone call")

  // From May 2018 to September 2020, or from March 2018 to December 2020.
  expect outcome(tab) == "Not settled 29–34 months"
  expect tab.texts(css(".open h3"))[0] == "When did it begin and end?"
}

test "the page still works when the browser can't save" {
  tab = open_tab("/")
  tab.set_storage_full(true)
  tab.type("Paste a work history", "ICU RN, Jan-Dec 2020")
  expect outcome(tab) == "Not met 12 months"
}

test "undoing a clear doesn't lose what was pasted since" {
  tab = open_with("ICU RN, Jan-Dec 2020")
  tab.click("Clear")
  tab.type("Paste a work history", "ICU RN, Jan-Jun 2021")
  tab.click("Undo")
  expect outcome(tab) == "Not met 12 months"
  wait(1s)
  tab.click("Undo")
  expect outcome(tab) == "Not met 6 months"
}

test "whichever control replaces a recruiter's own history offers it back" {
  set_time_limit(120s)
  tab = open_with("ICU RN, Jan-Dec 2020")
  tab.click("Clear")
  tab.type("Paste a work history", "ICU RN, Jan-Jun 2021")
  for control in each(["Undo"].list(), ["Clear"].list(), ["Examples", "A full résumé"].list()) {
    tab.click(control)
  }

  expect outcome(tab) != "Not met 6 months"

  // F8 goes to the newest toast's button.
  wait(1s)
  tab.press("f8")
  tab.press("enter")
  expect outcome(tab) == "Not met 6 months"
}
