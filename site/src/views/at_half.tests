// A posting that counts related units at half.
import test_tabs { BrowserTab, css, open_blank_tab, role }
import ../testing/reading_back {
  add, ask_for, correct, open_for_24, outcome, paste_over, specialties,
}

with test_tabs

const wanted = "In any of these specialties"
const at_half = "Counts at half"

const icu_then_step_down = """
  ICU RN, Mercy Hospital, Jan 2020 - Jun 2021
  Step-down RN, County Hospital, Jan 2022 - Dec 2022
  """

// The posting is 24 months of ICU, with Step-down at half.
fn open_with_half(history: Str) -> BrowserTab {
  tab = open_for_24(history)
  add(tab, at_half, "Step-down")
  tab
}

fn halved(tab: BrowserTab) -> List<Text> {
  tab.texts(css(".units:has(#at-half) .chip")).map(it => "{it.trim_suffix(" ×")}")
}

fn title(tab: BrowserTab) -> Text { tab.texts(css("[role=tab][aria-selected=true]")).join("") }

fn summary(tab: BrowserTab) -> Text {
  tab.click("Copy summary")
  tab.copied() else panic("nothing was copied")
}

test "half of the step-down is added, is kept, and follows a correction" {
  set_time_limit(120s)
  tab = open_for_24(icu_then_step_down)
  expect outcome(tab) == "Not met 18 months" and halved(tab) == []
  add(tab, at_half, "Step-down")
  for _ in 0..2 {
    expect outcome(tab) == "Met 24 months" and halved(tab) == ["Step-down"]
    expect specialties(tab) == ["ICU 18 18", "Step-down 12 12", "All nursing 30 30"]
    expect title(tab) == "24 mo ICU, with Step-down at half"
    expect summary(tab)
      .starts_with("Needs 24 months of ICU, with Step-down at half\nMet: 24 months.")
    tab.reload()
  }

  correct(tab, "Step-down RN, County Hospital (line 2)", [("Hours", "20 h a week")])
  expect outcome(tab) == "Not met 21 months"
}

test "the list is hidden while any nursing will do, and loses what becomes wanted" {
  set_time_limit(120s)
  tab = open_with_half(icu_then_step_down)
  expect outcome(tab) == "Met 24 months" and tab.is_visible(at_half)
  tab.press_in(wanted, "backspace")
  expect outcome(tab) == "Met 30 months" and not tab.is_visible(at_half)
  expect title(tab) == "24 mo any nursing" and not summary(tab).contains("at half")
  add(tab, wanted, "ICU")
  expect outcome(tab) == "Met 24 months"
  add(tab, wanted, "Step-down")
  expect outcome(tab) == "Met 30 months" and halved(tab) == []
  expect title(tab) == "24 mo ICU or Step-down"
}

test "vague hours are halved at both ends" {
  tab = open_with_half("Step-down RN, County Hospital, per diem, Jan 2020 - Dec 2023")
  expect outcome(tab) == "Not met 1.2–14.4 months"
}

test "a job that's either wanted or at half earns at least half, and is asked about" {
  tab = open_with_half("RN, ICU/step-down, Mercy Hospital, Jan 2020 - Dec 2022")
  expect outcome(tab) == "Not settled 18–36 months"
  expect tab.texts(css(".open h3")) == ["Which unit was it, mainly?"]
  expect tab.texts(css(".open .stakes")) == ["Met if ICU. Not met if Step-down."]
  tab.click(css(".choices > button", text: "Step-down"))
  expect outcome(tab) == "Not met 18 months"
  tab.click(css(".answers button"))
  ask_for(tab, "18")
  expect outcome(tab) == "Met 18–36 months"
}

test "the look back applies to work at half, and the timeline draws it" {
  tab = open_with_half("""
    Telemetry RN, County Hospital, Jan 2020 - Feb 2026
    ICU RN, Mercy Hospital, Mar 2026 - Jul 2026
    """)
  add(tab, at_half, "Telemetry")
  expect outcome(tab) == "Met 42 months"
  expect summary(tab).starts_with("Needs 24 months of ICU, with Step-down or Telemetry at half\n")
  tab.type("Worked", "In the last 2 years")
  expect outcome(tab) == "Not met 11 months"
  expect tab.texts(css(".credit small"))
    == ["79 months", "11 months of ICU, with Step-down or Telemetry at half"]
  expect [1, 2, 3].map(
    at => tab.attribute(css(".toward .track > :nth-child({at})"), "aria-label") else ""
  )
    == [
      "Jan 2020–Feb 2025: too long ago for this posting",
      "Mar 2025–Feb 2026: 50% of each month",
      "Mar–Jul 2026: 100% of each month",
    ]
}

test "a position at half that has no dates is asked about" {
  tab = open_for_24("ICU RN, Mercy Hospital, Jan 2020 - Jun 2021\n\nStep-down RN, County Hospital")
  expect outcome(tab) == "Not met 18 months"
  add(tab, at_half, "Step-down")
  expect outcome(tab) == "Not settled 18 months"
  expect tab.texts(css(".open h3")) == ["When did it begin and end?"]
  expect tab.texts(css(".open .about")) == ["Step-down RN, County Hospital"]
}

test "a line at half that was set aside is quoted, and can be counted" {
  tab = open_with_half("""
    EXPERIENCE
    ICU RN, Mercy Hospital, Jan 2020 - Jun 2021

    SKILLS
    Step-down RN, Jan 2022 - Dec 2022
    """)
  quote = "“Step-down RN, Jan 2022 - Dec 2022” isn't in a section on work."
  expect outcome(tab) == "Not met 18 months"
  expect tab.texts(css(".outcome .said")) == ["Line 5 {quote}"] and summary(tab).contains(quote)
  tab.click(css(".outcome button", text: "Count it"))
  expect outcome(tab) == "Met 24 months"
}

test "the list offers neither what's wanted nor Not RN work, and works by keyboard" {
  tab = open_for_24(icu_then_step_down)
  tab.press_in(wanted, "tab")
  expect tab.is_focused(at_half)
  tab.press("down")
  offered = tab.texts(css("[role=option]"))
  expect offered.size == 21 and not offered.has("ICU") and not offered.has("Not RN work")
  tab.press("enter")
  expect outcome(tab) == "Met 24 months" and tab.is_focused(at_half)
  tab.press("backspace")
  expect outcome(tab) == "Not met 18 months"
}

test "a specialty at half gets its own button among the answers" {
  tab = open_with_half("RN, Mercy Hospital, Jan 2020 - Dec 2022")
  expect tab.texts(css(".choices > button:not([aria-haspopup])")) == ["ICU", "Step-down"]
}

test "postings that were saved with no list open with an empty one, and each keeps its own" {
  tab = open_blank_tab()
  tab.store(
    :local,
    "postings",
    `{"postings":[{"months":24,"specialties":["icu"]},{"months":20,"specialties":["icu"],"within_years":10}]}`,
  )
  tab.visit("/")
  paste_over(tab, icu_then_step_down)
  expect tab.texts(css("[role=tab]")) == ["24 mo ICU", "20 mo ICU"] and halved(tab) == []
  add(tab, at_half, "Step-down")
  expect outcome(tab) == "Met 24 months"
  tab.click(css("[role=tab]", text: "20 mo ICU"))
  expect outcome(tab) == "Not met 18 months" and halved(tab) == []
}

test "on a phone, the tab and the timeline show all that's at half" {
  tab = open_for_24(icu_then_step_down)
  tab.resize(360, 740)
  add(tab, at_half, "Step-down")
  add(tab, at_half, "Labor and delivery")
  expect outcome(tab) == "Met 24 months"
  selected = css("[role=tab][aria-selected=true]")
  expect tab.bounding_box(selected).width <= tab.bounding_box(css("[role=tablist]")).width
  for part in [css("html"), selected, css(".toward small")] {
    expect not tab.overflows_horizontally(part)
  }
}

test "the help explains it" {
  tab = open_for_24(icu_then_step_down)
  tab.click("How it counts")
  expect tab.has_text(
    css("dialog"),
    "Work in one earns half of what it would if the posting wanted",
  )
}
