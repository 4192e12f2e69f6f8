import test_tabs { BrowserTab, css }
import ../testing/reading_back { open_with }

with test_tabs

// The words of each stretch that a lane draws.
fn drawn(tab: BrowserTab, lane: Str) -> List<Text> {
  stretches = ".timeline {lane} .track > div"
  List.filled_by(
    tab.count(css(stretches)),
    at => tab.attribute(css("{stretches}:nth-child({at + 1})"), "aria-label") else "",
  )
}

// The header and the years come before the first position's lane.
fn position(number: Int) -> Text { ".lane:nth-child({number + 2})" }

test "a bar is placed by its dates, and is as tall as its hours" {
  tab = open_with("ICU RN, Jul 2020 - Mar 2021, part-time")
  expect tab.texts(css(".years span")) == ["2020", "2021"]
  expect tab.attribute(css(".years span", text: "2021"), "style") == "left: 50%;"
  expect tab.attribute(css(".job .bar"), "style") == "left: 25%; width: 37.5%;"
  expect tab.attribute(css(".job .sure"), "style") == "height: 30%;"
  expect tab.attribute(css(".job .maybe"), "style") == "height: 80%;"
}

test "a vague start is drawn as unsure, and an overlap earns one month" {
  tab = open_with("ICU RN, summer 2019 - Dec 2019\nER RN, Nov 2019 - Feb 2020, 0.5 FTE")
  expect drawn(tab, position(1)) == ["Jun–Jul 2019: 0–40 h a week", "Aug–Dec 2019: full time"]
  expect tab.texts(css(".credit small")) == ["6–8 months", "5–7 months of ICU"]
  expect drawn(tab, ".earned") == [
    "Jun–Jul 2019: 0–100% of each month",
    "Aug–Dec 2019: 100% of each month",
    "Jan–Feb 2020: 50% of each month",
    "Nov–Dec 2019: the jobs add up to more than full time",
  ]
  expect drawn(tab, ".toward")
    == ["Jun–Jul 2019: 0–100% of each month", "Aug–Dec 2019: 100% of each month"]
}

test "a placement is drawn under its agency, which makes way for it" {
  tab = open_with("Mercy ICU via Aya, Apr-Jun 2020\nTele RN, 2018\nAya, Jan-Dec 2020")
  expect tab.texts(css(".job .name span")) == ["Tele RN", "Aya", "Mercy ICU via Aya"]
  expect drawn(tab, position(2)) == ["Jan–Mar 2020: 0–40 h a week", "Jul–Dec 2020: 0–40 h a week"]
  expect drawn(tab, position(3)) == ["Apr–Jun 2020: full time"]
}

test "months that are too long ago, or still to come, earn nothing toward a posting" {
  tab = open_with("ICU RN, Jan 2025 - Dec 2027")
  tab.type("Worked", "In the last year")
  expect drawn(tab, ".toward")
    == ["Jan 2025–Feb 2026: too long ago for this posting", "Mar 2026–Feb 2027: 100% of each month"]
}

test "there's no timeline for a job that hasn't begun" {
  expect open_with("ICU RN, Jan-Dec 2028").count(css(".timeline")) == 0
  expect open_with("ICU RN, Jan-Dec 2026").count(css(".timeline")) == 1
}

test "an agency makes way for the placements of an agency that's under it" {
  tab = open_with("Aya, Jan-Dec 2020\n- AMN, Apr-Jun 2020\n  - Mercy Hospital, Jun-Aug 2020")
  expect drawn(tab, position(1)) == ["Jan–Mar 2020: 0–40 h a week", "Sep–Dec 2020: 0–40 h a week"]
  expect drawn(tab, position(2)) == ["Apr–May 2020: 0–40 h a week"]
  expect drawn(tab, position(3)) == ["Jun–Aug 2020: full time"]
}

test "the keyboard can find out what each month earns" {
  tab = open_with("ICU RN, Jan-Dec 2020, 0.5 FTE")
  tab.focus(css(".job .name"))
  tab.press("tab")
  expect tab.is_focused(css(".earned .bar"))
}

// A position's bars are left out, since "How it was read" has their dates and hours.
test "the keyboard can reach every other tooltip" {
  tab = open_with("ICU RN, summer 2019 - 2025\nER RN, Jan-Dec 2020")
  tab.type("Worked", "In the last 3 years")
  expect tab.count(css(".capped[data-tip]")) == 1 and tab.count(css(".too-early")) == 1
  expect tab.count(css("[data-tip]:not(button, [tabindex='0'], .job .bar)")) == 0
}
