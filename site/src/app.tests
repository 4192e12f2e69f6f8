import test_tabs { css, open_tab }
import ./testing/reading_back { open_with, specialties }

with test_tabs

test "a pasted history is added up by specialty, with each month counted once" {
  tab = open_with("ER RN, Jul 2020 - Jun 2021, 0.5 FTE\nICU RN, summer 2019 - Dec 2020")

  // The ICU has all of July to December 2020, so the ER earns only half of six months in 2021.
  expect specialties(tab) == ["ICU 17 19", "Emergency 3 3", "All nursing 20 22"]
}

test "work with no unit counts as nursing, and may be in any specialty" {
  tab = open_with("ICU RN, Jan-Dec 2020\nRN, 4 West, Jan-Jun 2021")
  expect specialties(tab) == ["ICU 12 18", "Other units 0 6", "All nursing 18 18"]
}

test "of the specialties that the posting doesn't ask for, the larger is served first" {
  tab = open_with("PACU RN, Jan-Dec 2020, 0.25 FTE\nNICU RN, Jan-Dec 2020")
  expect specialties(tab) == ["ICU 0 0", "NICU 12 12", "PACU 0 0", "All nursing 12 12"]
}

test "a specialty's bar draws its least and its most against all nursing" {
  tab = open_with("ICU RN, summer 2019 - Dec 2019\nER RN, Jan-Mar 2020")
  icu = ".meter[style*='--hue: 255']"
  expect tab.attribute(css("{icu} .sure"), "style") == "width: 50%;"
  expect tab.attribute(css("{icu} .maybe"), "style") == "width: 70%;"
}

test "a current job counts through last month" {
  expect specialties(open_with("NICU RN, Jan 2027 - present"))
    == ["ICU 0 0", "NICU 2 2", "All nursing 2 2"]
}

test "the summary that's copied has the verdict, the months, the answers and the questions" {
  tab = open_with("ICU RN, Mercy, summer 2018 - spring 2021\nER RN at Banner")
  tab.click(css(".choices > button", text: "Jun 2018"))
  tab.click("Copy summary")
  expect tab.copied() == """
    Needs 36 months of ICU
    Not settled: 34–36 months. The lowest reading falls short of the 36 needed, and the highest reaches them.

    By specialty, over the whole career
    - ICU: 34–36 months

    Not counted, for want of dates
    - ER RN at Banner

    Answers so far
    - ICU RN, Mercy: began Jun 2018

    Questions to ask
    - ICU RN, Mercy: Which was the last month?
    """
}

test "the help opens and closes" {
  tab = open_tab("/")
  tab.click("How it counts")
  expect tab.has_text(css("dialog"), "Part-time is 12 to 32 hours, and per diem 2 to 24.")
  tab.press("escape")
  expect tab.count(css("dialog")) == 0
}

test "the page fits a phone" {
  tab = open_tab("/")
  tab.resize(360, 740)
  expect not tab.overflows_horizontally(css("html"))
  expect not tab.overflows_horizontally(css(".specialties div:has(> table)"))
}

test "nothing that's pressed at random breaks the page" {
  set_time_limit(120s)
  open_tab("/").run_random_steps(60)
}
