import test_tabs { css, open_tab }
import ../testing/reading_back {
  ask_for, correct, in_use, last_row, open_for_24, outcome, paste_over, press,
}
import ../testing/sitting { dietitian, skills, traveler }

with test_tabs

const field = "Paste a work history"
const first = "Dietitian, ICU, Mercy Hospital (line 1)"

test "corrections are counted, kept, listed in the summary and taken back one at a time" {
  set_time_limit(120s)
  tab = open_for_24(dietitian)
  expect outcome(tab) == "Met 48 months" and in_use(tab) == ""
  correct(tab, first, [("Specialty", "Not RN work")])
  expect outcome(tab) == "Met 24 months" and in_use(tab) == "1 correction is in use."
  correct(tab, "ICU RN, County Hospital, weekends (line 2)", [("Hours", "24 h a week")])
  expect outcome(tab) == "Not met 14.4 months" and in_use(tab) == "2 corrections are in use."
  expect tab.value(field) == dietitian
  tab.click("Copy summary")
  copied = tab.copied() else ""
  expect copied.contains("now Not RN work") and copied.contains("now 24 h a week")

  tab.reload()
  expect outcome(tab) == "Not met 14.4 months"
  tab.press_in(field, "ctrl+home")
  for typed in ["A", "na Ruiz", "\n"] { tab.paste(field, typed) }
  expect outcome(tab) == "Not met 14.4 months"
  tab.click("Clear")
  expect tab.count(css(".corrections")) == 0
  tab.click("Undo")
  expect outcome(tab) == "Not met 14.4 months" and in_use(tab) == "2 corrections are in use."

  press(tab, "Take back Dietitian, ICU, Mercy Hospital (line 2): Not RN work")
  expect outcome(tab) == "Met 38.4 months"
  paste_over(tab, "Ana Ruiz\n{dietitian.replace("County", "Harbor")}")
  expect outcome(tab) == "Met 48 months" and in_use(tab) == ""
  expect tab.count(css(".corrections")) == 0
}

test "the dialog starts from what was read, and changes nothing unless it's changed and saved" {
  tab = open_for_24(dietitian)
  press(tab, "Correct {first}")
  expect (tab.value("Start"), tab.value("End")) == ("Jan 2020", "Dec 2021")
  expect tab.texts(css("dialog .chip")) == ["ICU ×"] and tab.is_focused("Start")
  tab.click("Save")
  expect tab.count(css("dialog")) == 0 and in_use(tab) == ""

  press(tab, "Correct {first}")
  tab.type("End", "Jun 2020")
  tab.press("escape")
  expect outcome(tab) == "Met 48 months" and tab.is_focused("Correct {first}")
}

test "a placement is made to stand by itself" {
  tab = open_for_24("""
    Home Health RN, Sunrise Staffing, per diem, Jan 2018 - Dec 2022
    ICU RN, Mercy Hospital, Jan 2020 - Dec 2021
    """)
  expect outcome(tab) == "Not settled 1.2–24 months"
  expect tab.texts(css(".open h3")) == ["How many hours a week, on average?"]
  correct(tab, "ICU RN, Mercy Hospital (line 2)", [("What it's under", "Standing by itself")])
  expect outcome(tab) == "Met 24 months"
  expect last_row(tab)[3] == "full time assumed"
}

test "a job is put under another, which can't then be put under it" {
  tab = open_for_24("""
    ICU RN, Lumen, 0.5 FTE, Jan 2020 - Dec 2021
    ICU RN, Mercy Hospital, 0.5 FTE, Jan 2020 - Dec 2021
    """)
  (lumen, mercy) = ("ICU RN, Lumen (line 1)", "ICU RN, Mercy Hospital (line 2)")
  correct(tab, mercy, [("What it's under", "Under {lumen}")])
  expect outcome(tab) == "Not met 12 months"
  press(tab, "Correct {lumen}")
  expect tab.texts(css("#corrected-place option"))
    == ["As read: standing by itself", "Standing by itself"]
  tab.press("escape")
  correct(tab, mercy, [("End", "Dec 2020")])
  expect outcome(tab) == "Not met 6–12 months" and in_use(tab) == "2 corrections are in use."
}

test "a placement with corrected hours is still its agency's" {
  tab = open_for_24("""
    Travel ICU RN, Aya Healthcare, Jan 2020 - Dec 2021
    Mercy Hospital, Jan 2020 - Dec 2020
    """)
  correct(tab, "Mercy Hospital (line 2)", [("Hours", "20 h a week")])
  expect outcome(tab) == "Not met 6–18 months"
  expect tab.texts(css(".positions .placed > span")) == ["Mercy Hospital"]
}

test "a correction that no longer fits is listed as not in use, and can be taken back" {
  tab = open_for_24(dietitian)
  correct(tab, first, [("Hours", "Per diem")])
  paste_over(tab, dietitian.replace("Dietitian, ICU", "ICU, Dietitian, ICU"))
  expect outcome(tab) == "Met 48 months" and in_use(tab) == ""
  expect tab.count(css(".corrections .unused li")) == 1
  tab.click(css(".corrections .unused button"))
  paste_over(tab, dietitian)
  expect outcome(tab) == "Met 48 months"
}

test "an example that has been corrected is offered back when it's cleared" {
  tab = open_tab("/")
  correct(tab, "ICU RN, Providence Hospital (line 14)", [("Hours", "Per diem")])
  tab.click("Clear")
  tab.click("Undo")
  expect in_use(tab) == "1 correction is in use."
}

test "a history that was saved before there were corrections opens, with its answers" {
  tab = open_for_24("RN")
  heading = "ICU RN, summer 2019 - Dec 2020"
  answer = `{"position":"0 ` + heading + `","fact":{"start":24233}}`
  tab.store(:session, "candidate", `{"text":"` + heading + `","answers":[` + answer + `]}`)
  tab.reload()
  expect outcome(tab) == "Not met 19 months"
}

test "a corrected value is marked beside what was read, and a placement that follows it says so" {
  tab = open_for_24(dietitian)
  correct(tab, first, [("End", "2022"), ("Specialty", "PACU"), ("Hours", "Part-time")])
  paste_over(tab, dietitian.lines()[0])
  expect last_row(tab) == [
    "Dietitian, ICU, Mercy Hospital Line 1 Correct",
    "Jan 2020 to Jan–Dec 2022 Your correction. Read as Jan 2020 to Dec 2021 (“Jan 2020 - Dec 2021”).",
    "PACU Your correction. Read as ICU, RN assumed.",
    "12–32 h a week Your correction. Read as full time, assumed.",
  ]

  paste_over(tab, traveler)
  correct(tab, aya, [("Hours", "20 h a week")])
  expect last_row(tab)[3] == "20 h a week follows your correction"
  correct(tab, "County Hospital, ER (line 3)", [("What it's under", "Standing by itself")])
  expect last_row(tab)[0].ends_with("Your correction: standing by itself. Read as under {aya}.")
}

test "a position that needs dates is given them, and backward ones are refused" {
  set_time_limit(120s)
  tab = open_for_24("ICU RN, Mercy Hospital, Jan 20 - Dec 21")
  mercy = "ICU RN, Mercy Hospital (line 1)"
  expect outcome(tab) == "Not settled 0 months" and tab.is_visible("needs dates.")
  press(tab, "Give dates {mercy}")
  expect (tab.value("Start"), tab.value("End")) == ("", "")
  tab.press("escape")
  correct(tab, mercy, [("Start", "Jan 2022"), ("End", "Dec 2021")])
  expect tab.texts(css("dialog [role=alert]")) == ["The end is before the start."]
  expect tab.is_focused("End") and outcome(tab) == "Not settled 0 months" and in_use(tab) == ""
  tab.type("Start", "2020")
  tab.press("enter")
  expect outcome(tab) == "Not settled 13–24 months" and not tab.is_visible("needs dates.")
  expect tab.is_focused(css("#corrections"))
  expect tab.texts(css(".open h3")) == ["Which was the first month?"]
  tab.click(css(".choices > button", text: "Jan 2020"))
  expect outcome(tab) == "Met 24 months" and tab.count(css(".answers li")) == 1
  correct(tab, mercy, [("Start", "Mar 2020")])
  expect outcome(tab) == "Not met 22 months" and tab.count(css(".answers li")) == 0
}

test "a line is counted from beside the verdict, where a position that's left out is quoted" {
  tab = open_for_24(skills)
  tab.click(css(".outcome button", text: "Count it"))
  expect outcome(tab) == "Met 24 months"
  expect tab.texts(css(".skipped .said"))
    == ["Line 8 “BSN, State University, 2015 - 2019” isn't in a section on work."]
  expect last_row(tab)[0].contains("Your correction: counted. Read as set aside")

  press(tab, "Correct ICU RN, Mercy Hospital (line 2)")
  tab.click("Leave it out")
  expect outcome(tab) == "Not met 12 months"
  expect tab.texts(css(".outcome .said"))
    == ["Line 2 “ICU RN, Mercy Hospital, Jan 2020 - Dec 2020” was left out by you."]
  press(tab, "Count it: ICU RN, Mercy Hospital, Jan 2020 - Dec 2020 (line 2)")
  expect outcome(tab) == "Met 24 months" and in_use(tab) == "1 correction is in use."
}

const aya = "Travel RN, Aya Healthcare (line 1)"

test "a correction can be taken back when no position is left" {
  set_time_limit(120s)
  tab = open_for_24(traveler)
  ask_for(tab, "12")
  expect outcome(tab) == "Not settled 0–12 months"
  correct(tab, aya, [("Specialty", "ICU")])
  expect outcome(tab) == "Met 12 months" and last_row(tab)[2] == "Emergency “ER”"
  correct(tab, aya, [("Hours", "20 h a week")])
  expect outcome(tab) == "Not met 6 months"
  press(tab, "Correct {aya}")
  tab.click("Leave it out")
  expect tab.is_visible("Every position is left out") and tab.is_focused(css("#corrections"))
  expect tab.texts(css(".skipped .said .link")) == ["Line 1", "Line 2", "Line 3"]
  press(tab, "Take back {aya}: left out")
  expect outcome(tab) == "Not met 6 months" and in_use(tab) == "2 corrections are in use."
}

test "a leave is given dates, and then left out" {
  tab = open_for_24("ICU RN, Mercy Hospital, Jan 2020 - Mar 2022\nMaternity leave")
  expect outcome(tab) == "Not settled 0–27 months"
  tab.click(css(".skipped button", text: "Correct"))
  expect tab.texts(css("dialog label")) == ["Start", "End", "Which job it's from"]
  tab.type("Start", "Jun 2021")
  tab.type("End", "Aug 2021")
  tab.click("Save")
  expect outcome(tab) == "Met 24 months" and tab.count(css(".skipped")) == 0
  press(tab, "Correct Maternity leave (line 2)")
  tab.click("Leave it out")
  expect outcome(tab) == "Met 27 months"
}

test "every field is reached by keyboard, and the dialog fits a phone" {
  set_time_limit(120s)
  tab = open_for_24(dietitian)
  tab.resize(360, 740)
  expect tab.texts(css(".positions .warning")) == ["RN assumed"]
  press(tab, "Correct {first}")
  box = tab.bounding_box(css("dialog"))
  expect box.x >= 0 and box.x + box.width <= 360 and not tab.overflows_horizontally(css("dialog"))
  for label in ["End", "Specialty", "I've confirmed this"] {
    tab.press("tab")
    expect tab.is_focused(label)
  }

  tab.press("space")
  tab.press("tab")
  tab.press("down")
  for label in ["What it's under", "Leave it out", "Cancel", "Save"] {
    tab.press("tab")
    expect tab.is_focused(label)
  }

  tab.press("enter")
  expect tab.texts(css(".corrections b")) == ["ICU", "full time"]
  expect tab.count(css(".positions .warning")) == 0 and not tab.overflows_horizontally(css("html"))
}
