import test_tabs { css, open_tab }
import ../corrected/sitting { dietitian }
import ../reading_back { correct, in_use, last_row, open_for_24, outcome, paste_over, press }

with test_tabs

const field = "Paste a work history"
const first = "Dietitian, ICU, Mercy Hospital (line 1)"

test "corrections are counted, kept, listed in the summary and taken back one at a time" {
  set_time_limit(120s)
  tab = open_for_24(dietitian)
  expect outcome(tab) == "Met 48 months" and in_use(tab) == ""
  correct(tab, first, [("Specialty", "Not RN work")])
  expect outcome(tab) == "Met 24 months" and in_use(tab) == "1 correction is in use."
  correct(tab, "ICU RN, County Hospital, weekends (line 2)", [("Hours", "24 h a week")])
  expect outcome(tab) == "Not met 14.4 months" and in_use(tab) == "2 corrections are in use."
  expect tab.value(field) == dietitian
  tab.click("Copy summary")
  copied = tab.copied() else ""
  expect copied.contains("now Not RN work") and copied.contains("now 24 h a week")

  tab.reload()
  expect outcome(tab) == "Not met 14.4 months"
  tab.press_in(field, "ctrl+home")
  for typed in ["A", "na Ruiz", "\n"] { tab.paste(field, typed) }
  expect outcome(tab) == "Not met 14.4 months"
  tab.click("Clear")
  expect tab.count(css(".corrections")) == 0
  tab.click("Undo")
  expect outcome(tab) == "Not met 14.4 months" and in_use(tab) == "2 corrections are in use."

  press(tab, "Take back Dietitian, ICU, Mercy Hospital (line 2): Not RN work")
  expect outcome(tab) == "Met 38.4 months"
  paste_over(tab, "Ana Ruiz\n{dietitian.replace("County", "Harbor")}")
  expect outcome(tab) == "Met 48 months" and in_use(tab) == ""
  expect tab.count(css(".corrections")) == 0
}

test "the dialog starts from what was read, and changes nothing unless it's changed and saved" {
  tab = open_for_24(dietitian)
  press(tab, "Correct {first}")
  expect (tab.value("Start"), tab.value("End")) == ("Jan 2020", "Dec 2021")
  expect tab.texts(css("dialog .chip")) == ["ICU ×"] and tab.is_focused("Start")
  tab.click("Save")
  expect tab.count(css("dialog")) == 0 and in_use(tab) == ""

  press(tab, "Correct {first}")
  tab.type("End", "Jun 2020")
  tab.press("escape")
  expect outcome(tab) == "Met 48 months" and tab.is_focused("Correct {first}")
}

test "a placement is made to stand by itself" {
  tab = open_for_24("""
    Home Health RN, Sunrise Staffing, per diem, Jan 2018 - Dec 2022
    ICU RN, Mercy Hospital, Jan 2020 - Dec 2021
    """)
  expect outcome(tab) == "Not met 1.2–14.4 months"
  correct(tab, "ICU RN, Mercy Hospital (line 2)", [("What it's under", "Standing by itself")])
  expect outcome(tab) == "Met 24 months"
  expect last_row(tab)[3] == "full time assumed"
}

test "a job is put under another, which can't then be put under it" {
  tab = open_for_24("""
    ICU RN, Lumen, 0.5 FTE, Jan 2020 - Dec 2021
    ICU RN, Mercy Hospital, 0.5 FTE, Jan 2020 - Dec 2021
    """)
  (lumen, mercy) = ("ICU RN, Lumen (line 1)", "ICU RN, Mercy Hospital (line 2)")
  correct(tab, mercy, [("What it's under", "Under {lumen}")])
  expect outcome(tab) == "Not met 12 months"
  press(tab, "Correct {lumen}")
  expect tab.texts(css("#corrected-place option"))
    == ["As read: standing by itself", "Standing by itself"]
  tab.press("escape")
  correct(tab, mercy, [("End", "Dec 2020")])
  expect outcome(tab) == "Not met 6–12 months" and in_use(tab) == "2 corrections are in use."
}

test "a placement with corrected hours is still its agency's" {
  tab = open_for_24("""
    Travel ICU RN, Aya Healthcare, Jan 2020 - Dec 2021
    Mercy Hospital, Jan 2020 - Dec 2020
    """)
  correct(tab, "Mercy Hospital (line 2)", [("Hours", "20 h a week")])
  expect outcome(tab) == "Not met 6–18 months"
  expect tab.texts(css(".positions .placed > span")) == ["Mercy Hospital"]
}

test "a correction that no longer fits is listed as not in use, and can be taken back" {
  tab = open_for_24(dietitian)
  correct(tab, first, [("Hours", "Per diem")])
  paste_over(tab, dietitian.replace("Dietitian, ICU", "ICU, Dietitian, ICU"))
  expect outcome(tab) == "Met 48 months" and in_use(tab) == ""
  expect tab.count(css(".corrections .unused li")) == 1
  tab.click(css(".corrections .unused button"))
  paste_over(tab, dietitian)
  expect outcome(tab) == "Met 48 months"
}

test "an example that has been corrected is offered back when it's cleared" {
  tab = open_tab("/")
  correct(tab, "ICU RN, Providence Hospital (line 14)", [("Hours", "Per diem")])
  tab.click("Clear")
  tab.click("Undo")
  expect in_use(tab) == "1 correction is in use."
}

test "a history that was saved before there were corrections opens, with its answers" {
  tab = open_for_24("RN")
  heading = "ICU RN, summer 2019 - Dec 2020"
  answer = `{"position":"0 ` + heading + `","fact":{"start":24233}}`
  tab.store(:session, "candidate", `{"text":"` + heading + `","answers":[` + answer + `]}`)
  tab.reload()
  expect outcome(tab) == "Not met 19 months"
}
