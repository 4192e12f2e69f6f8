// A job that a change has split, on the page.
import test_tabs { css }
import ../testing/reading_back { correct, in_use, open_for_24, outcome, specialties }

with test_tabs

const job = "ICU RN, Mercy Hospital, Jan 2020 - Dec 2022"

test "each part has a row of its own, with the leave that falls in it, and is corrected there" {
  set_time_limit(120s)
  tab = open_for_24("{job}\n• Transferred to ER in Sep 2021\n• Medical leave, Mar - Apr 2022")
  later = "ICU RN, Mercy Hospital, “Transferred to ER in Sep 2021”"
  expect outcome(tab) == "Not met 20 months"
  expect specialties(tab)[..2] == ["ICU 20 20", "Emergency 14 14"]
  expect tab.texts(css(".positions td > div > span")).chunks(4).list().map(it => it.join(" | "))
    == [
      "ICU RN, Mercy Hospital, before “Transferred to ER in Sep 2021” | Jan 2020 to Aug 2021 | ICU | full time",
      "{later} | Sep 2021 to Dec 2022 | Emergency | full time",
      "Medical leave | Mar 2022 to Apr 2022 | Not RN work | full time",
    ]
  expect tab.texts(css(".sheet mark.ink-unit")) == ["ICU", "ER", "leave"]
  expect not tab.is_visible("Not counted")

  correct(tab, "{later} (line 2)", [("Start", "Jan 2022")])
  expect outcome(tab) == "Met 24 months" and in_use(tab) == "1 correction is in use."
}

test "the months before a late move are asked about by themselves" {
  set_time_limit(120s)
  tab = open_for_24("{job}\n• Transferred to ICU in Jan 2022")
  expect outcome(tab) == "Not settled 12–36 months"
  expect tab.texts(css(".stages li"))[2] == "Mapped 1 of 2 units"
  expect tab.texts(css(".open h3")) == ["Which unit was it, mainly?"]
  expect tab.texts(css(".open .about"))
    == ["ICU RN, Mercy Hospital, before “Transferred to ICU in Jan 2022”"]
  tab.click("Other")
  tab.click(css("[role=menuitem]", text: "Med-surg"))
  expect outcome(tab) == "Not met 12 months"
}

test "a part ends just before the next begins, once that's been answered" {
  set_time_limit(120s)
  tab = open_for_24("ICU RN, Mercy Hospital, Jul 2019 - Dec 2022\n• Transferred to ER in 2021")
  cells = css(".positions td > div > span")
  expect tab.texts(cells)[1] == "Jul 2019 to Dec 2020–Nov 2021"
  expect tab.texts(css(".open h3")) == ["Which was the first month?"]
  tab.click(css(".choices > button", text: "Jul 2021"))
  expect outcome(tab) == "Met 24 months" and tab.texts(cells)[1] == "Jul 2019 to Jun 2021"
}

test "since lasts as long as its job, and another job that says since runs to today" {
  set_time_limit(120s)
  finished = "ICU RN, Mercy Hospital, Jan 2020 - Jun 2021"
  expect outcome(open_for_24("{finished}\n• Charge nurse since Jan 2021")) == "Not met 18 months"
  expect outcome(open_for_24("{finished}\nICU RN, County Hospital, since Jan 2021"))
    == "Met 86 months"
}

test "the page asks whether an LPN in charge was an RN, and whether a manager stayed in her unit" {
  set_time_limit(120s)
  lpn = "LPN, ICU, Oak Manor, Jan 2020 - Dec 2022"
  for (heading, line, before, units, after) in [
    (lpn, "Promoted to charge nurse in Jan 2021", "0–24", "ICU or Not RN work", "24"),
    (job, "Became a nurse educator in Jan 2021", "12–36", "ICU or Other nursing", "36"),
  ] {
    tab = open_for_24("{heading}\n• {line}")
    expect outcome(tab) == "Not settled {before} months"
    expect tab.texts(css(".positions td > div > span"))[6] == units
    expect tab.texts(css(".open h3")) == ["Which unit was it, mainly?"]
    expect tab.texts(css(".open .about"))[0].ends_with("“{line}”")
    tab.click(css(".choices > button", text: "ICU"))
    expect outcome(tab) == "Met {after} months"
  }
}

test "a certificate and the next job leave one row, and a unit's usual spelling splits it" {
  set_time_limit(120s)
  lines = "• Became certified in emergency nursing in 2021\n• Left in 2022 for a home health job"
  tab = open_for_24("{job}\n{lines}")
  expect outcome(tab) == "Met 36 months" and tab.count(css(".positions tbody tr")) == 1
  expect tab.texts(css(".sheet mark.ink-unit")) == ["ICU"] and tab.is_visible("Not counted")

  moved = open_for_24("{job}\nTransferred to Med/Surg in Jan 2021")
  expect outcome(moved) == "Not met 12 months"
  expect specialties(moved)[..2].sorted() == ["ICU 12 12", "Med-surg 24 24"]
}
