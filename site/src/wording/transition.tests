import ../testing/today { this_month }
import ./calendar
import ./hours
import ./lines

// Gives "med-surg > ICU from Jan 2022", or "" if the line tells of no change.
fn told(line: Str) -> Text {
  change = lines.clauses(line, this_month)[0].transition else return ""
  when = match change.when {
    :undated => ""
    :from(months) => " from {calendar.describe(months)}"
    :until(months) => " until {calendar.describe(months)}"
    :during(start, end) => " from {calendar.describe(start)} to {calendar.describe(end)}"
  }

  "{words(change.before)} > {words(change.after)}{when}".trim()
}

fn words(work: Work) -> Text {
  (work.terms.map(it => copy it.text) + work.hours.map(it => hours.describe(it.value.load))).join(
    " "
  )
}

test "a change is read with what came before it, what came after and when" {
  for (line, expected) in [
    ("Transferred to ER in Sep 2021", "> ER from Sep 2021"),
    ("In 2021 she moved to the Cardiac ICU to gain experience", "> ICU from Jan–Dec 2021"),
    ("Transferred from med-surg to ICU in Jan 2022", "med-surg > ICU from Jan 2022"),
    ("Transferred to ICU from med-surg, 1/2022", "med-surg > ICU from Jan 2022"),
    ("Started in med-surg, then moved to ICU in Jan 2022", "med-surg > ICU from Jan 2022"),
    ("Moved to ER and went per diem in Sep 2021", "> ER 2–24 h a week from Sep 2021"),
    ("Moved to ER in Sep 2021 and later went per diem", "> ER from Sep 2021"),
    ("Promoted to RN after passing the NCLEX in Jan 2022", "> RN from Jan 2022"),
    ("Reduced from 36 to 24 hours a week in May 2021", "full time > 24 h a week from May 2021"),
    ("Part-time from May 2021", "> 12–32 h a week from May 2021"),
    ("0.5 FTE since May 2021 while in school", "> 20 h a week from May 2021"),
    ("0.5 FTE, May - Jul 2021", "> 20 h a week from May 2021 to Jul 2021"),
    ("Worked as a CNA until Dec 2021", "CNA > until Dec 2021"),
    ("Full-time until Dec 2021, then 0.5 FTE", "full time > 20 h a week until Dec 2021"),
    ("Med-surg until Dec 2021, ER since Jan 2022", "Med-surg > ER from Jan 2022"),
    ("Left the ICU for the ER in Jan 2022", "ICU > ER from Jan 2022"),
    ("Accepted a position in the ER in Jan 2022", "> ER from Jan 2022"),
    ("Passed the NCLEX and was promoted to RN in Jan 2022", "> RN from Jan 2022"),
    ("Moved to ICU in Jan 2022 after 2 years in med-surg", "med-surg > ICU from Jan 2022"),
    ("Went half time in Jan 2022 after maternity leave", "> 20 h a week from Jan 2022"),
    ("Half time after Jan 2022", "> 20 h a week from Jan–Feb 2022"),
    ("Transferred to ICU", "> ICU"),
    ("Transferred to ICU, where she won an award in 2022", "> ICU"),
    ("First two years in med-surg", "med-surg >"),
    ("Promoted from patient care tech", "tech >"),
    ("0.5 FTE at first", "20 h a week >"),
  ] {
    expect (line, told(line).replace("  ", " ")) == (line, "{expected}")
  }
}

test "a duty, call, weekends or a stay that's only for a time isn't a change" {
  for line in [
    "Transferred patients to the ER in 2021",
    "Transferred ICU patients to the ER in 2021",
    "Cared for patients transferred to the ICU",
    "Floated to ER in 2021",
    "Went to ER codes in 2021",
    "Went to the ER in 2021 to start IVs",
    "Moved to ER as needed in 2021",
    "Moved to the ER in 2020 to help with the surge",
    "Moved to the ER for 3 months in 2020",
    "Joined the ER trauma team in 2021",
    "Started hemodialysis in 2021",
    "Became a clinical instructor in 2021",
    "Taught classes 4 hrs/wk since 2021",
    "Charge nurse PRN since 2021",
    "Scheduled the part-time staff, Jan 2020 - Dec 2021",
    "Reduced per diem shifts in 2021",
    "Increased hours in the ER in 2021",
    "Accepted transfers from the ER in 2021",
    "Went on leave from the ICU in 2021",
    "Switched to every other weekend in 2021",
    "Went to weekends only in 2021",
    "On call since 2021",
    "Switched to nights in 2021",
    "Part-time, first shift",
    "ICU RN, Mercy Hospital",
  ] {
    expect (line, told(line)) == (line, "")
  }
}

test "a new rank is neither a move nor the start of work as an RN" {
  for (line, is_a_move, is_a_new_rn) in [
    ("Promoted to ICU RN in 2022", true, true),
    ("Transferred to the ICU as a charge nurse in 2022", true, false),
    ("Promoted to ICU charge nurse in 2022", false, false),
    ("Promoted to RN II in 2022", false, false),
    ("Promoted from CNA to charge nurse in 2022", false, true),
    ("Became a per diem ICU nurse in 2022", false, false),
  ] {
    change = lines.clauses(line, this_month)[0].transition else panic("it's a change")
    expect (line, change.is_a_move, change.is_a_new_rn) == (line, is_a_move, is_a_new_rn)
  }
}
