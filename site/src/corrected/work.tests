// Corrections of a position's specialty and its hours.
import ../stages/corrections { Schedule }
import ../testing/sitting { Sitting, dietitian, traveler }

test "a specialty and hours each count as they say, and can be taken back" {
  var it = Sitting(dietitian)
  expect it.outcome() == "Met, 48 months"
  it.correct(1, :specialty([:not_nursing]))
  expect it.outcome() == "Met, 24 months"
  it.correct(2, :hours(:weekly(24)))
  expect it.outcome() == "Not met, 14.4 months"
  it.take_back(1, :specialty)
  expect it.outcome() == "Met, 38.4 months"
  it.text = "Ana Ruiz\n{it.text}"
  expect it.outcome() == "Met, 38.4 months"
  it.text = it.text.replace("County", "Harbor")
  expect it.outcome() == "Met, 48 months"
}

test "a specialty overrules the title, the section's title and the notes" {
  var it = Sitting(
    each(
      "\nER Tech, Mercy Hospital, Jan 2020 - Dec 2021",
      "\nMercy Children's, ICU, Jan 2020 - Dec 2021",
      "LPN Experience\nMercy Hospital, Jan 2020 - Dec 2021",
      "\nICU RN, Mercy Hospital, Jan 2020 - Dec 2021\n- Started as a CNA\n- Transferred to PACU",
    )
  )
  it.correct(2, :specialty([:icu]))
  expect it.outcome() == "Met, 24 months" and not it.converted().positions[0].mapping.is_rn_assumed
  it.correct(2, :specialty([:icu, :not_nursing]))
  expect it.outcome() == "Not settled, 0–24 months"
  it.correct(2, :specialty([:icu, :emergency]))
  expect it.outcome() == "Not settled, 0–24 months"
  expect it.outcome(specialties: [:icu, :emergency]) == "Met, 24 months"
}

test "hours overrule all that the heading and the notes say, and count as written hours do" {
  said = each(
    ", per diem",
    ", Baylor",
    "\n- Later went part-time",
    "\n- Every other weekend",
    "\n- Relief charge PRN",
  )
  var it = Sitting("ICU RN, Mercy Hospital, Jan 2020 - Aug 2021{said}")
  for (schedule, expected) in [
    (Schedule.full_time, "20 months"),
    (:part_time, "6–16 months"),
    (:per_diem, "1–12 months"),
    (:weekly(1), "0.5 months"),
    (:weekly(35), "17.5 months"),
    (:weekly(36), "20 months"),
  ] {
    it.correct(1, :hours(schedule))
    expect it.outcome() == "Not met, {expected}"
  }
}

test "a placement with no unit or hours of its own takes its agency's corrected ones" {
  var it = Sitting(traveler)
  expect it.outcome(months: 12) == "Not settled, 0–12 months"
  it.correct(1, :specialty([:icu]))
  expect it.outcome(months: 12) == "Met, 12 months"
  expect it.converted().history.jobs[2].specialties == [:emergency]
  it.correct(1, :hours(:weekly(20)))
  expect it.outcome(months: 12) == "Not met, 6 months"
}

test "it takes the corrected title too, unless it has its own" {
  var it = Sitting(traveler)
  it.correct(1, :specialty([:not_nursing]))
  expect it.outcome(specialties: []) == "Not met, 0 months"
  it.text = it.text.replace("ER", "ER RN")
  expect it.outcome(specialties: []) == "Not met, 12 months"

  it = Sitting(traveler.replace("Travel RN", "Travel CNA").replace("ER", "ER Tech"))
  it.correct(1, :specialty([:icu]))
  expect it.outcome(specialties: []) == "Not met, 12 months"
}

test "call takes nothing from a placement whose agency is corrected to full time" {
  var it = Sitting(traveler.replace("Dec 2020", "Dec 2020\n    - On call 12 hours a week"))
  it.correct(1, :specialty([:icu]))
  expect it.outcome(months: 12) == "Not settled, 3.6–12 months"
  it.correct(1, :hours(:full_time))
  expect it.outcome(months: 12) == "Met, 12 months"
}

test "the months between placements may be in a placement's corrected unit" {
  var it = Sitting("Aya, Jan - Dec 2020\n- Mercy Hospital ER, Jan - Mar 2020")
  it.correct(2, :specialty([:icu]))
  expect it.outcome() == "Not met, 3–12 months"
  expect it.outcome(specialties: [:emergency]) == "Not met, 0 months"
}

test "part-time hours don't take a placement from its agency" {
  var it = Sitting("""
    Travel ICU RN, Aya Healthcare, Jan 2020 - Dec 2021
    Mercy Hospital, Jan 2020 - Dec 2020
    """)
  expect it.outcome() == "Not settled, 12–24 months"
  it.correct(2, :hours(:weekly(20)))
  expect it.outcome() == "Not met, 6–18 months" and it.converted().history.tree.parent(1) == 0
}

test "a correction stays with its own spell, and with its own agency's placement" {
  var it = Sitting("ICU RN, Mercy Hospital, Jan - Dec 2018 and Jan - Jun 2020")
  it.correct(1, :hours(:weekly(20)), spell: 1)
  expect it.outcome() == "Not met, 15 months"

  placement = "- Mercy Hospital, 13 weeks"
  (aya, amn) = ("RN, Aya, Jan-Dec 2019\n{placement}", "RN, AMN, Jan-Dec 2025\n{placement}")
  it = Sitting("{aya}\n{amn}")
  it.correct(2, :specialty([:icu]))
  it.text = "{amn}\n{aya}"
  expect it.converted().positions.map(position => position.fixes.size) == [0, 0, 0, 1]
  it.text = amn
  expect it.converted().positions.all(position => position.fixes.is_empty())
}
