// What the copied summary says of the corrections.
import ../report/fixes
import ../testing/sitting { Sitting, dates, dietitian, month, skills, traveler, year }

fn listed(it: Sitting) -> List<Text> {
  fixes.in_use(it.converted()).map(one => "{one.name}, {one.text()}")
}

test "it counts the corrections, and lists each with what was read and what it is now" {
  var it = Sitting(dietitian)
  expect not it.summary().contains("orrection")
  it.correct(2, :hours(:weekly(24)))
  it.correct(1, :specialty([:not_nursing]))
  expect it.summary() == """
    Needs 24 months of ICU
    Not met: 14.4 months. The history gives only 14.4 of the 24 needed.
    2 corrections are in use.

    My corrections
    - Dietitian, ICU, Mercy Hospital (line 1), specialty: read as ICU, RN assumed; now Not RN work
    - ICU RN, County Hospital, weekends (line 2), hours: read as full time, assumed; now 24 h a week
    """
}

test "what was read is what the page read with no corrections" {
  var it = Sitting(traveler)
  it.correct(1, :hours(:per_diem))
  it.correct(2, :hours(:part_time))
  it.correct(2, :alone)
  it.correct(2, dates(year(2019), none))
  expect listed(it) == [
    "Travel RN, Aya Healthcare (line 1), hours: read as full time, assumed; now per diem",
    "Mercy Hospital (line 2), dates: read as Jan 2020 to Dec 2020 (“Jan 2020 - Dec 2020”); now 2019 to present",
    "Mercy Hospital (line 2), hours: read as full time, assumed; now part-time",
    "Mercy Hospital (line 2), what it's under: read as under Travel RN, Aya Healthcare (line 1); now standing by itself",
  ]
}

test "what's counted and what's left out are listed, and a Not met quotes the second" {
  var it = Sitting(skills)
  it.correct(5, :count)
  it.correct(2, :leave_out)
  expect it.summary().lines()[4..] == [
    "My corrections",
    "- ICU RN, Mercy Hospital (line 2), whether it counts: read as a position; now left out",
    "- ICU RN (line 5), whether it counts: read as set aside, since it isn't in a section on work; now counted",
    "",
    "Set aside, with dates and a unit that this posting wants",
    "- “ICU RN, Mercy Hospital, Jan 2020 - Dec 2020” was left out by me.",
  ]
}

test "a leave's job is named, and two spells are told apart" {
  var it = Sitting("ICU RN, 2018 and 2020\n- Maternity leave")
  it.correct(2, dates(month(2018, 3), month(2018, 5)))
  it.put(2, under: 1)
  expect listed(it) == [
    "Maternity leave (line 2), dates: read as having no usable dates; now Mar 2018 to May 2018",
    "Maternity leave (line 2), what it's under: read as possibly from ICU RN (line 1, 2018) or ICU RN (line 1, 2020); now from ICU RN (line 1, 2018)",
  ]
}
