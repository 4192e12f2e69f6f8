// Counting what was set aside.
import ../testing/judging { year }
import ../testing/sitting { Sitting, dates, month, skills }

fn listed(it: Sitting) -> List<Int> { it.converted().skipped.map(one => Int(one.line)) }

test "a line that's counted is no longer quoted, and a position that's left out is" {
  var it = Sitting(skills)
  expect it.outcome() == "Not met, 12 months" and it.quoted() == [5]
  it.correct(5, :count)
  expect it.outcome() == "Met, 24 months" and listed(it) == [8]
  it.correct(2, :leave_out)
  expect it.outcome() == "Not met, 12 months" and it.quoted() == [2]
}

test "it can be corrected like any other, for as long as it's counted" {
  var it = Sitting(skills)
  it.correct(5, :count)
  it.correct(5, dates(month(2020, 1), month(2020, 6)))
  it.correct(5, :hours(:weekly(20)))
  it.put(2, under: 5)
  expect it.parents() == [5, 0]
  it.take_back(5, :count)
  expect it.converted() == Sitting(skills).converted()
}

const settings: [Str] = [
  "{year}\n\nSKILLS\nJOB\n\nEDUCATION\n- Part-time BSN, State University, 2008 - 2012",
  "{year}\n\nVolunteering\nJOB\n\nFood bank, 2012\n- Per diem",
  "{year}\n\nClinical Rotations\nJOB\nLANGUAGES\n- Spanish, PRN",
]

// Each would be read in the same way under EXPERIENCE.
const jobs: [Str] = [
  "ICU RN, Jan 2016 - Dec 2017",
  "ICU RN, Jan 2016 - Dec 2017\nPart-time, nights",
  "ICU RN, Jan 2016 - Dec 2017\n\n- 0.5 FTE",
  "ICU RN, Jan 2016 - Dec 2017\nTook 3 months of leave",
  "ICU RN, Jan - Jun 2016 and Jan - Jun 2017",
  "RN, Jan 2016 - Dec 2017\n- 24-bed ICU\n- Maternity leave, Mar - May 2016\n- BLS, 2016",
  "Aya, ICU, Jan 2016 - Dec 2017\n  - Bay Hospital, 13 weeks\n  - Alder Hospital ER, 2017\n    - PRN",
  "Lumen, Jan 2016 - Dec 2017\n  - Bay Hospital ICU, Jan - Jun 2016",
]

test "it takes its notes and what's under it, and nothing else, as if it were among the jobs" {
  (setting, job) = (settings[each(0..settings.size)], jobs[each(0..jobs.size)])
  var it = Sitting(setting.replace("JOB", job))
  it.correct(5, :count)
  plain = Sitting("{year}\n\n{job}").converted().history
  expect (it.text, it.converted().history) == (it.text, plain)
}

test "a quoted job is counted with the unit that it was quoted with" {
  var it = Sitting("{year}\n\nSKILLS\nICU RN\n  Jan - Dec 2016\n  Jan - Jun 2018")
  it.correct(6, :count)
  expect it.outcome() == "Met, 24 months"
  it.correct(7, :count)
  expect it.outcome() == "Met, 30 months" and listed(it) == []
}

test "what was set aside for being under a membership comes with it" {
  var it =
    Sitting("{year}\n\nCouncil Bluffs, Jan - Dec 2016\n- 20 hours a week\n- ICU, Jan - Jun 2016")
  expect listed(it) == [4, 5, 6]
  it.correct(4, :count)
  expect it.outcome() == "Not met, 15–18 months" and listed(it) == []
}

test "a dated note is no longer a note on its job, whose other notes stay" {
  var it = Sitting(
    "ER RN, Mercy, Jan 2020 - Dec 2021\n- Transferred patients to ICU, Jan - Dec 2021\n- 0.5 FTE"
  )
  expect it.outcome() == "Not met, 0–12 months"
  it.correct(2, :count)
  expect it.outcome() == "Not met, 6 months"
  expect it.outcome(specialties: [:emergency]) == "Not met, 6 months"
}

test "a repeat takes back its own notes and placements, and no correction of the original" {
  aya = "ICU RN, Aya, Jan - Dec 2020"
  var it = Sitting("{aya}\n\nER RN, 2010\n\n{aya}\n- 20 hours a week\n- Bay Hospital, 13 weeks")
  it.correct(1, :specialty([:pacu]))
  it.correct(5, :count)
  it.correct(5, dates(month(2022, 1), month(2022, 12)))
  expect it.parents() == [0, 0, 0, 5] and it.outcome() == "Not met, 1.5–6 months"
  expect it.outcome(specialties: [:pacu]) == "Not met, 12 months"
}

test "each dated line can be counted, and so can a position with no dates, but not a name" {
  it = Sitting("Ana Ruiz\n\n{year}\n\nSKILLS\nVentilators\n\nICU RN at Banner\n\nBSN, 2016")
  expect it.converted().skipped.map(one => one.key is not none) == [false, false, true, true]
}
