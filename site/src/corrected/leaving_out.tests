// Leaving a position out.
import ../testing/sitting { Sitting, dates, month, traveler }

fn left_out(it: Sitting) -> List<Int> { it.converted().left_out.map(one => Int(one.position.line)) }

test "an agency goes with its placements, and comes back with its corrections" {
  var it = Sitting(traveler)
  it.correct(1, :specialty([:icu]))
  it.correct(1, :hours(:weekly(20)))
  it.correct(1, :leave_out)
  expect it.converted().positions == [] and left_out(it) == [1, 2, 3]
  expect it.converted().left_out.map(one => one.reason)
    == [:left_out, :under_left_out, :under_left_out]
  it.take_back(1, :leave_out)
  expect it.outcome(months: 12) == "Not met, 6 months"
}

test "what goes along is what's under it once it's been corrected" {
  var it = Sitting("{traveler}\n\nStaff ICU RN, Bay Hospital, Jan - Jun 2015")
  it.correct(1, :leave_out)
  it.correct(3, :alone)
  it.put(5, under: 2)
  expect left_out(it) == [1, 2, 5] and it.outcome(specialties: []) == "Not met, 12 months"
}

test "a Not met quotes it if it has dates and a wanted unit, as corrected" {
  var it = Sitting("{traveler}\n\nICU RN at Banner\nICU Tech, Bay Hospital, 2015 - 2016")
  for line in [2, 3, 5, 6] { it.correct(line, :leave_out) }
  expect it.quoted() == [6] and it.quoted(specialties: [:emergency]) == [3]
  it.correct(1, :specialty([:icu]))
  it.correct(5, dates(month(2017, 1), month(2017, 6)))
  it.correct(6, :specialty([:pacu]))
  expect it.quoted() == [2, 5]
}

test "a leave that's left out takes nothing from its job" {
  var it = Sitting("ICU RN, Mercy Hospital, Jan 2020 - Mar 2022\nMaternity leave")
  if each(true, false) { it.correct(2, dates(month(2021, 6), month(2021, 8))) }
  it.correct(2, :leave_out)
  expect it.outcome() == "Met, 27 months"
}

test "a job's leave goes with it, and doesn't fall on another job" {
  job = each("ER RN, Bay Hospital, 2015 - 2016", "ER RN at Bay Hospital")
  leave = each("Maternity leave", "- Maternity leave", "Took 3 months of leave")
  var it = Sitting("ICU RN, Mercy Hospital, Jan 2020 - Dec 2021\n\n{job}\n{leave}")
  it.correct(3, :leave_out)
  expect it.outcome() == "Met, 24 months" and left_out(it) == [3, 4]
}

test "a leave that may be from either of two jobs is from the one that's left" {
  var it = Sitting("ER RN, 2019 - 2022\nICU RN, Jan 2020 - Dec 2021\nLeave, Mar - May 2021")
  it.correct(1, :leave_out)
  expect it.outcome() == "Not met, 21 months"
}

test "the rest of an agency's list stays its list, and with no list it's an ordinary job" {
  var it = Sitting("Aya, ICU RN\nMercy Hospital, 2020\nBanner Hospital, 2021")
  it.correct(2, :leave_out)
  expect it.parents() == [0, 1]

  it = Sitting("ICU RN, Aya, Jan 2020 - Dec 2021\n- Mercy Hospital ER, Jan - Dec 2020")
  it.correct(2, :leave_out)
  expect it.outcome() == "Met, 24 months"
}

test "leaving out one spell moves neither a correction nor an answer to the other" {
  var it = Sitting("RN, Mercy Hospital, Jan - Dec 2018 and Jan - Jun 2020")
  it.answer(0, :specialty(:icu))
  it.correct(1, :hours(:weekly(20)))
  it.correct(1, :leave_out)
  expect it.outcome() == "Not met, 0–6 months"
}

test "a leave that's said to be from an agency stays when a placement goes" {
  var it =
    Sitting("ICU RN, Aya, Jan 2020 - Dec 2021\n- Mercy Hospital, Jan - Dec 2020\nLeave, Mar 2020")
  it.put(3, under: 1)
  it.correct(2, :leave_out)
  expect it.outcome() == "Not met, 23 months"
}

test "of two that each read as under the other, the lower one goes alone" {
  var it = Sitting("Mercy Hospital, Jan - Jun 2020\n- ICU RN, Aya, Mar 2020 - Mar 2021")
  expect it.parents() == [2, 0]
  it.correct(1, :leave_out)
  expect left_out(it) == [1]
}
