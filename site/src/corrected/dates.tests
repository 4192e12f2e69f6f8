// Corrections of a position's dates.
import ../testing/sitting { Sitting, dates, month, year }

test "new dates are asked about as written ones are, and may rule out an answer" {
  var it = Sitting("ICU RN, Mercy Hospital, Jan 20 - Dec 21")
  expect it.outcome() == "Not settled, 0 months"
  it.correct(1, dates(year(2020), month(2021, 12)))
  expect it.outcome() == "Not settled, 13–24 months"
  it.answer(0, :start(12 * 2020))
  expect it.outcome() == "Met, 24 months"
  it.correct(1, dates(month(2020, 3), month(2021, 12)))
  expect it.outcome() == "Not met, 22 months"
  it.correct(1, dates(year(2020), month(2021, 12)))
  expect it.outcome() == "Met, 24 months"
}

test "they replace a length, and may run to the present" {
  var it = Sitting("ICU RN, Mercy Hospital, 2020 (13 weeks)")
  it.correct(1, dates(month(2020, 1), month(2020, 12)))
  expect it.outcome() == "Not met, 12 months"
  it.correct(1, dates(month(2026, 3), none))
  expect it.outcome() == "Not met, 10 months"
}

test "a leave with new dates is taken out of the job around it" {
  var it = Sitting("ICU RN, Mercy Hospital, Jan 2020 - Mar 2022\nMaternity leave")
  expect it.outcome() == "Not settled, 0–27 months"
  it.correct(2, dates(month(2021, 6), month(2021, 8)))
  expect it.outcome() == "Met, 24 months" and it.converted().undated == []
}

test "a leave's dates stay with its own job, though another's leave is worded alike" {
  (mercy, county) =
    ("ICU RN, Mercy Hospital, Jan - Dec 2020", "ICU RN, County Hospital, Jan - Dec 2022")
  leave = each("\nMaternity leave", "\n- Maternity leave", "\n- Leave, 2020 - 2022")
  var it = Sitting("{mercy}{leave}\n{county}{leave}")
  it.correct(2, dates(month(2020, 6), month(2020, 8)))
  it.text = "{county}{leave}\n{mercy}{leave}"
  expect it.converted().segments.map(one => one.fixes().size) == [0, 0, 0, 1]
  it.text = "{county}{leave}"
  expect it.converted().segments.all(one => one.fixes().is_empty())
}

test "positions nest by their new dates" {
  var it = Sitting("""
    Travel ICU RN, Aya, 0.5 FTE, Jan 2020 - Dec 2021
    Mercy Hospital, Jan - Dec 2018
    """)
  it.correct(2, dates(month(2020, 1), month(2020, 12)))
  expect it.outcome() == "Not met, 6–18 months"
  it.correct(1, dates(month(2022, 1), month(2023, 12)))
  expect it.outcome() == "Not settled, 12–24 months"
}

test "new dates can make an unknown name an agency, or an ordinary job again" {
  text = "ICU RN, Lumen, Jan 2020 - Dec 2021\n  - Mercy Hospital ICU, Jan - Dec YEAR"
  (written, given) = each((2018, 2020), (2020, 2018))
  var it = Sitting(text.replace("YEAR", "{written}"))
  it.correct(2, dates(month(given, 1), month(given, 12)))
  plain = Sitting(text.replace("YEAR", "{given}"))
  expect it.converted().history == plain.converted().history
}

test "a spell with new dates keeps what's indented under its heading" {
  var it = Sitting("ICU RN, Aya, Jan - Dec 2018 and Jan - Dec 2020\n- Mercy Hospital, Feb 2018")
  it.correct(1, dates(month(2021, 1), month(2021, 6)), spell: 1)
  expect it.outcome() == "Not met, 7–18 months"
}

test "an answer stays with a placement that's given dates, and with its own spell's leave" {
  var it = Sitting("RN, Aya, Jan - Dec 2020\n- Mercy Hospital, 13 weeks")
  it.answer(1, :specialty(:icu))
  it.correct(2, dates(month(2022, 1), month(2022, 6)))
  expect it.outcome() == "Not met, 6–18 months"

  it = Sitting("ICU RN, Mercy Hospital, Jan - Dec 2018 and Jan - Dec 2020\n- Maternity leave")
  keys = it.converted().positions.map(position => copy position.key)
  it.correct(1, dates(month(2021, 1), month(2020, 1)))
  expect it.converted().positions.map(position => copy position.key) == [keys[1], keys[3]]
}
