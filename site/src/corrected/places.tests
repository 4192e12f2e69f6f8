// Corrections of what a position is under.
import ../testing/sitting { Sitting, dates, month, traveler }

const sunrise = """
  Home Health RN, Sunrise Staffing, per diem, Jan 2018 - Dec 2022
  ICU RN, Mercy Hospital, Jan 2020 - Dec 2021
  """

const lumen = """
  ICU RN, Lumen, 0.5 FTE, Jan 2020 - Dec 2021
  ICU RN, Mercy Hospital, 0.5 FTE, Jan 2020 - Dec 2021
  """

test "a position that stands by itself takes nothing from its old agency" {
  var it = Sitting(sunrise)
  expect it.outcome() == "Not settled, 1.2–24 months"
  it.correct(2, :alone)
  expect it.outcome() == "Met, 24 months" and it.converted().positions[1].weight.words == []
}

test "a position that's picked is an agency, whatever the dates" {
  var it = Sitting(lumen)
  expect it.outcome() == "Met, 24 months"
  it.put(2, under: 1)
  expect it.outcome() == "Not met, 12 months"
  it.correct(2, dates(month(2020, 1), month(2020, 12)))
  expect it.outcome() == "Not met, 6–12 months"
  it.correct(2, dates(month(2015, 1), month(2015, 12)))
  expect it.outcome() == "Not met, 6–18 months"
}

test "a correction that names another position needs both headings" {
  var it = Sitting(lumen)
  it.put(2, under: 1)
  it.text = lumen.replace("Lumen", "Kaiser")
  expect it.outcome() == "Met, 24 months" and it.converted().positions[1].fixes == []
}

test "nothing goes under itself, under its own placement or under a leave" {
  var it = Sitting("{lumen}\n\nSabbatical, 2010")
  it.put(1, under: each(1, 4))
  expect it.parents() == [0, 0, 0] and it.converted().positions[0].fixes == []

  it.put(2, under: 1)
  it.put(1, under: 2)
  expect it.converted().positions.sum(position => position.fixes.size) == 1
}

test "what was said stands when new dates would put the agency under its own placement" {
  var it = Sitting("ICU RN, Banner, Jan - Dec 2015\nTravel ICU RN, Aya, Jan 2020 - Dec 2021")
  it.put(2, under: 1)
  it.correct(1, dates(month(2020, 3), month(2020, 6)))
  expect it.parents() == [0, 1]
}

test "a position takes along what's under it, and leaves the rest of its list" {
  var it = Sitting("Aya\nMercy Hospital, 2020\n  - Leave, Mar - May 2020\nBanner ER, 2021")
  it.correct(2, :alone)
  expect it.parents() == [0, 0, 2, 1]

  it = Sitting("{traveler}\n\nICU RN, Lumen, 2010")
  it.put(1, under: 5)
  expect it.parents() == [5, 1, 1, 0]
}

test "a leave with no dates is still from the job above it, once that stands by itself" {
  var it = Sitting("{sunrise}\nMaternity leave")
  it.correct(2, :alone)
  expect it.outcome() == "Not settled, 0–24 months"
}

test "a picked agency takes the jobs within its dates, and an unknown one lets them go" {
  county = "ICU RN, County Hospital, 0.5 FTE, Jan - Jun 2021"
  var it = Sitting("{lumen}\n{county}")
  it.put(2, under: 1)
  expect it.parents() == [0, 1, 1]

  it = Sitting("{lumen.replace("\n", "\n  - ")}\n{county}")
  expect it.parents() == [0, 1, 1]
  it.correct(2, :alone)
  expect it.parents() == [0, 0, 0]
}

test "a placement isn't added to its agency's other spell" {
  aya = each(
    "ICU RN, Lumen, 0.5 FTE, Jan - Jun 2020 and Jul - Dec 2020\n",
    "ICU RN, Aya, 0.5 FTE, Jan - Jun 2020\nICU RN, Aya, 0.5 FTE, Jul - Dec 2020",
  )
  var it = Sitting("{aya}\nStaff ICU RN, Mercy Hospital, 0.5 FTE, Jan - Dec 2020")
  expect it.outcome() == "Not met, 12 months"
  it.put(3, under: 1)
  expect it.outcome() == "Not met, 6 months"
}

test "a leave is taken out of just the job that it's said to be from" {
  jobs = "ER RN, per diem, 2019 - 2022\nICU RN, Jan 2020 - Dec 2021\n\n"
  var it = Sitting(jobs + each("Leave, Mar - May 2021", "Took 3 months of leave"))
  expect it.outcome() == "Not settled, 21–24 months"
  it.put(4, under: 2)
  expect it.outcome() == "Not met, 21 months"
  it.put(4, under: 1)
  expect it.outcome() == "Met, 24 months" and it.converted().positions[0].kind == :job
}

test "a placement stays under its agency, past one between them that can't be counted" {
  var it = Sitting("""
    ICU RN, Aya, 0.5 FTE, Jan - Dec 2020

    ICU RN, Lumen, 2012 - 2010

    ICU RN at Banner

    Staff ICU RN, Mercy Hospital, 0.5 FTE, Jan - Dec 2020
    """)
  for line in [3, 5, 7] { it.put(line, under: line - 2) }
  expect it.outcome() == "Not settled, 6 months"
}
