// A line that says what job she left for.
import ../corrected/sitting { Sitting, dates, month }
import ./judging { outcome }

const job = "ICU RN, Mercy Hospital, Jan 2020 - Dec 2022"

// The posting is 36 months of ICU.
fn expect_months(line: Str, expected: Str) {
  expect (line, outcome("{job}\n• {line}", months: 36)) == (line, "{expected} months")
}

test "the job that she left for isn't read into this one" {
  for line in [
    "Left in 2022 for a home health job",
    "Left for a part-time job in 2022",
    "Left for an ER position",
  ] {
    expect_months(line, "Met, 36")
  }
}

test "it's a change if it names the unit that she left, or can't be when the job ended" {
  expect_months("Left the ICU for the ER in 2022", "Not met, 24–35")
  expect_months("Left for the ER from the ICU in 2022", "Not met, 24–35")
  expect_months("Left for an ER position in 2021", "Not met, 12–23")
  expect_months("Left for an ER position in Nov 2022", "Not met, 34")
  expect_months("Left a CNA job for an RN position in 2022", "Not met, 1–12")
  expect_months("Left for the ER, then returned to the ICU in 2022", "Not met, 1–12")
}

test "it goes by the job's end as that's been corrected" {
  var it = Sitting("{job}\n• Left for an ER position in Dec 2021")
  expect it.outcome() == "Not met, 23 months"

  it = Sitting("ICU RN, Mercy Hospital\n• Left for an ER position in Dec 2021")
  it.correct(1, dates(month(2020, 1), month(2021, 12)))
  expect it.outcome() == "Met, 24 months"
  it.correct(1, dates(month(2020, 1), month(2022, 12)))
  expect it.outcome() == "Not met, 23 months"
}
