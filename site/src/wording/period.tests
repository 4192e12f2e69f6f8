import ../testing/today { this_month }
import ./calendar
import ./tokens

fn period_in(text: Str) -> Period? {
  line = tokens.of(text)
  tokens.find_all(line, at => read(line, at, this_month)).first()?.value
}

fn describe(period: Period) -> Text {
  lengths = period.possible_lengths() else return "backward"
  "{calendar.describe(period.start)} to {calendar.describe(period.end)}, {lengths.low}-{lengths.high}"
}

fn dates(text: Str) -> Text { describe(period_in(text) else return "none") }

fn dates_lasting(text: Str, months: Int) -> Text {
  describe((period_in(text) else return "none").lasting(Range.exactly(months)))
}

test "two dates make a period, and both of its months count" {
  for text in [
    "Jan 2020 – Dec 2020",
    "Jan–Dec 2020",
    "1/20-12/20",
    "01/2020 to 12/2020",
    "2020-01 -- 2020-12",
    "between Jan 2020 and Dec 2020",
    "Jan '20 - Dec 20",
    "01/2020\t12/2020",
    "Start date: 1/2020, End date: 12/2020",
  ] {
    expect (text, dates(text)[..]) == (text, "Jan 2020 to Dec 2020, 12-12")
  }

  expect dates("from May 2020 until the end of 2020") == "May 2020 to Sep–Dec 2020, 5-8"
  expect dates("Jan 2020 - Febuary 2021") == "Jan 2020 to Jan–Dec 2021, 13-24"
  expect dates("Nov–Feb 2020") == "Nov 2019 to Feb 2020, 4-4"
  expect dates("summer 2019 - early 2021") == "Jun–Aug 2019 to Jan–Apr 2021, 18-23"
}

test "years alone leave both ends loose" {
  for text in ["2010-2012", "2010–12", "'10 - '12"] {
    expect (text, dates(text)[..]) == (text, "Jan–Dec 2010 to Jan–Dec 2012, 14-36")
  }

  expect dates("2010-11 to 2012-03") == "Nov 2010 to Mar 2012, 17-17"
}

test "one date holds the whole job, unless the words say that it's the start" {
  expect dates("ICU, summer 2019") == "Jun–Aug 2019 to Jun–Aug 2019, 1-3"
  expect dates("2019 - ICU") == "Jan–Dec 2019 to Jan–Dec 2019, 1-12"
  expect dates("since May 2026") == "May 2026 to Jan 2027, 9-9"
  expect dates("May 2026 - Present") == "May 2026 to Jan 2027, 9-9"
  expect dates("May 2026 –") == "May 2026 to May 2026–Jan 2027, 1-9"
  expect dates("joined Mercy in May 2026") == "May 2026 to May 2026–Jan 2027, 1-9"
  expect dates("until 2019") == "none"
  expect dates("2020 Main Street") == "none"
  expect dates("3/12 shifts") == "none"
}

test "exact days give the length, and a part month isn't sure" {
  expect dates("1/6/2020 - 4/4/2020") == "Jan 2020 to Mar 2020, 3-3"
  expect dates("Jan 20 – Apr 19, 2020") == "Feb 2020 to Apr 2020, 3-3"
  expect dates("1/1/2020 - 12/31/2020") == "Jan 2020 to Dec 2020, 12-12"
  expect dates("1/28/2020 - 2/3/2020") == "Feb 2020 to Jan–Feb 2020, 0-1"
  expect dates("1/28/2020 - June 2020") == "Jan–Feb 2020 to Jun 2020, 5-6"
  expect dates("Jan 2020 - June 5, 2020") == "Jan 2020 to May–Jun 2020, 5-6"
}

test "dates that run backward are noticed" {
  expect dates("2021 - 2019") == "backward"
  expect dates("3/20/2020 - 3/2/2020") == "backward"
  expect dates("2029 - present") == "backward"
}

test "a length narrows the dates, and if they disagree both are allowed" {
  expect dates_lasting("2019", 6) == "Jan–Dec 2019 to Jan–Dec 2019, 6-6"
  expect dates_lasting("March 2019", 6) == "Mar 2019 to Aug 2019, 6-6"
  expect dates_lasting("Jan–Apr 2020", 3) == "Jan 2020 to Mar–Apr 2020, 3-4"
}
