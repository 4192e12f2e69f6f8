import ../testing/today { this_year }
import ./tokens

fn months(text: Str) -> Text {
  line = tokens.of(text)
  found = read(line, 0, this_year) else return "none"
  year = found.value.year else return "no year"
  day = found.value.day.map(day => " day {day}") else ""
  rest = if found.next < line.size { " and more" } else { "" }
  "{calendar.describe(found.value.months_in(year))}{day}{rest}"
}

test "a month is read in any usual spelling" {
  for text in [
    "March 2019", "Mar. 2019", "mar '19", "Mar-2019", "Mar 19", "3/2019", "03.2019", "03-2019",
    "3/19", "2019-03", "March of 2019",
  ] {
    expect (text, months(text)[..]) == (text, "Mar 2019")
  }
}

test "a day is kept" {
  for text in [
    "March 15, 2019", "Mar 15th 2019", "15 March 2019", "3/15/2019", "15/3/19", "2019-03-15",
  ] {
    expect (text, months(text)[..]) == (text, "Mar 2019 day 15")
  }
}

test "a loose date is all the months that it could mean" {
  expect months("2019") == "Jan–Dec 2019"
  expect months("'98") == "Jan–Dec 1998"
  expect months("spring 2019") == "Mar–May 2019"
  expect months("Summer of 2019") == "Jun–Aug 2019"
  expect months("late summer 2019") == "Jun–Aug 2019"
  expect months("fall ’19") == "Sep–Nov 2019"
  expect months("early 2019") == "Jan–Apr 2019"
  expect months("mid-2019") == "May–Aug 2019"
  expect months("end of 2019") == "Sep–Dec 2019"
  expect months("Q3 2019") == "Jul–Sep 2019"
  expect months("around 2019") == "Jul 2018–Jun 2020"
  expect months("approx. March 2019") == "Feb–Apr 2019"
}

test "a winter with one year could be either of two" {
  expect months("winter 2019") == "Dec 2018–Feb 2020"
  expect months("winter 2019–20") == "Dec 2019–Feb 2020"
  expect months("winter 2019/2020") == "Dec 2019–Feb 2020"
}

test "other numbers aren't dates" {
  for text in [
    "1900", "0700-1900", "24/7", "1:2", "97201", "3000", "13/13/2019", "99999999999999999999999",
  ] {
    expect (text, months(text)[..]) == (text, "none")
  }

  expect months("fall prevention") == "no year"
}
