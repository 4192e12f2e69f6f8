import ./tokens

fn load_in(text: Str) -> Range? {
  line = tokens.of(text)
  combine(tokens.find_all(line, at => read(line, at)).map(it => it.value))
}

test "a figure gives an exact share of a 40-hour week" {
  for text in [
    "0.6 FTE",
    "FTE: .6",
    "60% FTE",
    "24 hrs/wk",
    "24 hours per week",
    "(24 hrs)",
    "24h",
    "24 hrs nights",
    "Hours: 24/week",
    "Hours per week: 24",
    "nights, 0.6",
    "RN (60%)",
    "2x12",
    "two 12-hour shifts a week",
    "48 hours per pay period",
    "part-time, 24 h a week",
  ] {
    expect (text, load_in(text)) == (text, some(Range.exactly(600)))
  }
}

test "36 hours is full time, and nothing is more" {
  for text in ["full-time", "FT", "0.9 FTE", "3x12s", "36 hrs/week", "60 hours weekly", "1.0 FTE"] {
    expect (text, load_in(text)) == (text, some(full_time))
  }

  expect load_in("35 hrs/wk") == Range.exactly(875)
}

test "vague hours give a range" {
  expect load_in("part time") == Range(300, 800)
  expect load_in("every other weekend") == Range(50, 600)
  expect load_in("36 hrs/wk, on and off") == Range(0, 1000)
  expect load_in("three 13-week contracts") == Range(0, 1000)
  expect load_in("PRN") == Range(50, 600)
  expect load_in("24-32 hours/week") == Range(600, 800)
  expect load_in("2 shifts a week") == Range(400, 600)
  expect load_in("2 shifts per month") == Range(92, 138)
  expect load_in("full-time, then per diem") == Range(50, 1000)
}

test "what isn't the job's hours is passed over" {
  for text in [
    "12-hour shifts",
    "12 hr nights",
    "gave PRN medications",
    "Ft. Worth",
    "30 hours of CE",
    "10 weeks",
    "2 x 12 week rotations",
    "cut falls by 50%",
  ] {
    expect (text, load_in(text)) == (text, none)
  }
}

test "a load is described in hours" {
  expect describe(Range(300, 800)) == "12–32 h a week"
  expect describe(Range.exactly(92)) == "3.7 h a week"
  expect describe(full_time) == "full time"
}
