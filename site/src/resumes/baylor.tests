// "Baylor" is both a weekend schedule and an employer.
import ../testing/choosing { pick }
import ../testing/judging { converted, expect_nursing, expect_outcome, judged, outcome }

const dates = "Jan 2020 - Dec 2021"

test "not everyone who worked at Baylor is part-time" {
  for (place, expected) in [
    ("Baylor Scott & White", "Met, 24 months"),
    ("Mercy Hospital, Baylor plan", "Not met, 7.2–19.2 months"),
    ("Baylor", "Not settled, 7.2–24 months"),
    ("Baylor University Medical Center, per diem", "Not met, 1.2–14.4 months"),
  ] {
    expect_nursing("ICU RN, {place}, {dates}", expected, [])
  }
}

const layouts: [Str] = [
  "ICU RN, NAME, {dates}",
  "ICU RN\nNAME\n{dates}",
  "ICU RN, night shift, NAME, {dates}",
  "ICU RN - Weekend - NAME - {dates}",
  "ICU RN, NAME, per diem, {dates}",
  "ICU RN, NAME, 0.5 FTE, {dates}",
  "ICU RN, NAME, full-time, {dates}",
  "SKILLS\n- Vents\nICU RN, NAME, {dates}",
  "RN, NAME, {dates}\n- ICU, {dates}",
  "Travel ICU RN, Aya, {dates}\n- NAME, Jan - Jun 2020",
  "Travel RN, Aya, {dates}\nNAME ICU, Jan - Jun 2020",
  "She worked in the ICU at NAME from Jan 2020 to Dec 2021.",
]

const names: [Str] = [
  "Baylor Scott & White",
  "Baylor University Medical Center",
  "Baylor College of Medicine",
  "Baylor St. Luke's",
  "Baylor-St. Luke's",
  "Baylor Medical Center",
  "Baylor Health",
  "Baylor Hospital",
]

fn titles(text: Str) -> Text {
  converted(text).positions.map(it => copy it.title).join("; ")
}

test "an employer that's named Baylor is read and shown as any other" (layout: u8, name: u8) {
  text = pick(layouts, layout).replace("NAME", pick(names, name))
  other = text.replace("Baylor", "Tyler")
  expect_outcome(text, outcome(other))
  expect titles(text) == titles(other).replace("Tyler", "Baylor")
}

test "where it could be either, the most is an employer's and the least allows for part-time" (
  layout: u8,
) {
  text = pick(layouts, layout)
  either = judged(text.replace("NAME", "Baylor")).credit
  employer = judged(text.replace("NAME", "Tyler")).credit
  schedule = judged(text.replace("NAME", "Tyler, part-time")).credit
  expect either.high == employer.high
  expect either.low == min(employer.low, schedule.low)
}

test "beside a word for a schedule, it's part-time" {
  for word in ["plan", "Program", "shift", "shifts", "weekend", "Weekends"] {
    for words in ["Baylor {word}", "{word} Baylor", "Baylor-{word}", "Baylor ({word})"] {
      expect_outcome("ICU RN, Mercy Hospital, {words}, {dates}", "Not met, 7.2–19.2 months")
    }
  }
}

test "below a heading, the word alone lowers only the least" {
  job = "ICU RN, Mercy Hospital, {dates}"
  expect_outcome("{job}\n- Baylor", "Not settled, 7.2–24 months")
  expect_outcome("{job}\n- Trained new hires at Baylor", "Not settled, 7.2–24 months")
  expect_outcome("{job}\n- Trained new hires at Baylor Scott & White", "Met, 24 months")
  expect_outcome("{job}\n- Baylor weekends", "Not met, 7.2–19.2 months")
}
