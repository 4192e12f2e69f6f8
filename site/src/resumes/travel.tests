// Which jobs within an agency's dates are its work.
import ../rules/range { Range }
import ../testing/choosing { pick }
import ../testing/judging { expect_outcome, judged }
import ../testing/sitting { Sitting }

const dates = "Jan 2020 - Dec 2021"
const aya = "ICU RN, Aya Healthcare, 20 hrs/wk, {dates}"

test "a staff nurse's travel assignment is its agency's, and any other staff job stands by itself" {
  job = "ICU Staff Nurse, Mercy Hospital"
  expect_outcome("{aya}\n{job}, travel assignment, 20 hrs/wk, {dates}", "Not met, 12 months")
  expect_outcome("{aya}\n{job}, 20 hrs/wk, {dates}", "Met, 24 months")
}

const titles: [Str] = [
  "ICU RN", "ICU Staff Nurse", "Staff RN, ICU", "Senior Staff Nurse, ICU", "ICU Charge Nurse",
  "Permanent Charge Nurse, ICU", "ICU Staff Nurse II", "RN First Assistant, ICU",
]

const assignments: [Str] = [
  "TITLE, Mercy Hospital, travel assignment, WHEN",
  "Travel TITLE, Mercy Hospital, WHEN",
  "TITLE (contract), Banner, WHEN",
  "Assignment: TITLE, Mercy Hospital, WHEN",
  "TITLE, traveler\nMercy Hospital\nWHEN",
  "TITLE, Mercy Hospital, WHEN\n- Travel assignment",
]

// The assignment fills its agency's dates, so any more than its own half time is the agency's.
test "whatever RN's title it has, a travel assignment is never added to its own agency" (
  title: u8,
  wording: u8,
  hours: u8,
  is_first: Bool,
) {
  agency = "ICU RN, Aya Healthcare, {pick(["20 hrs/wk, ", "per diem, ", ""], hours)}{dates}"
  job = pick(assignments, wording)
    .replace("TITLE", pick(titles, title))
    .replace("WHEN", "20 hrs/wk, {dates}")
  text = if is_first { "{job}\n\n{agency}" } else { "{agency}\n\n{job}" }
  expect (text, judged(text).credit) == (text, Range(judged(job).credit.low, 12_000))
}

const on_the_side = "Home Health RN, Sunrise Staffing, per diem, Jan 2018 - Dec 2022"
const mercy = "ICU RN, Mercy Hospital, Jan 2020 - Dec 2022"

test "an agency on the side doesn't turn a hospital nurse down" {
  expect_outcome("{on_the_side}\n{mercy}", "Not settled, 1.8–36 months")
  expect_outcome("{mercy}\n{on_the_side}", "Not settled, 1.8–36 months")
  expect_outcome("{on_the_side}\n  {mercy}", "Not met, 1.8–21.6 months")

  var it = Sitting("{on_the_side}\n{mercy}")
  it.answer(1, :load(1000))
  expect it.outcome() == "Met, 36 months"
}

// Each wording, with the least and the most of full time that it can mean.
const schedules: [(Str, Int, Int)] = [
  ("per diem", 50, 600), ("part-time", 300, 800), ("0.5 FTE", 500, 500), ("36 hrs/wk", 1000, 1000),
]

test "a job that may or may not be an agency's has room for either truth, and no more" {
  (hours, least, most) = schedules[each(0..schedules.size)]
  agency =
    "ER RN, {each("Aya", "Sunrise Staffing")}, Jan 2018 - Dec 2022{each(", ", "\n- ")}{hours}"
  for job in [mercy, "ICU RN\nKaiser\nJan 2020 - Dec 2022", "{mercy}\n- Charge nurse, {dates}"] {
    for text in ["{agency}\n\n{job}", "{job}\n\n{agency}"] {
      expect (text, judged(text).credit) == (text, Range(36 * least, 36_000))
    }
  }

  // Anything more than its dates settles whose it is, and its own hours are its own.
  for job in [
    "- {mercy}",
    "{mercy}, travel assignment",
    "{mercy}, via the agency",
    "{mercy}, {hours}",
  ] {
    text = "{agency}\n{job}"
    expect (text, judged(text).credit) == (text, Range(36 * least, 36 * most))
  }
}
