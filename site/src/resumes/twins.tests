// One part-time job that's listed under two titles.
import random
import ../rules/range { Range }
import ../testing/choosing { pick }
import ../testing/judging { expect_outcome, judged }

const dates = "Jan 2020 - Dec 2021"
const staff = "ICU RN, Mercy Hospital, 0.5 FTE, {dates}"
const charge = "Charge Nurse, ICU, Mercy Hospital, 0.5 FTE, {dates}"

test "a part-time job under two titles isn't surely two jobs" {
  expect_outcome("{staff}\n{charge}", "Not settled, 12–24 months")
  expect_outcome("{charge}\n{staff}", "Not settled, 12–24 months")
  expect_outcome("{staff}\n{charge.replace("Mercy", "County")}", "Met, 24 months")
}

// Each is the same place and unit.
const headings: [Str] = [
  "ICU RN, Mercy Hospital",
  "Charge Nurse, ICU, Mercy Hospital",
  "RN Preceptor at Mercy Hospital ICU",
  "Mercy Hosp. | Critical Care | Staff Nurse",
  "Relief Charge Nurse\tMercy Hospital\tMICU",
  "Senior ICU Nurse, MERCY HOSPITAL, Portland",
  "ICU Nurse II, Mercy",
]

const shares: [Str] = ["0.5 FTE", "0.25 FTE", "16 hrs/wk", "part-time", "per diem"]

type Month = Int where 1 <= it <= 12

test "more titles within a job's dates never raise its least, in any order" (
  titles: [(Month, Month); 3],
  first: u8,
  share: u8,
  seed: u32,
) {
  hours = pick(shares, share)
  job = "{pick(headings, first)}, {hours}, 01/2020 - 12/2020"
  var lines: List<Text> = [job], dice = random.new(seed)
  for at, (from, to) in titles {
    heading = headings[(Int(first) + at + 1) % headings.size]
    lines.push("{heading}, {hours}, {min(from, to)}/2020 - {max(from, to)}/2020")
  }

  dice.shuffle(edit lines)
  text = lines.join("\n")
  (alone, together) = (judged(job).credit, judged(text).credit)
  expect (text, together.low, together.high > alone.high) == (text, alone.low, true)
}

test "the hospital, the unit and the hours may each come from the line above" {
  for text in [
    "Mercy Hospital\n  ICU RN, 0.5 FTE, {dates}\n  Charge Nurse, ICU, 0.5 FTE, {dates}",
    "{staff}\n- Charge nurse, {dates}\n- RN preceptor, {dates}",
    "ICU RN, Aya, 0.5 FTE, {dates}\n- Mercy Hospital, {dates}\n- Charge RN, Mercy Hospital, {dates}",
    "{staff}\n- Charge nurse, Jan - Jun 2020\n{charge}",
    "{staff}\n{charge}\n- RN preceptor, Jan - Jun 2020",
    "{staff}\n{charge}".replace("Mercy Hospital", "Kaiser Permanente"),
  ] {
    expect (text, judged(text).credit.low, judged(text).verdict) == (text, 12_000, :open)
  }
}

test "a leave or a doubt about the hours counts under either title" {
  for (note, least) in [("Took 4 months of leave", 10_000), ("On call 1 night a week", 4800)] {
    for text in ["{staff}\n- {note}\n{charge}", "{staff}\n{charge}\n- {note}"] {
      expect (text, judged(text).credit) == (text, Range(least, judged(text).credit.high))
    }
  }
}

test "jobs that differ in hospital, unit or hours, or only overlap, are still added together" {
  for (other, months) in [
    ("Charge Nurse, ICU, Mercy Medical Center, 0.5 FTE, {dates}", 24),
    ("Charge Nurse, ICU, Mercy Hospital North, 0.5 FTE, {dates}", 24),
    ("Charge Nurse, ICU, St. Luke's Hospital, 0.5 FTE, {dates}", 24),
    ("Charge Nurse, ER, Mercy Hospital, 0.5 FTE, {dates}", 24),
    ("Charge Nurse, ICU, Mercy Hospital, 0.25 FTE, {dates}", 18),
    ("Charge Nurse, ICU, Mercy Hospital, 0.5 FTE, Jan 2021 - Dec 2022", 24),
    ("Charge Nurse, ICU, 0.5 FTE, {dates}", 24),
  ] {
    expect (other, judged("{staff}\n{other}", []).credit) == (other, Range.exactly(1000 * months))
  }
}
