// A job's hours, from the résumé to the verdict.
import ../rules/range { Range }
import ../testing/judging { expect_outcome, judged, outcome }

const dates = "Jan 2020 - Dec 2021"
const job = "ICU RN, Mercy Hospital, {dates}"

test "a placement or a spell has the hours that are written below the heading that it's under" {
  expect_outcome(
    "Aya, ICU RN, {dates}\n- Per diem\n- Mercy Hospital, {dates}",
    "Not met, 1.2–14.4 months",
  )
  expect_outcome("{job}\n- Part-time\n- Charge nurse, {dates}", "Not met, 7.2–19.2 months")
}

test "a spell in a job that was on and off was too, and a per diem contract isn't full time" {
  expect_outcome("{job}, on and off\n- Charge nurse, {dates}", "Not settled, 0–24 months")
  expect_outcome(
    "Aya, ICU RN, per diem contracts, {dates}\n- Mercy Hospital, {dates}",
    "Not met, 1.2–14.4 months",
  )
}

test "what fills a job's dates and gives no hours changes nothing, however the job's are given" {
  hours = each(
    ", HOURS",
    "\nHOURS",
    "\n- HOURS",
    "\n- Went HOURS in 2021",
    "\n- Relief charge, HOURS",
  ).replace("HOURS", each("part-time", "PRN", "0.5 FTE", "16-24 hrs/wk"))
  for (heading, list) in [
    ("{job}", "\n- Charge nurse, {dates}"),
    ("Aya, ICU RN, {dates}", "\n- Mercy Hospital, {dates}"),
    ("Aya, ICU RN, {dates}", "\n\nMercy Hospital via Aya, {dates}"),
    ("Aya, ICU RN, {dates}", "\n- AMN, {dates}\n  - Mercy Hospital, {dates}"),
  ] {
    expect_outcome("{heading}{hours}{list}", outcome("{heading}{hours}"))
  }
}

test "a line under a job isn't a second job just because it gives hours" {
  expect_outcome("{job}, 0.5 FTE\n- Charge nurse, ICU, {dates}, 0.5 FTE", "Not met, 12 months")
  expect_outcome("{job}\n- ER, Jan 2021 - Dec 2021, full time", "Not met, 12 months")
  expect_outcome(
    "ICU RN, Lumen, {dates}\n- Assignment, Banner ICU, {dates}, 0.5 FTE",
    "Not met, 12 months",
  )
}

test "saying a job's hours again on a line under it changes nothing" {
  hours = each("full time", "36 hrs/wk", "0.5 FTE", "part-time", "per diem")
  above = each("{job}, {hours}", "{job}\n- {hours}", "ICU RN, Lumen, {dates}, {hours}")
  for line in ["Charge nurse, {dates}", "ER, Jan - Dec 2021", "Banner ICU, Mar - May 2020"] {
    expect_outcome("{above}\n- {line}, {hours}", outcome("{above}\n- {line}"))
  }
}

test "a figure that's only a limit, or one of two, isn't taken as exact" {
  expect_outcome("{job}, up to 36 hours a week", "Not settled, 1.2–24 months")
  expect_outcome("{job}, at least 20 hours a week", "Not settled, 12–24 months")
  expect_outcome("{job}, 24 or 36 hours a week", "Not settled, 14.4–24 months")
  expect_outcome("{job}, nights (12 hours)", "Not settled, 7.2–24 months")
  expect_outcome(
    "ICU RN, Mercy Hospital, 2019 - 2021, less than 2.5 years",
    "Not settled, 14–30 months",
  )
}

test "a job that gives its hours isn't assumed to be full time" {
  expect_outcome("{job}, 36 hours every other week", "Not met, 10.8 months")
  expect_outcome("{job}, 0.625 FTE", "Not met, 15 months")
  expect_outcome("{job}, twice a month", "Not settled, 1.2–24 months")
}

fn expect_to_allow(text: Str, truth: Int) {
  credit = judged(text).credit
  expect (text, credit) == (text, credit.hull(Range.exactly(truth)))
}

type WeeklyHours = Int where 4 <= it <= 32

test "any true account of the hours leaves the truth between the least and the most" (
  hours: WeeklyHours,
  is_below: Bool,
) {
  (fewer, more, share) = (hours - 2, hours + 8, (25 * hours).zero_pad(3))
  accounts: List<Text> = [
    "up to {more} hours a week",
    "less than {more} hrs/wk",
    "no more than {more} hours weekly",
    "<{more} hrs/wk",
    "{more} hours a week or less",
    "at least {fewer} hours a week",
    "more than {fewer} hrs/wk",
    "{fewer}+ hours a week",
    "{fewer} or more hours a week",
    "{hours} or {more} hours a week",
    "between {fewer} and {more} hours a week",
    "{hours}/{more} hrs/wk",
    "{2 * hours} hours every other week",
    "{2 * hours} hours every 2 weeks",
    "{2 * hours} hours bi-weekly",
    "{2 * hours} hrs/pp",
    "{52 * hours} hours a year",
    "{hours} hpw",
    "0.{share} FTE",
    "0,{share} FTE",
    "{hours}/40 time",
    "a few shifts a month",
    "some weekends each year",
  ]
  for account in accounts {
    expect_to_allow("{job}{if is_below { "\n- " } else { ", " }}{account}", 24 * 25 * hours)
  }
}

type Months = Int where 16 <= it <= 34

test "so does any true account of a job's length" (months: Months) {
  (fewer, more) = (months - 2, months + 2)
  accounts: List<Text> = [
    "less than {more} months",
    "under {more} months",
    "up to {more} months",
    "over {fewer} months",
    "at least {fewer} months",
    "more than {fewer} months",
    "{months} or {more} months",
    "over 1 year",
  ]
  for account in accounts {
    expect_to_allow("ICU RN, Mercy Hospital, 2019 - 2021, {account}", 1000 * months)
  }
}

test "hours that changed partway through aren't taken for the whole job's" {
  expect_outcome("{job}, 0.8 FTE then per diem", "Not met, 1.2–19.2 months")
  expect_outcome("{job}, 32 hrs/wk\n- Later went per diem", "Not met, 1.2–19.2 months")
  expect_outcome("{job}\n- Part-time at first", "Not settled, 7.2–24 months")
}

// Each wording, with the least and the most of full time that it can mean.
const schedules: [(Str, Int, Int)] = [
  ("full time", 1000, 1000), ("0.8 FTE", 800, 800), ("20 hrs/wk", 500, 500),
  ("part-time", 300, 800), ("per diem", 50, 600),
]

test "a change of hours may have come in any month" {
  (earlier, later) = (schedules[each(0..schedules.size)], schedules[each(0..schedules.size)])
  for wording in [
    ", EARLIER, then LATER", ", initially EARLIER, now LATER", "\n- EARLIER, later LATER",
    ", EARLIER\n- Switched to LATER", ", LATER\n- EARLIER at first", "\n- EARLIER\n- Went LATER",
  ] {
    text = job + wording.replace("EARLIER", earlier.0).replace("LATER", later.0)
    for months in [1, 23] {
      expect_to_allow(text, months * earlier.1 + (24 - months) * later.1)
      expect_to_allow(text, months * earlier.2 + (24 - months) * later.2)
    }
  }
}

const earlier_job = "ER RN, Bay Hospital, Jan 2018 - Dec 2019"

test "the jobs under a heading on per diem work aren't surely full time" {
  for heading in ["PER DIEM EXPERIENCE", "Per diem:", "Per diem"] {
    expect_outcome("{earlier_job}\n\n{heading}\n{job}", "Not settled, 1.2–24 months")
  }
}

test "hours over a list of jobs allow the truth for each, and take nothing from the job above" {
  (hours, share) = each(("Per diem", 50), ("PART-TIME", 300), ("PRN", 50))
  heading = each("{hours} Experience", "{hours} positions:", "Additional {hours} Work", "{hours}:")
  for layout in ["ICU RN, NAME, DATES\n", "- ICU RN, NAME, DATES\n", "ICU RN\nNAME\nDATES\n\n"] {
    list = [("Mercy Hospital", 2020), ("Alder Hospital", 2021)].map(
      ((name, year)) => layout.replace("NAME", name).replace("DATES", "Jan - Dec {year}")
    )
    later = "\nSTAFF EXPERIENCE\nICU RN, County Hospital, Jan - Dec 2023"
    text = "{earlier_job}\n\n{heading}\n{list.join("")}{later}"
    expect (text, judged(text).credit) == (text, Range(12_000 + 24 * share, 36_000))
    expect (text, judged(text, specialties: [:emergency]).credit) == (text, Range.exactly(24_000))
  }
}

test "hours after a blank line may still be those of the job above" {
  for below in [earlier_job, "- Daisy Award, 2021"] {
    expect_outcome("{job}\n\nPer diem\n{below}", "Not settled, 1.2–24 months")
  }
}

test "a first shift isn't a change of hours, and not every number is a share of time" {
  expect_outcome("{job}\n- Part-time, first shift", "Not met, 7.2–19.2 months")
  expect_outcome("{job}\n- Named a 3 time winner", "Met, 24 months")
}

test "a contingent job isn't full time" {
  expect_outcome("ICU RN (Contingent), Mercy Hospital, {dates}", "Not met, 1.2–14.4 months")
}

test "wherever a heading says contingent, it means what per diem would" {
  for heading in [
    "WORD ICU RN, Mercy Hospital, {dates}",
    "{job} | WORD",
    "{job}, WORD, 0.3 FTE",
    "{job}\nWORD",
    "WORD Charge Nurse\nMercy Hospital ICU\n{dates}",
    "ICU RN, {dates}\nKaiser (WORD)",
    "ICU RN, Aya, WORD, {dates}\n- Mercy Hospital, {dates}",
    "{job}\n- ER RN, WORD, {dates}",
  ] {
    expect_outcome(
      heading.replace("WORD", "Contingent"),
      outcome(heading.replace("WORD", "Per diem")),
    )
  }
}

test "below a heading, contingent says nothing of the job's hours" {
  for line in ["- Trained contingent staff", "Oversees contingent staff", "- Contingent"] {
    expect_outcome("{job}\n{line}", "Met, 24 months")
  }
}
