// A job's hours, from the résumé to the verdict.
import ./judging { expect_outcome, outcome }

const dates = "Jan 2020 - Dec 2021"
const job = "ICU RN, Mercy Hospital, {dates}"

test "a placement or a spell has the hours that are written below the heading that it's under" {
  expect_outcome(
    "Aya, ICU RN, {dates}\n- Per diem\n- Mercy Hospital, {dates}",
    "Not met, 1.2–14.4 months",
  )
  expect_outcome("{job}\n- Part-time\n- Charge nurse, {dates}", "Not met, 7.2–19.2 months")
}

test "a spell in a job that was on and off was too, and a per diem contract isn't full time" {
  expect_outcome("{job}, on and off\n- Charge nurse, {dates}", "Not settled, 0–24 months")
  expect_outcome(
    "Aya, ICU RN, per diem contracts, {dates}\n- Mercy Hospital, {dates}",
    "Not met, 1.2–14.4 months",
  )
}

test "what fills a job's dates and gives no hours changes nothing, however the job's are given" {
  hours = each(
    ", HOURS",
    "\nHOURS",
    "\n- HOURS",
    "\n- Went HOURS in 2021",
    "\n- Relief charge, HOURS",
  ).replace("HOURS", each("part-time", "PRN", "0.5 FTE", "16-24 hrs/wk"))
  for (heading, list) in [
    ("{job}", "\n- Charge nurse, {dates}"),
    ("Aya, ICU RN, {dates}", "\n- Mercy Hospital, {dates}"),
    ("Aya, ICU RN, {dates}", "\n\nMercy Hospital via Aya, {dates}"),
    ("Aya, ICU RN, {dates}", "\n- AMN, {dates}\n  - Mercy Hospital, {dates}"),
  ] {
    expect_outcome("{heading}{hours}{list}", outcome("{heading}{hours}"))
  }
}

test "a line under a job isn't a second job just because it gives hours" {
  expect_outcome("{job}, 0.5 FTE\n- Charge nurse, ICU, {dates}, 0.5 FTE", "Not met, 12 months")
  expect_outcome("{job}\n- ER, Jan 2021 - Dec 2021, full time", "Not met, 12 months")
  expect_outcome(
    "ICU RN, Lumen, {dates}\n- Assignment, Banner ICU, {dates}, 0.5 FTE",
    "Not met, 12 months",
  )
}

test "saying a job's hours again on a line under it changes nothing" {
  hours = each("full time", "36 hrs/wk", "0.5 FTE", "part-time", "per diem")
  above = each("{job}, {hours}", "{job}\n- {hours}", "ICU RN, Lumen, {dates}, {hours}")
  for line in ["Charge nurse, {dates}", "ER, Jan - Dec 2021", "Banner ICU, Mar - May 2020"] {
    expect_outcome("{above}\n- {line}, {hours}", outcome("{above}\n- {line}"))
  }
}

test "a figure that's only a limit, or one of two, isn't taken as exact" {
  expect_outcome("{job}, up to 36 hours a week", "Not settled, 1.2–24 months")
  expect_outcome("{job}, at least 20 hours a week", "Not settled, 12–24 months")
  expect_outcome("{job}, 24 or 36 hours a week", "Not settled, 14.4–24 months")
  expect_outcome("{job}, nights (12 hours)", "Not settled, 7.2–24 months")
  expect_outcome(
    "ICU RN, Mercy Hospital, 2019 - 2021, less than 2.5 years",
    "Not settled, 14–30 months",
  )
}

test "a job that gives its hours isn't assumed to be full time" {
  expect_outcome("{job}, 36 hours every other week", "Not met, 10.8 months")
  expect_outcome("{job}, 0.625 FTE", "Not met, 15 months")
  expect_outcome("{job}, twice a month", "Not settled, 1.2–24 months")
}
