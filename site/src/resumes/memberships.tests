// Memberships, and seats on committees.
import ../stages/finding { Reason }
import ../testing/choosing { pick }
import ../testing/judging { expect_nursing, expect_outcome, expect_set_aside, outcome, year }

test "a membership or a seat on a council isn't a job, under any heading or none" {
  lines = """
    American Association of Critical-Care Nurses, 2018 - present
    Member, AACN, 2018 - present
    Chair, ICU Practice Council, Mercy Hospital, Jan 2019 - Dec 2021
    """
  expect_nursing("{year}\n\nPROFESSIONAL ORGANIZATIONS\n{lines}", "Not met, 12 months", [5, 6, 7])
  expect_nursing("{year}\n\n{lines}", "Not met, 12 months", [4, 5, 6])
}

test "an RN who works for an association, or sits on a committee, loses nothing" {
  visiting = "Home Health RN, Visiting Nurse Association, Jan 2021 - Dec 2021"
  expect_nursing("{year}\n{visiting}", "Met, 24 months", [])
  untitled = "Mercy Hospital, ICU, Jan 2020 - Dec 2021"
  expect_nursing("{untitled}\n- Member of the sepsis committee", "Met, 24 months", [])
}

const seats: [Str] = [
  "Member, AACN",
  "AACN membership",
  "American Association of Critical-Care Nurses",
  "Emergency Nurses Association",
  "Treasurer, Oncology Nursing Society",
  "Chair, ICU Practice Council, Mercy Hospital",
  "ER throughput committee",
  "Staffing Committee, County Hospital",
  "Co-chair, Nurse Practice Council",
  "American Association of Nurse Practitioners",
  "Texas Hospital Association",
  "Member, Visiting Nurse Association",
  "Oncology Nurse Society membership",
  "ICU Practice Councils",
  "Sepsis and ER Committees",
  "State Emergency Associations",
  "Fellow and member, American College of Critical Care",
]

const periods: [Str] = ["2018 - present", "Jan 2019 - Dec 2021", "since 2015", "2016"]

const one_line: [Str] = ["SEAT, DATES", "DATES: SEAT", "SEAT (DATES), 4 hours a month"]

const several_lines: [Str] = [
  "- SEAT, DATES",
  "SEAT\nDATES",
  "DATES\nSEAT",
  "SEAT\nMember, DATES",
  "Bay Hospital\n  SEAT, DATES",
  "SEAT\n  Critical Care Chapter, DATES",
  "SEAT, DATES\n- 2 hours a week",
  "SEAT, DATES\n  - ICU chapter lead, 2019 - 2020",
  "SEAT, DATES\nLed the meetings for 2 hours a week",
]

// Jobs with a title and without, in each layout of a heading.
const jobs: [Str] = [
  "ICU RN, Mercy Hospital, DATES\n",
  "Mercy Hospital, ICU, DATES\n- Part-time\n",
  "ER RN\nMercy Hospital, DATES\n",
  "Mercy Hospital, DATES\nER RN\n",
  "RN\nKaiser\nDATES\n",
  "DATES\nTele RN\nMercy Hospital\n",
  "Mercy Hospital\n  ICU RN, DATES\n",
  "Travel ICU RN, Aya, DATES\n  - Bay Hospital, 13 weeks\n",
]

const headings: [Str] = ["", "PROFESSIONAL ORGANIZATIONS\n", "Leadership\n", "Memberships\n"]

const reasons: [Reason] = [:other_section, :membership, :under_skipped]

data Membership { seat: u8, period: u8 }

fn written(memberships: [Membership], layout: Str) -> Text {
  memberships
    .map(
      it => layout.replace("SEAT", pick(seats, it.seat)).replace("DATES", pick(periods, it.period))
    )
    .join("\n")
}

test "no list of memberships changes a figure, however it's written" (
  job: u8,
  heading: u8,
  layout: u8,
  first: Membership,
  others: List<Membership>,
) {
  above = "{pick(jobs, job).replace("DATES", "Jan - Dec 2020")}\n{pick(headings, heading)}"
  expect_set_aside(
    above,
    written([first] + others, pick(one_line + several_lines, layout)),
    "",
    reasons,
  )
}

test "a membership takes nothing from the jobs right above and below it" (
  job: u8,
  layout: u8,
  first: Membership,
  others: List<Membership>,
) {
  added = written([first] + others, pick(one_line, layout))
  later = pick(jobs, job).replace("DATES", "Jan - Dec 2020")
  earlier = pick(jobs, job).replace("DATES", "Jan - Dec 2019")
  expect_set_aside("", added, later + earlier, reasons)
  expect_set_aside(later, added, earlier, reasons)
  expect_set_aside(later + earlier, added, "", reasons)
}

test "a job at an association counts as one anywhere else, if it has an RN's title" (employer: u8) {
  name =
    pick(["Visiting Nurses Association", "Good Samaritan Society", "Council on Aging"], employer)
  for layout in [
    "ICU RN, NAME, DATES",
    "ICU RN\nNAME, DATES",
    "NAME, DATES\nICU RN",
    "NAME\nICU RN\nDATES",
    "NAME\n  ICU RN, DATES",
    "ICU, NAME, DATES\n  Charge RN",
  ] {
    text = ["Jan - Dec 2020", "Jan - Dec 2019"].map(it => layout.replace("DATES", it)).join("\n")
    expect_outcome(text.replace("NAME", name), outcome(text.replace("NAME", "Kaiser")))
  }
}

const duties: [Str] = [
  "Member of the sepsis committee", "Code team member", "Member, AACN",
  "Served on the practice council", "Active in the state association",
]

test "such a word in a duty takes nothing from its job or the next" (duty: u8, margin: u8) {
  line = "{pick(["- ", "  ", ""], margin)}{pick(duties, duty)}"
  for layout in ["Mercy Hospital, ICU, DATES", "Mercy Hospital, ICU\nDATES", "DATES\nKaiser ICU"] {
    jobs_with_duty =
      ["2020", "2021"].map(it => "{layout.replace("DATES", "Jan - Dec {it}")}\n{line}")
    expect_outcome(jobs_with_duty.join("\n"), "Met, 24 months")
  }
}

test "a job's hours and its sentence are its own, whatever else they mention" {
  went = "- Went part-time in June 2020 to chair the council"
  expect_nursing("{year}\n{went}", "Not met, 7.1–10.6 months", [])
  seat = "- Emergency Nurses Association, 2018 - present"
  expect_nursing("{year}\n{seat}\n- Part-time", "Not met, 3.6–9.6 months", [3])
  expect_nursing("{year}\nMember, AACN (2016), 4 hours a month", "Not met, 12 months", [3])
  notes = "She worked in the ICU from Jan 2020 to Dec 2021 and was a member of the code team."
  expect_nursing(notes, "Met, 24 months", [])
}

test "a membership with no dates doesn't leave the verdict open" {
  expect_nursing("{year}\n\nMember, ICU Council, Mercy Hospital", "Not met, 12 months", [4])
}

test "an agency's placement may be at a society, but a seat isn't a placement" {
  agency = "Travel ICU RN, Aya, Jan 2020 - Dec 2021"
  expect_nursing(
    "{agency}\n- Good Samaritan Society, Jan - Mar 2020",
    "Not settled, 3–24 months",
    [],
  )
  expect_nursing("{agency}\n- Practice Council, Mercy Hospital, 2020", "Met, 24 months", [2])
}

test "a title on its own line is the association's, even below a job that's all on one" {
  job = "Home Health RN\nAmerican Heart Association, Jan 2021 - Dec 2021"
  expect_nursing("{year}\n{job}", "Met, 24 months", [])
  expect_nursing("{year}\nCharge nurse\nMember, AACN, 2018 - present", "Not met, 12 months", [4])
}

test "several committees aren't a job, and nor is being a member of a nurse association" {
  for seat in ["Critical Care Committees", "Member, Visiting Nurse Association"] {
    expect_nursing("{year}\n\n{seat}, Jan 2021 - Dec 2022", "Not met, 12 months", [4])
  }
}
