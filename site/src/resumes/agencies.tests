// Agencies that the page doesn't know by name.
import random
import ../rules/range { Range }
import ../rules/specialty { Specialty }
import ../testing/choosing { pick }
import ../testing/judging { converted, expect_outcome, judged, outcome }

test "the months between an unknown agency's placements count only toward the most" {
  text = """
    ICU RN, Jackson Nurse Professionals, Jan 2021 - Dec 2022
      - Mercy Hospital, Jan 2021 - Mar 2021
      - Banner Medical Center, Oct 2022 - Dec 2022
    """
  expect_outcome(text, "Not settled, 6–24 months")
  expect not converted(text).positions.any(it => it.mapping.is_rn_assumed)
}

const names: [Str] = [
  "Aya",
  "Summit Staffing",
  "Jackson Nurse Professionals",
  "Lumen",
  "GQR Global",
]

const hospitals: [Str] = ["Mercy Hospital", "Banner Medical Center", "ICU RN, County Hospital"]
const margins: [Str] = ["- ", "  - ", "  ", "\t"]
const endings: [Str] = ["", ", 36 hrs/wk", ", full time, nights"]

// Other work in the same years, around the agency's.
const surroundings: [Str] = [
  "",
  "Travel nursing, 2020 - 2023\n",
  "ER RN, Stability Partners, 2020 - 2023\n    - Bay Hospital, Jan - Mar 2020\n\n",
]

type Quarter = Int where 0 <= it < 8

const quarters: [Str] = ["Jan - Mar", "Apr - Jun", "Jul - Sep", "Oct - Dec"]

test "whatever an agency is called, only its placements are sure" (
  first: Quarter,
  others: List<Quarter>,
  name: u8,
  hospital: u8,
  margin: u8,
  ending: u8,
  around: u8,
) {
  worked = Set.of([first] + others)
  var text = "{pick(surroundings, around)}ICU RN, {pick(names, name)}, Jan 2021 - Dec 2022"
  for quarter in worked {
    dates = "{quarters[quarter % 4]} {2021 + quarter / 4}"
    text.add("\n{pick(margins, margin)}{pick(hospitals, hospital)}, {dates}{pick(endings, ending)}")
  }

  credit = judged(text).credit
  expect credit.low == 3000 * worked.size and credit.high >= 24_000
}

test "an unknown agency's list is read just as a known one's" (name: u8) {
  for list in [
    "Jan 2021 - Dec 2022\n- Mercy Hospital, Jan - Mar 2021, per diem",
    "Jan 2021 - Dec 2022\n- Banner, Oct - Dec 2022\n- Mercy Hospital, Jan - Mar 2021",
    "Jan 2021 - Dec 2022\n- Bay Hospital, 13 weeks\n- Mercy Hospital, Jan - Mar 2021",
    "Jan 2021 - Dec 2022\n- Completed a contract at Mercy Hospital, Jan - Mar 2021",
    "Jan 2021 - Dec 2022\n  Mercy Hospital\n  Jan - Mar 2021",
    "Jan 2021 - Dec 2022\n- Mercy Hospital, Jan - Mar 2021\nBanner ER, Oct - Dec 2022",
    "0.5 FTE, Jan 2021 - Dec 2022\n- Mercy Hospital, Jan 2021 - Dec 2022, 0.5 FTE",
    "\n- Mercy Hospital, Jan - Mar 2021",
  ] {
    expect_outcome("ICU RN, {pick(names, name)}, {list}", outcome("ICU RN, Aya, {list}"))
  }
}

test "a hospital's job isn't an agency, and nor is one that lists no hospital in its own time" {
  for (employer, line) in [
    ("Mercy Hospital", "Mercy Hospital North, Jan - Mar 2021"),
    ("Kaiser", "Charge nurse, Jan - Mar 2021"),
    ("Kaiser", "Precepted new hires at Mercy Hospital, 2021"),
    ("Kaiser", "Daisy Award, Mercy Hospital, 2021"),
    ("Kaiser", "Employee of the month, Mercy Hospital, May 2021"),
    ("Kaiser", "Hospital-wide sepsis project, 2021"),
    ("Kaiser", "30-bed unit in a teaching hospital"),
    ("Kaiser", "ER RN, Mercy Hospital, 2018 - 2019"),
  ] {
    expect_outcome("ICU RN, {employer}, Jan 2021 - Dec 2022\n- {line}", "Met, 24 months")
  }
}

const half_time = "0.5 FTE, Jan 2020 - Dec 2020"

test "an agency under another isn't added to its own placement" {
  for lines in [
    "  - Cross Country Nurses, Travel ICU RN, YEAR\n    - Mercy Hospital, ICU, YEAR",
    "  - Cross Country Nurses, Travel ICU RN, YEAR\n    - Banner, ICU, YEAR",
    "  - Lumen, YEAR\n    - Summit Staffing, YEAR\n      - Mercy Hospital, YEAR",
    "  - Cross Country, ICU RN, YEAR\nMercy Hospital, ICU, YEAR",
    "  - Lumen, ICU RN, YEAR\n\nMercy Hospital via Lumen, YEAR",
    "  - Lumen, ICU RN, YEAR\n  - Mercy Hospital via Lumen, YEAR",
    "  - Mercy Hospital, ICU, YEAR\n    - MICU, Jul 2020 - Dec 2020",
  ] {
    text = "Aya Healthcare, Travel ICU RN, YEAR\n{lines}".replace("YEAR", half_time)
    expect_outcome(text, "Not met, 6 months")
  }
}

test "a placement takes its hours, its unit and its dates from the nearest agency that gives them" {
  year = "Jan 2020 - Dec 2020"
  for (outer, inner, placement, expected) in [
    ("ICU RN, {year}", "0.5 FTE, {year}", "{year}", "6"),
    ("ER RN, 0.5 FTE, {year}", "ICU, {year}", "{year}", "6"),
    ("ICU RN", "{year}", "13 weeks", "3–12"),
    ("ICU Tech, {year}", "{year}", "{year}", "0"),
  ] {
    text = "Aya, {outer}\n  - Cross Country, {inner}\n    - Mercy Hospital, {placement}"
    expect_outcome(text, "Not met, {expected} months")
  }
}

test "a move within a placement ends the months in its first unit" {
  text = """
    Aya, Travel RN, Jan 2020 - Dec 2021
      - Mercy Hospital, ICU, Jan 2020 - Dec 2021
        - ER, Jan 2021 - Dec 2021
    """
  expect_outcome(text, "Not met, 12 months")
}

test "a job within the dates of two agencies is added to the farther one alone" {
  (aya, amn) =
    ("Aya, ICU RN, 0.5 FTE, Jan 2020 - Dec 2021", "AMN, ER RN, 0.5 FTE, Jan 2020 - Dec 2021")
  job = "ICU RN, Mercy Hospital, {half_time}"
  expect_outcome("{aya}\n{amn}\n{job}", "Not met, 18 months")
  expect_outcome("{amn}\n{aya}\n{job}", "Not met, 6–12 months")
}

test "a placement that runs through two spells with its agency is added to neither" {
  spells = "Aya, ICU RN, 0.5 FTE, Jan 2019 - Dec 2019 and Jan 2020 - Dec 2020"
  expect_outcome("{spells}\n- Mercy Hospital, Jul 2019 - Jun 2020", "Not met, 6–12 months")
  expect_outcome("{spells}\n- Mercy Hospital, 13 weeks", "Not settled, 0–12 months")
}

test "an agency with no unit and no placement of its own could have been in any unit" {
  text = "RN, Aya, Jan 2020 - Dec 2021\nRN, AMN, Jan 2020 - Dec 2021\nER RN, Bay Hospital, Jan - Mar 2020"
  expect_outcome(text, "Not settled, 0–24 months")
}

test "a job with no dates doesn't come between a later agency and its placement" {
  text = "ER RN, Bay Hospital\n\nAya, ICU RN, {half_time}\n- Mercy Hospital, {half_time}"
  expect converted(text).undated.size == 1
  expect_outcome(text, "Not met, 6 months")
}

test "a placement with no dates isn't taken to be in its agency's first spell" {
  text = """
    Aya, ICU RN, Jan 2019 - Dec 2019 and Jan 2025 - Dec 2025
    - Mercy Hospital, 26 weeks
    Staff ICU RN, Bay Hospital, Jan 2025 - Jun 2026
    """
  expect_outcome(text, "Not settled, 18–30 months")
}

test "a placement isn't added to its agency for being as long, or for running past it" {
  agency = "Aya, ICU RN, 0.5 FTE, Jan 2020 - Dec 2021"
  for (placement, expected) in [
    ("Mercy Hospital ICU via Aya, Dec 2019 - Jan 2022", "13"),
    ("Mercy Hospital ICU via Aya, Dec 2021 - Mar 2022", "2–13.5"),
    ("Aya, Banner ICU, Jan 2020 - Dec 2021", "12"),
    ("Travel RN, Banner ICU, Jan 2020 - Dec 2021", "12"),
  ] {
    expect_outcome("{agency}\n\n{placement}, 0.5 FTE", "Not met, {expected} months")
  }
}

test "an agency that gives its length, or is called Regional, still has placements" {
  placement = "ER RN, Mercy Hospital, Jan 2020 - Dec 2020"
  for agency in [
    "Aya, Jan 2020 - Dec 2021 · 2 yrs",
    "Regional Nurse Staffing, Jan 2020 - Dec 2021",
  ] {
    expect_outcome("ICU RN, {agency}\n\n{placement}", "Not met, 0–12 months")
  }
}

const companies: [Str] = ["Aya", "Aya Healthcare", "Summit Staffing", "Regional Nurse Staffing"]

fn over_quarters(first: Int, last: Int) -> Text {
  "{quarters[first % 4][..3]} {2021 + first / 4} - {quarters[last % 4][6..]} {2021 + last / 4}"
}

// Each is half time, so a month that's counted for both shows in the figure.
test "no month counts for both an agency and its placement, however the two are written" (
  name: u8,
  wording: u8,
  ends: [Quarter; 2],
  gives_a_length: Bool,
  is_first: Bool,
) {
  (first, last) = (min(min(ends[0], ends[1]), 5), max(max(ends[0], ends[1]), 2))
  company = pick(companies, name)
  length = if gives_a_length { " (12 months)" } else { "" }
  agency = "ICU RN, {company}, 0.5 FTE, {over_quarters(2, 5)}{length}"

  // Only one that's within its agency's dates can do without the agency's name.
  named: [Str] = ["Mercy Hospital ICU via NAME", "ICU RN, Banner through NAME"]
  unnamed: [Str] = ["ICU RN, Mercy Hospital", "Travel RN, Banner ICU", "NAME, Banner ICU"]
  heading = pick(if 2 <= first and last <= 5 { named + unnamed } else { named.list() }, wording)
  placement = "{heading.replace("NAME", company)}, 0.5 FTE, {over_quarters(first, last)}"

  text = if is_first { "{placement}\n\n{agency}" } else { "{agency}\n\n{placement}" }
  worked = Range(1500 * (last - first + 1), 1500 * (max(last, 5) - min(first, 2) + 1))
  expect (text, judged(text).credit) == (text, worked)
}

test "an unknown agency, or one named like a hospital, isn't added to its own placement" {
  years = "Jan 2020 - Dec 2021"
  for text in [
    "ICU RN, Lumen, 0.6 FTE, {years}\n  - Banner, ICU, 0.5 FTE, {years}",
    "ICU RN, Memorial Nurses Agency, 0.5 FTE, {years}\nICU RN, Mercy Hospital via Memorial Nurses Agency, 0.5 FTE, {years}",
  ] {
    expect_outcome(text, "Not met, 12 months")
  }
}

const shares: [Str] = ["0.25 FTE", "0.5 FTE", "24 hrs/wk", "part-time", "per diem"]

test "under anything but a hospital, an indented position earns just its own hours" (
  outer: u8,
  inner: u8,
  margin: u8,
) {
  year = "Jan 2020 - Dec 2020"
  for employer in ["Lumen", "Kaiser Permanente", "GQR Global", "Children's Care Agency"] {
    position = "Banner, ICU, {pick(shares, inner)}, {year}"
    text = "ICU RN, {employer}, {pick(shares, outer)}, {year}\n{pick(margins, margin)}{position}"
    expect (text, judged(text).credit) == (text, judged(position).credit)
  }
}

const hospital_words: [Str] = [
  "Memorial Nurses", "Regional Medical", "Clinic", "St. Luke's Hospital", "Children's Care",
  "Tri-County Medical Center", "Hospital & Home",
]

test "a name that ends in Agency or Staffing is read just as any other agency's" (
  name: u8,
  ending: u8,
  quarter: Quarter,
) {
  company =
    "{pick(hospital_words, name)} {pick(["Agency", "agency", "Staffing", "Staffing Inc"], ending)}"
  dates = over_quarters(quarter, quarter)
  for list in [
    "\nICU RN, Mercy Hospital via NAME, 0.5 FTE, {dates}",
    "\nER RN, Mercy Hospital, 0.5 FTE, {dates}",
    "\nMercy Hospital, 13 weeks",
    "\n- Banner, 0.25 FTE, ER, {dates}",
    "\n\nICU RN, Banner through NAME, 0.5 FTE, Jun 2022 - Sep 2022",
  ] {
    text = "ICU RN, NAME, 0.5 FTE, {over_quarters(2, 5)}{list}"
    (named, plain) = (text.replace("NAME", company), text.replace("NAME", "Summit Staffing"))
    expect (named, judged(named)) == (named, judged(plain))
  }
}

test "a hospital is still one beside an agency's name, and can have a second job under it" {
  second = "ICU RN, 0.25 FTE, Jan 2020 - Dec 2020"
  for heading in ["Mercy Hospital", "Seattle Children's Hospital"] {
    text = "ICU RN, {heading}, {half_time}\n- {second}"
    expect (text, judged(text, specialties: []).credit) == (text, Range.exactly(9000))
  }

  expect_outcome("Mercy Hospital\n  ICU RN, {half_time}\n    - {second}", "Not met, 9 months")
  for employer in [
    "Mercy Hospital via Summit Staffing", "Mercy Hospital (Summit Staffing)",
    "Mercy Hospital - Summit Staffing", "Mercy Hospital\tSummit Staffing", "Mercy Hospital, agency",
    "Mercy Hospital Agency RN", "Mercy Hospital Staffing Office",
  ] {
    text = "ICU RN, {employer}, {half_time}\nICU RN, Bay Hospital, {half_time}"
    expect_outcome(text, "Not met, 12 months")
  }
}

test "a job within two agencies' dates is the nearer one's, and has its unit" {
  traveler = """
    Travel ICU RN, Aya Healthcare, Jan 2020 - Dec 2022
    Mercy Hospital, Mar 2020 - Jun 2020
    County Hospital, Mar 2021 - Jun 2021

    Travel ICU RN, Cross Country Nurses, Jan 2021 - Dec 2023
    Harbor Hospital, Aug 2021 - Nov 2021
    Cedar Hospital, Mar 2023 - Jun 2023
    """
  expect outcome(traveler, months: 12) == "Met, 16–48 months"

  side_by_side = """
    Aya Healthcare, Travel ICU RN, 0.5 FTE, Jan 2020 - Dec 2020
    Cross Country Nurses, Travel ICU RN, 0.5 FTE, Jan 2020 - Dec 2020
    Mercy Hospital, ICU, 0.25 FTE, Mar 2020 - Aug 2020, travel contract
    """
  expect outcome(side_by_side, months: 12) == "Not met, 7.5–10.5 months"
}

const rivals: [Str] = [
  "Aya, ICU RN, 0.5 FTE, Jan 2020 - Dec 2022",
  "AMN, ER RN, 0.25 FTE, Jan 2021 - Dec 2022",
  "Trustaff, Tele RN, 0.3 FTE, Jul 2020 - Jun 2023",
]

// An indent leaves no doubt whose a placement is. With none, its hours may be up to full time.
test "a job within several agencies' dates counts as if it were indented under the nearest" (
  seed: u32,
  drawn: [(Quarter, u8); 3],
) {
  var agencies = rivals.list(), dice = random.new(seed)
  dice.shuffle(edit agencies)

  // The first gap is above all the agencies.
  var gaps = List.filled(agencies.size + 1, List<Text>())
  for at, (quarter, gap) in drawn {
    employer = ["Mercy Hospital", "ICU RN, Bay Hospital", "County Hospital, ER"][at]
    gaps[Int(gap) % gaps.size].push("{employer}, {over_quarters(quarter, quarter)}")
  }

  var flat = copy gaps[0], indented = List<Text>()
  for at, agency in agencies {
    undated: List<Text> = if gaps[at + 1].is_empty() { [] } else { ["RN, Alder Clinic, 13 weeks"] }
    hours = "at least {agency.split_text(", ").list()[2]}"
    dated = (if at == 0 { copy gaps[0] } else { [] }) + gaps[at + 1]
    placements = dated.map(it => "{it}, {hours}") + undated
    flat += ["{agency}"] + gaps[at + 1] + undated
    indented += ["{agency}"] + placements.map(it => "- {it}")
  }

  (text, plain) = (flat.join("\n"), indented.join("\n"))
  for wanted in [[Specialty.icu].list(), [Specialty.emergency].list(), specialty.nursing] {
    expect (text, judged(text, wanted)) == (text, judged(plain, wanted))
  }
}

test "a job within two spells with the nearer agency is added to neither" {
  aya = "Aya, ER RN, 0.5 FTE, Jan 2019 - Dec 2021"
  for spells in ["2019 - 2020 and 2020 - 2021", "2019 - 2020\nAMN, ICU RN, 0.5 FTE, 2020 - 2021"] {
    text = "{aya}\nAMN, ICU RN, 0.5 FTE, {spells}\nMercy Hospital, Jan - Dec 2020"
    expect_outcome(text, "Not settled, 6–24 months")
    expect_outcome("{text}, 0.5 FTE", "Not met, 6–18 months")
  }
}
