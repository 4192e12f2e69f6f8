import ../report/highlights
import ../rules/earning { Target }
import ../rules/experience
import ../rules/range { Range }
import ../rules/specialty { Specialty }
import ../testing/today { this_month }
import ./mapping
import ./passages

// The least and the most, in months.
fn months(text: Str, wanted: [Specialty] = specialty.nursing) -> (F64, F64) {
  history = convert(text, this_month).history
  credit = experience.over(history, Range(0, this_month - 1), Target { wanted })
  (F64(credit.low) / 1000, F64(credit.high) / 1000)
}

fn units(text: Str) -> List<Text> {
  convert(text, this_month).positions.map(it => mapping.describe(it.mapping.possible))
}

test "plain, vague and part-time jobs come to the months worked out by hand" {
  expect months("ICU RN, Jan 2020 - Dec 2021") == (24.0, 24.0)
  expect months("ICU RN, summer 2019 - Dec 2019") == (5.0, 7.0)
  expect months("ICU RN, 2019 (6 months)") == (6.0, 6.0)
  expect months("ICU RN, Jan-Dec 2020, 0.5 FTE") == (6.0, 6.0)
  expect months("ICU RN, Jan-Oct 2020\n- Part-time, nights") == (3.0, 8.0)
  expect months("ICU RN, Jan-Oct 2020\n- Went down to 20 hours a week in June 2020") == (7.5, 7.5)
  expect months("ICU RN, Oct 2026 - present") == (3.0, 3.0)
  expect months("") == (0.0, 0.0)
}

test "the months between an agency's placements count only toward the most" {
  text = "Travel ICU RN, Aya, Jan-Dec 2020\n- Mercy, Jan-Mar 2020\n- Banner ER, Oct-Dec 2020"
  expect months(text) == (6.0, 12.0)
  expect months(text, [:icu]) == (3.0, 9.0)
  expect months("Travel ICU RN, Aya, Jan-Dec 2020") == (12.0, 12.0)
}

test "an agency that names no unit may have had more work in its placements' units" {
  text = "Aya, Jan-Dec 2020\n- Mercy ICU, Jan-Mar 2020"
  expect months(text, [:icu]) == (3.0, 12.0)
  expect months(text, [:nicu]) == (0.0, 0.0)
}

test "a part-time agency and its placement aren't added together" {
  expect months("Aya, ICU, 0.5 FTE, Jan-Dec 2020\n- Mercy, Jan-Dec 2020") == (6.0, 6.0)
  expect months("Mercy ICU via Aya, 0.5 FTE, Jan-Dec 2020\nAya, 0.5 FTE, Jan-Dec 2020")
    == (6.0, 6.0)
}

test "work that was on and off is unsure, though its placements aren't" {
  expect months("ICU RN, Jan-Dec 2020, on and off") == (0.0, 12.0)
  expect months("Aya, short contracts, Jan-Dec 2020\n- Mercy ICU, Jan-Mar 2020") == (3.0, 12.0)
}

test "a placement with only a length was sometime in its agency's dates" {
  expect months("Aya, Jan-Dec 2020\n- Mercy ICU, 26 weeks", [:icu]) == (6.0, 12.0)
}

test "an agency with no dates earns nothing of its own" {
  expect months("Aya\n- Mercy ICU, Jan-Mar 2020\n- Banner ICU, Oct-Dec 2020") == (6.0, 6.0)
}

test "a leave is taken out of the job around it" {
  expect months("ICU RN, Jan-Dec 2020\nMaternity leave, Mar-Jun 2020") == (8.0, 8.0)
  expect months("ICU RN, Jan-Dec 2020\n- Took maternity leave Mar-Jun 2020") == (8.0, 8.0)
  expect months("ICU RN, Jan-Dec 2020\nTook 3 months of leave") == (9.0, 9.0)
}

test "a move to another unit ends the months in the first" {
  text = "Mercy Hospital, Jan-Dec 2020: med-surg, then ICU from July 2020"
  expect months(text, [:med_surg]) == (6.0, 11.0)
}

test "a placement that runs past its agency's dates isn't added to them" {
  expect months("Aya, 0.5 FTE, Jan-Dec 2020\nMercy ICU, 0.5 FTE, Jul 2020 - Feb 2021") == (4.0, 7.0)
}

test "a title or a certificate doesn't hide an RN's job" {
  expect months("Assistant Nurse Manager, ICU, Jan-Dec 2020") == (12.0, 12.0)
  expect months("ICU RN, Banner, Jan-Dec 2020, CCRN certification") == (12.0, 12.0)
  expect months("Critical Care Nurse certification, Jan-Dec 2020") == (0.0, 0.0)
}

test "work that isn't an RN's earns nothing, and work that may not be is unsure" {
  expect months("ICU Tech, Mercy, Jan-Dec 2020") == (0.0, 0.0)
  expect months("CNA, then RN, ICU, Jan-Dec 2020") == (0.0, 12.0)
  expect months("Acme, Jan-Dec 2020") == (0.0, 12.0)
  expect months("RN, Acme, Jan-Dec 2020") == (12.0, 12.0)
}

test "a unit is sure only when the wording makes it so" {
  expect units("RN, CVICU, 2019-2020\n- Took admissions from the ER") == ["ICU"]
  expect units("RN, 4 West, 2019-2020\n- Took admissions from the ER") == ["Unit not stated"]
  expect units("RN, Mercy, 2019-2020, floated to the ICU") == ["Unit not stated"]
  expect units("RN, Mercy, 2019-2020, non-ICU") == ["Unit not stated"]
  expect units("RN, 2019-2020\n- 24-bed surgical ICU") == ["ICU"]
  expect units("Tele RN, 2019-2020\n- Transferred to ICU") == ["Telemetry or ICU"]
  expect units("ICU RN, Seattle Children's, 2019-2020") == ["ICU or PICU"]
}

test "a position with no dates, or with backward ones, is kept out of the count" {
  conversion = convert("ICU RN, Mercy, 2021-2019\nER RN at Banner\nTele RN, 2018", this_month)
  expect conversion.undated.map(it => (it.position.line, it.runs_backward))
    == [(1, true), (2, false)]
  expect conversion.positions.map(it => it.line) == [3]
}

const pieces = [
  "\n",
  "\n- ",
  "\n    ",
  "\n\n",
  ", ",
  " - ",
  "/",
  ".",
  "(",
  ")",
  "'",
  " to ",
  "via ",
  "since ",
  "RN ",
  "ICU ",
  "OR ",
  "Aya ",
  "Hospital ",
  "CNA ",
  "leave ",
  "Education",
  "2019",
  "2021",
  "12",
  "3",
  "0",
  "999",
  "Jan ",
  "winter ",
  "present",
  " weeks",
  " years",
  " FTE",
  " hrs/wk",
  "x",
  "PRN ",
  "é",
  "%",
  "Start: ",
  "End ",
  "Skills:",
  "Work ",
  "\r\n",
  "Licenses",
  "Experience",
  "Member ",
  "Council ",
  "Summary: ",
  "Baylor ",
  "Kaiser ",
  "on call ",
  "every other weekend ",
  "Agency ",
  "LPN ",
  "Contingent ",
  "0.5 FTE ",
  "Transferred to ",
  "Went ",
  "from ",
  "until ",
  " (per diem since 2020)",
  "; ",
  "RN, 2019 - 2022",
  "Med/Surg ",
  "Promoted to nurse manager ",
  "charge nurse ",
  "certified ",
  "school ",
  "student ",
  "Left ",
  "for ",
]

type Piece = Int where 0 <= it < pieces.size

test "no jumble of a history's words breaks the stages" (picks: List<Piece>) {
  text = picks.map(pick => "{pieces[pick]}").join("")
  conversion = convert(text, this_month)
  listed = conversion.history.in_order(conversion.history.employers)
  expect listed.sorted() == List.filled_by(conversion.positions.size, at => Size(at))
  expect Set.of(conversion.positions.map(it => copy it.key)).size == conversion.positions.size
  expect months(text).0 <= months(text).1
  marked = highlights.of(text, conversion.segments)
  expect marked.map(line => line.map(it => copy it.text).join("")).join("\n") == text
}

test "every dated line is a position, dates a change in one, or is listed as not counted" (
  picks: List<Piece>,
) {
  text = picks.map(pick => "{pieces[pick]}").join("")
  conversion = convert(text, this_month)
  for line in lines.clauses(text, this_month).filter(it => it.is_dated()) {
    is_position = conversion.segments.any(
      segment => segment.entry.heading.any(
        it => (it.line, it.text[..]) == (line.line, line.text[..])
      )
    )
    is_listed = conversion.skipped.any(it => (it.line, it.text[..]) == (line.line, line.text[..]))
    is_a_change =
      conversion.segments.any(segment => segment.dated_changes.any(it => it.is_at(line)))
    expect is_position or is_listed or is_a_change
  }
}

test "every dated line that's set aside is in a passage that a Not met could quote" (
  picks: List<Piece>,
) {
  skipped = convert(picks.map(pick => "{pieces[pick]}").join(""), this_month).skipped
  found = passages.of(skipped)
  for line in skipped.filter(it => it.clause.is_dated()) {
    expect found.any(it => it.text.contains(line.text))
  }
}

test "no text at all breaks them" (text: Text) { _ = convert(text, this_month) }
