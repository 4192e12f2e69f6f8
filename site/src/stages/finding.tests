import ../testing/today { this_month }
import ../wording/lines

fn findings(text: Str) -> Findings { find(lines.clauses(text, this_month)) }

fn positions(text: Str) -> List<Text> {
  findings(text).entries.map(it => "{it.title()} | {it.dates?.quote()?.text else "undated"}")
}

test "a heading may be on several lines, with the dates last, first or beside the title" {
  expected: List<Text> = [
    "ICU Nurse, Mercy Hospital | 2018-2020",
    "ER Nurse, Banner Medical Center | 2016-2018",
  ]
  for text in [
    "ICU Nurse\nMercy Hospital\n2018-2020\nER Nurse\nBanner Medical Center\n2016-2018",
    "2018-2020\nICU Nurse\nMercy Hospital\n2016-2018\nER Nurse\nBanner Medical Center",
    "Ana Ruiz\nICU Nurse 2018-2020\nMercy Hospital\nER Nurse 2016-2018\nBanner Medical Center",
  ] {
    expect positions(text) == expected
  }
}

test "a job's duties are notes, even when they have dates" {
  text = """
    Med-surg RN, Mercy, 2016-2021
    - Floated to ICU 2019-2020
    - Employee of the month, May 2018
    - 30-bed unit in a teaching hospital
    Provided care for six patients a shift on a busy floor.
    """
  expect positions(text) == ["Med-surg RN, Mercy | 2016-2021"]
  expect findings(text).entries[0].notes.size == 4
  expect findings(text).skipped.map(it => (it.line, it.reason))
    == [(2, :dated_note), (3, :dated_note)]
}

test "degrees, licenses and other sections aren't positions" {
  text = """
    Ana Ruiz
    Updated May 2026

    RN, BSN, Mercy Hospital, 2018-2020
    BSN, University of Portland, 2012-2016
    RN license, Oregon, 2016-present
    Critical Care Registered Nurse (CCRN), 2019

    Clinical rotations
    ICU, Mercy Hospital, 2015-2016

    Work experience
    RN, University of Utah, 2016-2018
    """
  expect positions(text)
    == ["RN, BSN, Mercy Hospital | 2018-2020", "RN, University of Utah | 2016-2018"]
  expect findings(text).skipped.map(it => (it.line, it.reason)) == [
    (1, :no_job), (2, :no_job), (5, :credential), (6, :credential), (7, :credential),
    (10, :other_section),
  ]
}

test "a job with no dates is still a position" {
  expect positions("ICU RN, Mercy, 2018-2020\nER RN at Banner\nNICU nurse, 3 years")
    == ["ICU RN, Mercy | 2018-2020", "ER RN at Banner | undated", "NICU nurse | undated"]
  expect positions("ICU nurse with 6 years of experience") == []
}

test "an agency's name over a list of hospitals stands by itself" {
  expect positions("Aya Healthcare\nMercy Hospital ICU, 2020\nBanner Hospital ER, 2021")
    == ["Aya Healthcare | undated", "Mercy Hospital ICU | 2020", "Banner Hospital ER | 2021"]
  expect positions("Travel RN\nAya Healthcare\n2020-2021")
    == ["Travel RN, Aya Healthcare | 2020-2021"]
}

test "a job that's pasted twice is found once, and one with two periods is found twice" {
  expect positions("ICU RN, 2018-2020\nICU RN, 2018-2020") == ["ICU RN | 2018-2020"]
  expect positions("ICU RN, 2012-2014 and 2018-2020")
    == ["ICU RN | 2012-2014", "ICU RN | 2018-2020"]
}
