import ../testing/today { this_month }
import ../wording/lines
import ./finding

// Gives each entry's parent, or -1 for one that stands by itself.
fn parents(text: Str) -> List<Int> {
  nest(finding.find(lines.clauses(text, this_month)).entries).tree.above
    .map(it => it.first() else -1)
}

test "what's indented under an agency is its placement" {
  text = """
    Travel RN, Aya, 2020-2022
      - Banner, Jan-Apr 2021
      - Mercy Hospital ICU, 13 weeks
    Staff RN, Sutter, 2016-2020
    """
  expect parents(text) == [-1, 0, 0, -1]
}

test "a placement is found after its indent has been lost" {
  text = """
    Banner ICU, Jan-Apr 2021
    Summit Staffing, 2020-2022
    Mercy Hospital ICU, 13 weeks
    Sutter ER, summer 2021
    Sutter ER, 2016-2019
    """
  expect parents(text) == [1, -1, 1, 1, -1]
}

test "a placement that names its agency is found wherever it is" {
  expect parents("ICU, Banner via Lumen, per diem, 2021-2023\n\nLumen, 2019-2022") == [1, -1]
  expect parents("Aya, 2021\n\nAya, Mercy Hospital, 2021") == [-1, 0]
}

test "placements that follow each other aren't under each other" {
  expect parents("Aya, Banner ICU, Jan-Apr 2021\nAya, Sutter ER, Apr-Sep 2021") == [-1, -1]
}

test "a staff job, a side job or another agency's work isn't a placement" {
  text = """
    Aya, 2019-2023
    Staff RN, Mercy, 2020-2021
    ER RN, Banner, per diem, 2020-2021
    AMN, Sutter ICU, 2020-2021
    """
  expect parents(text) == [-1, -1, -1, -1]
}

test "an agency with no dates takes the list that follows it" {
  expect parents("Aya\nMercy Hospital, 2020\nBanner ER, 2021\n\nSutter ICU, 2018") == [-1, 0, 0, -1]
}

test "a unit or a leave within a job is under it, but a second job isn't" {
  text = """
    Med-surg RN, Mercy Hospital, 2015-2020
      - ICU, 2018-2020
      - ER, per diem, 2019-2020
    Maternity leave, Mar-Aug 2016
    """
  expect parents(text) == [-1, 0, -1, 0]
}

test "a placement that only sounds like an agency takes no others" {
  text = "Sutter ER, 2020\nTravel RN, Banner, 2019-2020\nAya, 2019-2022"
  expect parents(text) == [2, 2, -1]
}
