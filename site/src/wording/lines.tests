import ../testing/today { this_month }

fn titles(text: Str) -> List<Text> { clauses(text, this_month).map(it => copy it.title) }

test "a line's title is what's left without its dates and hours" {
  expect titles("ICU RN, Mercy Hospital (Jan–Apr 2020), 0.6 FTE") == ["ICU RN, Mercy Hospital"]
  expect titles("2019 – 2021 | RN (ICU)") == ["RN (ICU)"]
  expect titles("Mercy (ICU, 13 weeks)") == ["Mercy (ICU)"]
  expect titles("She was per diem in the ED at Northside in 2019.") == ["ED at Northside"]
  expect titles("ICU nurse from 2019 to 2021") == ["ICU nurse"]
}

test "bullets and margins give the depth, and blank lines give nothing" {
  found = clauses("Aya\n\n  • Mercy\n\t1. Banner\n-----\n'19 ICU", this_month)
  expect found.map(it => (it.line, it.depth, it.is_bullet))
    == [(1, 0, false), (3, 4, true), (4, 7, true), (6, 0, false)]
}

test "a line about several jobs is cut between them" {
  expect titles("ICU at Mercy 2018-2020, then ER at St. Luke's since 2021")
    == ["ICU at Mercy", "ER at St. Luke's"]
  expect titles("2016-18 Tele, Mercy, 2018-20 ICU, Banner") == ["Tele, Mercy", "ICU, Banner"]
  expect titles("Aya 2020-2022: Mercy (2020, part-time), Banner (2021)")
    == ["Aya", "Mercy", "Banner"]
}

test "a sentence with no dates stays with the job before it" {
  found = clauses("ICU 2018-2020. It was part-time. ER 2020-2022.", this_month)
  expect found.map(it => it.hours.size) == [1, 0]
}

test "two periods of one job stay together" {
  expect clauses("ICU, 2015–2017 and 2019–2020", this_month).map(it => it.periods.size) == [2]
}
