import ../rules/specialty { Specialty }
import ../stages/pipeline
import ../testing/today { this_month }

fn asked(text: Str, months: Int, at_half: [Specialty] = []) -> List<(Int, Topic)> {
  history = pipeline.convert(text, this_month).history
  find(history, Requirement { months, specialties: [:icu] }.halving(at_half), this_month, false)
    .map(it => (it.job, it.topic))
}

test "only what bears on the requirement is asked" {
  text = "ER RN, 2015-2017, PRN\nICU RN, summer 2019 - Dec 2019"
  expect asked(text, 6) == [(1, :start)]
  expect asked(text, 5) == []
  expect asked(text, 8) == []
}

test "a vague job that a sure one covers isn't asked about" {
  text = "ICU RN, Jan 2018 - Dec 2020\nICU RN, 2019, PRN\nICU RN, Jan 2022 - spring 2022"
  expect asked(text, 40) == [(2, :end)]
}

test "a question that settles it either way comes first" {
  expect asked("ICU RN, spring 2018 - Dec 2018\nRN, ICU/Tele, Jan-Dec 2020", 15)
    == [(1, :unit), (0, :start)]
}

test "jobs that hide each other are still asked about" {
  // Either job could give the month, but only if both its unit and its end allow.
  text = "RN, ICU/ER, Mercy, 1/2/2019 - 1/20/2019\nRN, ICU/ER, Banner, 1/2/2019 - 1/20/2019"
  expect asked(text, 1) == [(0, :end), (0, :unit), (1, :end), (1, :unit)]
}

test "a job at half is asked about, and so is a placement that takes months from one" {
  text = "ER RN, 2015-2017, PRN\nStep-down RN, summer 2019 - Dec 2019"
  expect asked(text, 3) == []
  expect asked(text, 3, at_half: [:step_down]) == [(1, :start)]

  placed = "Step-down RN, Mercy Hospital, Jan-Dec 2020\n  ER RN, summer 2020 - Dec 2020"
  expect asked(placed, 3, at_half: [:step_down]) == [(1, :start)]
}

const samples = [
  "ICU RN, 2019-2020",
  "ICU RN, summer 2019 (6 weeks)",
  "RN, Mercy, spring 2020 - 2021, part-time",
  "Aya, 2019-2020\n- Banner ICU, 13 weeks\n- ER, fall 2019",
  "RN, ICU/ER, early 2019, PRN",
  "Travel ICU RN, Jan-Dec 2021\n- ER, 2021",
  "ICU RN, Jan 2019 - Apr 2020\nMaternity leave, Feb - Sep 2020",
  "ICU RN, Aya, Jan-Dec 2022\n- AMN, spring 2022 - Oct 2022\n  - ER, Bay Hospital, summer 2022",
]

type Sample = Int where 0 <= it < samples.size
type Needed = Int where 1 <= it <= 30

test "however the questions are answered, they go on until it's settled" (
  jobs: [Sample; 2],
  months: Needed,
  is_er_at_half: Bool,
  picks: [u8; 24],
) {
  set_time_limit(120s)
  requirement = Requirement { months, specialties: [:icu] }.halving(
    if is_er_at_half { [:emergency] } else { [] }
  )
  var history = pipeline.convert("{samples[jobs[0]]}\n\n{samples[jobs[1]]}", this_month).history
  for pick in picks {
    open = find(history, requirement, this_month, false)
    expect open.is_empty() == (requirement.judge(history, this_month, false).verdict != :open)
    first = open.first() else return
    choice = first.choices[Int(pick) % first.choices.size]
    history = history.given(first.job, choice.fact) else panic("an answer was offered and refused")
    expect requirement.judge(history, this_month, false) == choice.judgment
  }

  panic("the questions didn't end")
}
