// Puts a question, and what hangs on it, in words.
import ../rules/range { Range }
import ../rules/requirement { Verdict }
import ../rules/specialty { Specialty }
import ../stages/position { Position, Undated }
import ../wording/hours
import ./answers
import ./figures
import ./questions { Choice, Question }
import ./verdict

pub fn wording(question: Question, position: Position) -> Text {
  is_agency = position.kind == :agency
  reach =
    "The answer goes for {if position.is_a_part() { "all of this part" } else { "the whole job" }}."
  match question.topic {
    :start => "Which was the first month?"
    :end if position.kind is :possible_leave(_) => "Which was the last month away from this job?"
    :end => "Which was the last month?"
    :hours if is_agency => "How many hours a week, between the listed placements?"
    :hours if position.kind == :second_title =>
      "How many hours a week, on top of the other job in that unit?"
    :hours if position.has_undated_change => "How many hours a week? {reach}"
    :hours => "How many hours a week, on average?"
    :unit if is_agency => "Which unit was it, between the listed placements?"
    :unit if position.has_undated_change => "Which unit was it? {reach}"
    :unit => "Which unit was it, mainly?"
  }
}

pub fn about_dates(undated: Undated) -> Str {
  if undated.runs_backward {
    "These dates run backward. What should they be?"
  } else {
    "When did it begin and end?"
  }
}

// Gives "Met if Jun 2019 to Jul 2019. Not met if Aug 2019.", or else how far it could move things.
pub fn stakes(question: Question, position: Position) -> Text {
  decided = [Verdict.met, :not_met].filter(it => question.can_give(it))
  if not decided.is_empty() {
    return decided
      .map(it => "{verdict.title(it)} if {answers_giving(question, position, it)}.")
      .join(" ")
  }

  (gain, loss) = (Range.exactly(question.gain), Range.exactly(question.loss))
  if question.gain > 0 { return "Could add {figures.months(gain)} to the least." }
  if question.loss > 0 { return "Could take {figures.months(loss)} off the most." }
  "It counts together with the other answers."
}

fn answers_giving(question: Question, position: Position, outcome: Verdict) -> Text {
  if question.topic != :unit {
    stretches = question.choices.chunks_by(it => it.judgment.verdict)
    return stretches
      .filter(it => it[0].judgment.verdict == outcome)
      .map(it => from_to(it, position))
      .join(" or ")
  }

  giving = question.choices.filter(it => it.judgment.verdict == outcome)
  others = question.choices.filter(it => it.judgment.verdict != outcome)
  if giving.size > others.size + 2 and not others.is_empty() {
    "anything but {any_of(others, position)}"
  } else {
    any_of(giving, position)
  }
}

fn any_of(choices: [Choice], position: Position) -> Text {
  choices.map(it => answers.label(it.fact, position)).join(" or ")
}

fn from_to(choices: [Choice], position: Position) -> Text {
  first = in_a_sentence(choices[0], position)
  last = in_a_sentence(choices[choices.size - 1], position)
  if choices.size == 1 { first } else { "{first} to {last}" }
}

fn in_a_sentence(choice: Choice, position: Position) -> Text {
  label = answers.label(choice.fact, position)
  is_plain = choice.fact is :load(_) or answers.denies_a_leave(choice.fact, position)
  if is_plain { label.lower_ascii() } else { label }
}

const most_buttons = 12
const usual_hours = [0, 4, 8, 12, 16, 20, 24, 32, 36]

// The answers that get a button each, and the rest, which go in a menu.
pub fn split(
  question: Question,
  position: Position,
  wanted: [Specialty],
) -> (List<Choice>, List<Choice>) {
  if question.choices.size <= most_buttons { return (question.choices, []) }
  (
    question.choices.filter(it => is_likely(it, position, wanted)),
    question.choices.filter(it => not is_likely(it, position, wanted)),
  )
}

fn is_likely(choice: Choice, position: Position, wanted: [Specialty]) -> Bool {
  match choice.fact {
    :start(_) | :end(_) => false
    :load(load) => usual_hours.any(it => hours.load_of(it) == load)
    :specialty(it) => it == :not_nursing or wanted.has(it) or position.mapping.named.has(it)
  }
}
