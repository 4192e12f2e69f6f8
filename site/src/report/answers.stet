// What the candidate has said since, laid over what the history says.
import json { Json }
import ../rules/history { History }
import ../rules/job { Fact }
import ../rules/range { Range }
import ../stages/conversion { Conversion, Position }
import ../wording/calendar
import ../wording/hours

// `position` is a position's key, so an answer is no longer used once its heading is edited.
pub data Answer { position: Text, fact: Fact }
pub Answer is Json

// An answer that was used, with the place of its job in the history.
pub data Used { job: Size, answer: Answer }

pub data Answered { history: History, used: List<Used> }

// An answer that the wording rules out is passed over.
pub fn apply(conversion: Conversion, answers: [Answer]) -> Answered {
  var history = copy conversion.history, used = List<Used>()
  for answer in answers {
    job = conversion.positions.find_where(it => it.key == answer.position) else continue
    history = history.given(job, answer.fact) else continue
    used.push(Used { job, answer })
  }

  Answered { history, used }
}

// The answer as a choice among others, such as "Jun 2019" or "24 h".
pub fn label(fact: Fact) -> Text {
  match fact {
    :start(month) | :end(month) => calendar.name(month)
    :load(0) => "None"
    :load(load) if load == hours.full_time.low => "Full time"
    :load(load) => hours.describe(Range.exactly(load)).trim_suffix(" a week")
    :specialty(specialty) => specialty.label
  }
}

// The answer by itself, such as "began Jun 2019".
pub fn describe(fact: Fact, position: Position) -> Text {
  match fact {
    :start(month) => "began {calendar.name(month)}"
    :end(month) => "ended {calendar.name(month)}"
    :load(0) if position.kind == :agency => "no work between placements"
    :load(load) if position.kind == :agency =>
      "{hours.describe(Range.exactly(load))} between placements"
    :load(load) => hours.describe(Range.exactly(load))
    :specialty(specialty) => specialty.label
  }
}
