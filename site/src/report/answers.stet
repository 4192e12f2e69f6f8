// What the candidate has said since, laid over what the history says.
import json { Json }
import ../rules/history { History }
import ../rules/job { Fact, Stint }
import ../rules/range { Range }
import ../stages/conversion { Conversion }
import ../stages/position { Position }
import ../wording/calendar
import ../wording/hours

// `position` is a position's key, so an answer is no longer used once its heading is edited.
pub data Answer { position: Text, fact: Fact }
pub Answer is Json

// An answer that was used, with the place of its job in the history.
pub data Used { job: Size, answer: Answer }

pub data Answered { history: History, used: List<Used> }

// Whether the answer is true of the position that it names, if there still is one.
spec fn Answer.is_true_in(self, reading: [Stint], positions: [Position]) -> Bool {
  every job, position in positions {
    if position.key == @position { job < reading.size and @fact.is_true_of(reading[job]) }
  }
}

// An answer that the wording rules out is passed over.
pub fn apply(conversion: Conversion, answers: [Answer]) -> Answered {
  spec positions = conversion.positions
  claim result.history.tree == conversion.history.tree
  claim every it in result.used {
    answers.has(it.answer) and positions[it.job].key == it.answer.position
  }

  // What's left is just the readings that agree with the answers that were used.
  claim every reading: List<Stint> {
    result.history.allows(reading)
      == (conversion.history.allows(reading)
        and every it in result.used { it.answer.is_true_in(reading, positions) })
  }

  // True answers never rule out the truth, and each is used if its position is still there.
  claim every truth: List<Stint> {
    if conversion.history.allows(truth)
        and every it in answers { it.is_true_in(truth, positions) } {
      result.history.allows(truth) and every answer in answers {
        if positions.any(it => it.key == answer.position) {
          result.used.any(it => it.answer == answer)
        }
      }
    }
  }

  var history = copy conversion.history, used = List<Used>()
  for answer in answers {
    invariant every it in used {
      answers.has(it.answer)
        and it.job < positions.size
        and positions[it.job].key == it.answer.position
    }

    job = conversion.positions.find_where(it => it.key == answer.position) else continue
    history = history.given(job, answer.fact) else continue
    used.push(Used { job, answer })
  }

  Answered { history, used }
}

pub fn denies_a_leave(fact: Fact, position: Position) -> Bool {
  position.kind is :possible_leave(first_month) and fact == :end(first_month - 1)
}

// The answer as a choice among others, such as "Jun 2019" or "24 h".
pub fn label(fact: Fact, position: Position) -> Text {
  match fact {
    _ if denies_a_leave(fact, position) => "No leave"
    :start(month) | :end(month) => calendar.name(month)
    :load(0) => "None"
    :load(load) if load == hours.full_time.low => "Full time"
    :load(load) => hours.describe(Range.exactly(load)).trim_suffix(" a week")
    :specialty(specialty) => specialty.label
  }
}

// The answer by itself, such as "began Jun 2019".
pub fn describe(fact: Fact, position: Position) -> Text {
  match fact {
    _ if denies_a_leave(fact, position) => "no leave from this job"
    :start(month) => "began {calendar.name(month)}"
    :end(month) => "ended {calendar.name(month)}"
    :load(0) if position.kind == :agency => "no work between placements"
    :load(load) if position.kind == :agency =>
      "{hours.describe(Range.exactly(load))} between placements"
    :load(0) if position.kind == :second_title => "no hours on top of the other job"
    :load(load) if position.kind == :second_title =>
      "{hours.describe(Range.exactly(load))} on top of the other job"
    :load(load) => hours.describe(Range.exactly(load))
    :specialty(specialty) => specialty.label
  }
}
