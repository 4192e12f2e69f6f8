// Experience by specialty. The specialties take their shares of each month in turn.
import ./earning { Target }
import ./experience
import ./history { History }
import ./job { Stint, full_month }
import ./range { Range }
import ./specialty { Specialty }
import ./tree { Tree }

pub data Line { target: Target, credit: Range }

// Gives a line for each group of specialties. Where jobs overlap, earlier groups are served first.
pub fn lines(history: History, months: Range, groups: [List<Specialty>]) -> List<Line> {
  claim result.size == groups.size

  // A line counts all of its group that no earlier one has, and comes after just those.
  claim every index in 0..groups.size {
    every it: Specialty {
      is_earlier = groups[..index].any(group => group.has(it))
      result[index].target.ahead.has(it) == is_earlier
        and result[index].target.wanted.has(it) == (groups[index].has(it) and not is_earlier)
    }
  }

  claim every line in result {
    experience.holds_every_reading(line.credit, history, months.low, months.high + 1, line.target)
  }

  // On any reading, all the lines together get no more than one month from a calendar month.
  claim every reading: List<Stint> {
    every month: Int {
      if history.allows(reading) {
        result.sum(line => earning.earned_in(reading, history.tree, month, line.target))
          <= full_month
      }
    }
  }

  var found = List<Line>(), ahead = List<Specialty>()
  for at, group in groups {
    invariant every it: Specialty { ahead.has(it) == groups[..at].any(other => other.has(it)) }
    invariant every reading: List<Stint> {
      every month: Int {
        if history.allows(reading) {
          found.sum(line => earning.earned_in(reading, history.tree, month, line.target))
            == min(full_month, earning.load(reading, history.tree, month, ahead))
        }
      }
    }

    target = Target { wanted: group.filter(it => not ahead.has(it)), ahead: copy ahead }
    found.push(Line { target, credit: experience.over(history, months, target) })
    ahead.extend(target.wanted)
    prove every reading: List<Stint> {
      every month: Int {
        if history.allows(reading) {
          earning.earned_in(reading, history.tree, month, target)
              + min(full_month, earning.load(reading, history.tree, month, target.ahead))
            == min(full_month, earning.load(reading, history.tree, month, ahead))
        }
      }
    } by {
      loads_add_up(reading, history.tree, month, target, ahead)
    }
  }

  found
}

// The work in two separate sets of specialties adds up to the work in both.
proof fn loads_add_up(reading: [Stint], tree: Tree, month: Int, target: Target, both: [Specialty]) {
  require every stint in reading { stint.load >= 0 }
  require every it: Specialty {
    both.has(it) == (target.wanted.has(it) or target.ahead.has(it))
      and not (target.wanted.has(it) and target.ahead.has(it))
  }

  spec wanted = earning.load(reading, tree, month, target.wanted)
  spec ahead = earning.load(reading, tree, month, target.ahead)
  claim wanted >= 0 and ahead >= 0 and wanted + ahead == earning.load(reading, tree, month, both)
}
