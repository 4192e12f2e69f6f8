// The units, titles and hours that a line gives for one side of a change.
import ./clause { Quote }
import ./hours { Hours }
import ./vocabulary { Term }

pub data Work { terms: List<Quote<Term>> = [], hours: List<Quote<Hours>> = [] }

pub fn Work.is_empty(self) -> Bool { @terms.is_empty() and @hours.is_empty() }

pub fn Work.add(edit self, other: Work) {
  @terms.extend(other.terms)
  @hours.extend(other.hours)
}

pub fn Work.plus(self, other: Work) -> Work {
  Work { terms: @terms + other.terms, hours: @hours + other.hours }
}

pub fn Work.has(self, term: Term) -> Bool { @terms.any(it => it.value == term) }

pub fn is_a_unit(term: Quote<Term>) -> Bool { term.value is :unit(_) }
