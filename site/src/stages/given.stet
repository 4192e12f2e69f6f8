// A unit, a title or hours that a version of a job has. Unlike a `Quote`, it needn't be written.
import ../wording/clause { Quote }
import ../wording/hours { Hours }
import ../wording/vocabulary { Term }

pub type Source =
  | written(words: Text)
  | left_open(by_line: Text)  // A change says nothing of what was on its other side.
  | worked_out                // It follows from a correction, or from the rest of the job.

pub data Given<T> { value: T, source: Source }

pub fn as_written<T: Copy + Owned>(quotes: [Quote<T>]) -> List<Given<T>> {
  quotes.map(it => Given { value: it.value, source: :written(it.text) })
}

// What the page quotes for it.
pub fn Given.words(self) -> Text? {
  match @source {
    :written(text) | :left_open(text) => text
    :worked_out => none
  }
}

// The titles that can be worked out.
pub const an_rn = Given { value: Term.nurse, source: :worked_out }
pub const not_an_rn = Given { value: Term.other_role, source: :worked_out }

pub data Givens { terms: List<Given<Term>> = [], hours: List<Given<Hours>> = [] }

pub fn Givens.is_empty(self) -> Bool { @terms.is_empty() and @hours.is_empty() }

pub fn Givens.add(edit self, other: Givens) {
  @terms.extend(other.terms)
  @hours.extend(other.hours)
}
