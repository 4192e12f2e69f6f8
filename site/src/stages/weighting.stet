// The fourth stage weights a position by its share of full time.
import ../rules/range { Range }
import ../wording/clause { Clause }
import ../wording/hours
import ./entry { Entry }

// With no `words`, the hours weren't stated and full time is assumed.
pub data Weight { load: Range, words: List<Text> }

pub fn weigh(entry: Entry, parent: read Entry?) -> Weight {
  if entry.has(:leave) and not entry.has(:nurse) {
    return Weight { load: hours.full_time, words: [] }
  }

  (labels, remarks) = (entry.notes.filter(is_label), entry.notes.filter(note => not is_label(note)))
  usual = stated(entry.heading + labels)
    else inherited(parent)
    else Weight { load: hours.full_time, words: [] }

  // A remark such as "went part-time in 2019" may be about only some of the job.
  other = stated(remarks) else return usual
  Weight { load: usual.load.hull(other.load), words: usual.words + other.words }
}

// An agency's work may be on and off while each of its placements is steady.
fn inherited(parent: read Entry?) -> Weight? {
  weight = try stated((try parent).heading)
  if weight.load.low > 0 { weight } else { none }
}

// Whether a note is about the whole job, as "Part-time, nights" is.
fn is_label(note: Clause) -> Bool {
  note.words.size <= 6 and not note.is_dated() and not note.is_prose()
}

fn stated(clauses: [Clause]) -> Weight? {
  mentions = clauses.flat_map(it => copy it.hours)
  Weight {
    load: try hours.combine(mentions.map(it => it.value)),
    words: mentions.map(it => copy it.text),
  }
}
