// Marks the words that were read, to show behind the pasted text.
import ../stages/segment { Segment }
import ../stages/weighting
import ../wording/clause { Clause, Place }

pub type Ink = plain | dates | agency | unit | hours

pub data Piece { text: Text, ink: Ink }

// Gives each line of `text` in pieces.
pub fn of(text: Str, segments: [Segment]) -> List<List<Piece>> {
  marks = segments.flat_map(marks_of).group_by(((place, _)) => place.line)
  var lines = List<List<Piece>>(), carried = List<(Place, Ink)>()
  for line in text.split('\n') {
    here = carried + (marks.get(lines.size + 1) else [])
    lines.push(pieces(line, here))
    carried = here.filter_map(((place, ink)) => (try past(line, place), ink))
  }

  lines
}

// The part of a place that's on the next line.
fn past(line: Str, place: Place) -> Place? {
  size = line.size + 1
  if place.end <= size { return none }
  Place { line: place.line + 1, start: max(0, place.start - size), end: place.end - size }
}

fn marks_of(segment: Segment) -> List<(Place, Ink)> {
  entry = segment.entry
  (schedule, duties) = weighting.sort_notes(entry.notes)
  (entry.heading + segment.dated_changes).flat_map(heading_marks)
    + (entry.heading + schedule + duties).flat_map(
      it => (it.hours + it.possible_hours).map(hours => (hours.place, Ink.hours))
    )
}

fn heading_marks(clause: Clause) -> List<(Place, Ink)> {
  var marks = clause.periods.map(it => (it.place, Ink.dates))
  if clause.length is some(length) { marks.push((length.place, :dates)) }
  for term in clause.terms {
    match term.value {
      :unit(_) | :other_role | :leave => marks.push((term.place, :unit))
      :agency | :named_agency(_) => marks.push((term.place, :agency))
      else => {}
    }
  }

  marks
}

fn pieces(line: Str, marks: [(Place, Ink)]) -> List<Piece> {
  var found = List<Piece>(), from = 0
  for (place, ink) in marks.sorted_by(((place, _)) => place.start) {
    if place.start < from or place.start >= line.size { continue }
    end = min(place.end, line.size)
    found.push(Piece { text: line[from..place.start], ink: :plain })
    found.push(Piece { text: line[place.start..end], ink })
    from = end
  }

  found.push(Piece { text: line[from..], ink: :plain })
  found
}
