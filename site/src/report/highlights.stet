// Marks the words that were read, to show behind the pasted text.
import ../stages/entry { Entry }
import ../stages/weighting
import ../wording/clause { Clause, Place }

pub type Ink = plain | dates | agency | unit | hours

pub data Piece { text: Text, ink: Ink }

// Gives each line of `text` in pieces.
pub fn of(text: Str, entries: [Entry]) -> List<List<Piece>> {
  marks = entries.flat_map(marks_of).group_by(((place, _)) => place.line)
  var lines = List<List<Piece>>()
  for line in text.split('\n') { lines.push(pieces(line, marks.get(lines.size + 1) else [])) }
  lines
}

fn marks_of(entry: Entry) -> List<(Place, Ink)> {
  (schedule, duties) = weighting.sort_notes(entry.notes)
  entry.heading.flat_map(heading_marks)
    + (entry.heading + schedule + duties).flat_map(it => it.hours.map(hours => (hours.place, Ink.hours)))
}

fn heading_marks(clause: Clause) -> List<(Place, Ink)> {
  var marks = clause.periods.map(it => (it.place, Ink.dates))
  if clause.length is some(length) { marks.push((length.place, :dates)) }
  for term in clause.terms {
    match term.value {
      :unit(_) | :other_role | :leave => marks.push((term.place, :unit))
      :agency | :named_agency(_) => marks.push((term.place, :agency))
      else => {}
    }
  }

  marks
}

fn pieces(line: Str, marks: [(Place, Ink)]) -> List<Piece> {
  var found = List<Piece>(), from = 0
  for (place, ink) in marks.sorted_by(((place, _)) => place.start) {
    if place.start < from { continue }
    found.push(Piece { text: line[from..place.start], ink: :plain })
    found.push(Piece { text: line[place.start..place.end], ink })
    from = place.end
  }

  found.push(Piece { text: line[from..], ink: :plain })
  found
}
