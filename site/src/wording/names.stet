// Finds where the names in a line begin and end. Each is given as a span of the line's tokens.
import ../rules/range { Range }
import ./clause { is_in }
import ./terms
import ./tokens { Token, is_at }

const links = "and at by for from in on through to via with"

// The runs of words that no mark, tab or linking word parts. Any of them may hold a name.
pub fn runs(text: Str, line: [Token]) -> List<Range> {
  var found = List<Range>()
  for at, token in line {
    if token.kind != :word or is_at(line, at, links) { continue }
    if edit found.last() is some(run) and are_joined(text, line[run.high], token) {
      run = Range(run.low, at)
    } else {
      found.push(Range.exactly(at))
    }
  }

  found
}

fn are_joined(text: Str, before: Token, after: Token) -> Bool {
  match text[before.end..after.start] {
    " " | "\u{a0}" | "-" | "'" | "’" | "&" | " & " => true
    "." | ". " => before.text.size <= 4  // As in "St. Luke's".
    else => false
  }
}

// The names that end in Agency or Staffing. `taken` has the line's dates and hours.
pub fn of_agencies(text: Str, line: [Token], taken: [Range]) -> List<Range> {
  runs(text, line).filter_map(run => {
    last = try run.values().last_where(at => is_at(line, at, "agency staffing"))

    // Neither "Mercy Hospital Agency RN" nor "Mercy Hospital Staffing Office" is such a name.
    is_its_end = last == run.high
      or is_at(line, last + 1, "inc llc")
      or is_in(taken, last + 1)
      or terms.read(line, last + 1)?.value is some(:unit(_))
    if is_its_end and last > run.low { Range(run.low, last) } else { none }
  })
}
