// Finds where the names in a line begin and end. Each is given as a span of the line's tokens.
import ../rules/range { Range }
import ./clause { is_in, is_lowercase }
import ./terms
import ./title_words
import ./tokens { Token, is_among, is_at }

const links = "and at by for from in on through to via with"

// The runs of words that no mark, tab or linking word parts. Any of them may hold a name. Nothing
// parts a span that's to be kept `whole`.
pub fn runs(text: Str, line: [Token], whole: [Range] = []) -> List<Range> {
  var found = List<Range>()
  for at, token in line {
    goes_on = whole.any(it => it.low < at <= it.high)
    if not goes_on and (token.kind != :word or is_at(line, at, links)) { continue }
    if edit found.last() is some(run) and (goes_on or are_joined(text, line[run.high], token)) {
      run = Range(run.low, at)
    } else {
      found.push(Range.exactly(at))
    }
  }

  found
}

fn are_joined(text: Str, before: Token, after: Token) -> Bool {
  match text[before.end..after.start] {
    " " | "\u{a0}" | "-" | "'" | "’" | "&" | " & " => true
    "." | ". " => before.text.size <= 4  // As in "St. Luke's".
    else => false
  }
}

// The names that end in Agency or Staffing. `taken` has the line's dates and hours.
pub fn of_agencies(text: Str, line: [Token], taken: [Range]) -> List<Range> {
  runs(text, line).filter_map(run => {
    last = try run.values().last_where(at => is_at(line, at, "agency staffing"))

    // Neither "Mercy Hospital Agency RN" nor "Mercy Hospital Staffing Office" is such a name.
    is_its_end = last == run.high
      or is_at(line, last + 1, "inc llc")
      or is_in(taken, last + 1)
      or terms.read(line, last + 1)?.value is some(:unit(_))
    if is_its_end and last > run.low { Range(run.low, last) } else { none }
  })
}

// These describe a unit or a role, even with a capital.
pub const unit_words = """
  adult medical surgical cardiac cardiovascular cardiothoracic neuro neuroscience trauma burn level i
  ii iii iv bed acute unit department dept floor room ward facility lab care inpatient
  """

const plain_words = "a an the s our day days night nights shift"

// The words of a line's title that seem to name an employer, in lowercase.
pub fn of_employers(title: Str) -> List<Text> {
  line = tokens.of(title)
  known = tokens.find_all(line, at => terms.read(line, at))
  has_capitals = title != title.lower_ascii()

  // "Surg" and "Delivery" are no names, in "Med/Surg" or "Labor and Delivery".
  units = known.filter(it => it.value is :unit(_) | :aside(_)).map(it => it.span())
  runs(title, line, units).flat_map(run => {
    here = known.filter(it => run.has(it.first))
    others = here.filter(it => it.value is not (:named_agency(_) | :childrens)).map(it => it.span())
    unknown = run.values().filter(at => {
      line[at].kind == :word
        and not is_in(others, at)
        and not is_among(line[at].text, "{unit_words} {title_words.roles} {plain_words}")
    })

    named = unknown.filter(at => not (has_capitals and is_lowercase(title[line[at].start..])))
    is_a_title = here.any(it => it.value is :nurse | :other_role | :unit(:other_nursing) | :leave)
      or run.values().any(at => is_at(line, at, title_words.roles))
    is_a_name = here.any(it => it.value is :facility | :childrens | :named_agency(_) | :agency)
      or is_at(line, run.low - 1, "at via")
      or (named == unknown and not is_a_title)
    if is_a_name { named.map(at => copy line[at].text) } else { [] }
  })
}

test "a name is an employer's unless it's part of a title, a unit or a sentence" {
  expect of_employers("ICU RN, St. Luke's Hospital") == ["st", "luke"]
  expect of_employers("Charge nurse at Banner after orientation") == ["banner"]
  expect of_employers("UCSF, Cardiac ICU") == ["ucsf"]
  expect of_employers("Wound Ostomy Nurse, ECMO specialist for the hospital") == []
  expect of_employers("Labor and Delivery, County Hospital Med/Surg") == ["county"]
}
