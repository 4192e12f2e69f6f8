// A line of a history, or the part of a line that's about one job, with all that was read in it.
import ../rules/range { Range }
import ./calendar
import ./call
import ./cues
import ./departure { Departure }
import ./hours { Hours }
import ./length
import ./names
import ./period { Period }
import ./scan { Scan }
import ./study { Study }
import ./terms
import ./tokens { Found, Token, is_among, is_at }
import ./transition { Transition }
import ./vocabulary { Term }

// Where some words are. Lines count from 1, and `start` and `end` are offsets in the line's bytes.
// Where a period is broken over two lines, they run on past the first line's end.
pub data Place { line: Size, start: Size, end: Size }

pub fn Place.has(self, offset: Int) -> Bool { @start <= offset < @end }

// Something that was read, with the words that it was read from.
pub data Quote<T> { value: T, text: Text, place: Place }

pub fn Quote.is_since(self) -> Bool { @text.lower_ascii().starts_with("since") }

// What a heading over a line says that it lists. Certifications go with licenses.
pub type Listing = licenses | education

pub data Clause {
  line: Size,
  last_line: Size,
  start: Size,  // Where it is in its line, which may have several.
  depth: Size,  // How far in its words begin.
  is_bullet: Bool,
  is_in_brackets: Bool = false,  // It was taken out of the heading on its line.
  text: Text,
  title: Text,  // The text without its dates and hours.
  words: List<Text>,
  periods: List<Quote<Period>>,
  length: Quote<Range>?,
  hours: List<Quote<Hours>>,
  possible_hours: List<Quote<Hours>>,  // These may not be hours, and so stay in the title.
  terms: List<Quote<Term>>,
  departure: Departure? = none,
  studies: List<Study> = [],
  is_about_studies: Bool = false,  // It opens with one, and tells of no change.
  transition: Transition? = none,  // A job's note keeps this only if the change is that job's.
  // These are set once the sections are known.
  listed_under: Listing? = none,
  section_titles: List<Quote<Term>> = [],  // As "LPN" is, under "LPN Experience".
}

// Reads the tokens `part` of the line `text`.
pub fn read(
  text: Str,
  line: Size,
  part: [Token],
  depth: Size,
  is_bullet: Bool,
  this_month: Int,
) -> Clause {
  periods = tokens.find_all(part, at => period.read(part, at, this_month))
  dated = periods.map(it => it.span())
  weights = tokens.find_all(part, at => if is_in(dated, at) { none } else { hours.read(part, at) })
  weighed = dated + weights.map(it => it.span())
  possible = tokens.find_all(part, at => if is_in(weighed, at) {
    none
  } else {
    hours.read_possible(part, at)
  })

  calls = weights.filter(it => it.value.topic == :call)
  lengths =
    tokens.find_all(part, at => if is_in(weighed, at) { none } else { length.read(part, at) })

  var said = Clause {
    line,
    last_line: line + text.count("\n"),
    start: part.first()?.start else 0,
    depth,
    is_bullet,
    text: written(text, part),
    title: title(text, part, weighed + lengths.map(it => it.span())),
    words: part.filter(token => token.kind == :word).map(token => copy token.text),
    periods: quotes(periods, text, line, part),
    length: quotes(lengths, text, line, part).first(),
    hours: quotes(call.mark(part, weights, calls), text, line, part),
    possible_hours: quotes(call.mark(part, possible, calls), text, line, part),
    terms: quotes(terms_in(text, part, weighed), text, line, part),
  }

  said.departure = departure.read(said, part, this_month)
  said.studies = study.find(Scan { said, tokens: part })
  work = said.only_the_work()
  said.transition = transition.read(Scan { said: work, tokens: part }, this_month)
  said.is_about_studies =
    said.transition is none and study.is_the_subject(Scan { said, tokens: part })
  said
}

// A name that ends in Agency or Staffing is an agency's, even with a hospital's word in it.
fn terms_in(text: Str, part: [Token], taken: [Range]) -> List<Found<Term>> {
  agencies = names.of_agencies(text, part, taken)
  tokens.find_all(part, at => terms.read(part, at)).map(it => {
    is_an_agency = it.value is :facility | :childrens and is_in(agencies, it.first)
    if is_an_agency { Found { ..it, value: Term.agency } } else { copy it }
  })
}

pub fn is_in(spans: [Range], at: Int) -> Bool { spans.any(span => span.has(at)) }

fn written(text: Str, part: [Token]) -> Text {
  if part.is_empty() { return "" }
  text[part[0].start..part[part.size - 1].end].lines().map(it => "{it.trim()}").join(" ")
}

fn quotes<T: Copy + Owned>(
  all: [Found<T>],
  text: Str,
  line: Size,
  part: [Token],
) -> List<Quote<T>> {
  all.map(found => Quote {
    value: found.value,
    text: written(text, part[found.first..found.next]),
    place: Place { line, start: part[found.first].start, end: part[found.next - 1].end },
  })
}

fn title(text: Str, part: [Token], taken: [Range]) -> Text {
  var pieces = List<Text>(), from = 0
  for at in 0..=part.size {
    if at < part.size and not is_in(taken, at) and part[at].kind != :gap { continue }
    piece = written(text, without_loose_ends(part[from..at]))
    if not piece.is_empty() { pieces.push(piece) }
    from = at + 1
  }

  joined = pieces.join(", ").replace("\t", " ")
  if joined.count("(") > joined.count(")") { "{joined})" } else { joined }
}

// A sentence's title begins where it gets to the job.
const storytelling = "i he she they was were has have had been also says worked moved to the as"

// Taking the dates out of "ICU nurse from 2019 to 2021 (nights)" leaves words and marks dangling.
fn without_loose_ends(part: [Token]) -> [Token] {
  glue = "from in for between during and then since about"
  var from = 0, to = part.size
  while from < to
      and (is_at(part, from, glue)
        or is_at(part, from, storytelling)
        or (part[from].kind == :mark and part[from].text != "(")) {
    from += 1
  }

  while from < to
      and (is_at(part, to - 1, glue) or (part[to - 1].kind == :mark and part[to - 1].text != ")")) {
    to -= 1
  }

  part[from..to]
}

// The clause with hours that may lower the least, but never the most.
pub fn Clause.doubted(self) -> Clause {
  Clause { ..self, hours: [], possible_hours: @hours + @possible_hours }
}

pub fn Clause.is_studied(self, place: Place) -> Bool {
  @studies.any(it => it.place.has(place.start))
}

pub fn Clause.is_plainly_about_studies(self) -> Bool {
  @is_about_studies and not @studies[0].may_be_a_title
}

// The clause without the units and titles that she's certified in or at school for. "Student"
// stays.
pub fn Clause.without_studies(self) -> Clause {
  Clause {
    ..self,
    terms: @terms.filter(it => {
      not (@is_studied(it.place) and it.value is :unit(_) | :aside(_) | :nurse | :other_role)
        or it.text.lower_ascii().contains("student")
    }),
  }
}

fn Clause.only_the_work(self) -> Clause {
  Clause {
    ..self,
    terms: @terms.filter(it => not @is_studied(it.place)),
    hours: @hours.filter(it => not @is_studied(it.place)),
  }
}

// Whether the two are the same words of the text, whatever the stages have marked on them since.
pub fn Clause.is_at(self, other: Clause) -> Bool { @line == other.line and @start == other.start }

pub fn Clause.is_dated(self) -> Bool { not @periods.is_empty() }

pub fn Clause.has(self, term: Term) -> Bool { @terms.any(it => it.value == term) }

pub fn Clause.has_unit(self) -> Bool { @terms.any(it => it.value is :unit(_)) }

pub fn Clause.has_role(self) -> Bool { @has(:nurse) or @has(:other_role) or @has(:leave) }

// Some titles, such as "nurse manager", are read as a unit.
pub fn Clause.has_rn_title(self) -> Bool { @has(:nurse) or (@has_unit() and @says("nurse rn")) }

pub fn Clause.has_agency(self) -> Bool { @terms.any(it => it.value is :agency | :named_agency(_)) }

// The words of its title that aren't part of a phrase that the page knows, as they're written.
pub fn Clause.unknown_words(self) -> List<Text> {
  all = tokens.of(@title)
  known = tokens.find_all(all, at => terms.read(all, at)).map(it => it.span())
  var found = List<Text>()
  for at, token in all {
    if token.kind == :word and not is_in(known, at) { found.push(@title[token.start..token.end]) }
  }

  found
}

const trades = "nursing care patient respiratory physical occupational speech"

// Whether it's a title such as "Respiratory therapist", and doesn't just speak of someone's.
pub fn Clause.is_other_title(self) -> Bool {
  @has(:other_role)
    and not @describes_a_duty()
    and @unknown_words().all(word => not is_lowercase(word) or is_among(word, trades))
}

// "Codes across the hospital" names none, unless it's in a history that has no capitals.
pub fn Clause.names_a_hospital(self) -> Bool {
  @terms.any(it => it.value == :facility and (not is_lowercase(it.text) or is_lowercase(@text)))
}

// Whether it names an employer that a job's heading doesn't.
pub fn Clause.names_another_employer(self, heading: [Clause]) -> Bool {
  names.of_employers(@title).any(word => not heading.any(it => it.words.has(word)))
}

// Whether it has a word that a name or a title would have capitalized.
pub fn Clause.has_lowercase_word(self) -> Bool {
  @unknown_words().any(word => is_lowercase(word) and not is_among(word, schedule_words))
}

pub fn is_lowercase(text: Str) -> Bool { text.get(0) is some('a'..='z') }

// Whether any of `choices`, which has spaces between them, is one of the clause's words.
pub fn Clause.says(self, choices: Str) -> Bool { choices.words().list().any(it => @words.has(it)) }

// Whether its first word is one of `choices`, and is followed by a colon.
pub fn Clause.is_labeled(self, choices: Str) -> Bool {
  (label, rest) = @text.cut(':')
  rest is not none and is_among(label.trim().lower_ascii(), choices)
}

const duty_verbs = """
  provided providing provide provides cared managed managing precepted floated administered
  assessed monitored coordinated collaborated educated led trained mentored supervised
  served performed maintained participated responsible promoted transferred moved switched received
  earned awarded completed implemented developed reduced improved delivered titrated took
  """

// Whether it opens as a line about a job's duties does.
pub fn Clause.is_duty(self) -> Bool {
  first = @words.first() else return false
  duty_verbs.words().list().has(first)
}

// These end as a duty's verb does, but tell of the job itself.
const job_openers = """
  worked started joined hired employed placed assigned contracted returned volunteered interned
  traveled registered certified licensed advanced experienced
  """

const other_verbs = """
  made taught gave ran oversaw held built teach teaches supervise supervises assist assists respond
  responds orient orients cover covers precept precepts collaborate collaborates coordinate
  coordinates delegate delegates floats
  """

// Below a job's heading, more is a duty than `is_duty` knows: "Responded to ER codes", "Preceptor
// for ER nurses" or "ER committee".
pub fn Clause.describes_a_duty(self) -> Bool {
  if @is_duty() or (@says("committee council liaison champion") and not @has_rn_title()) {
    return true
  }

  is_relief = @says("charge") and @hours.any(it => it.value.is_doubtful)
  if is_relief and not @has_unit() and not @has(:facility) { return true }

  // A line that names a place may be a job there.
  if @has_a_name() { return false }

  all = tokens.of(@title)
  lead = all[..tokens.find_all(all, at => terms.read(all, at)).first()?.first else all.size]
  opener = lead.first()?.text else return false
  is_verb =
    is_among(opener, other_verbs) or (opener.ends_with("ed") and not is_among(opener, job_openers))
  (is_verb or lead.any(it => it.text is "with" | "alongside" | "for"))
    and not lead.any(it => it.text == "as")
    and all.any(
      it => is_lowercase(@title[it.start..it.end]) and not is_among(it.text, "days nights")
    )
}

// Its first word would have a capital anyway.
pub fn Clause.has_a_name(self) -> Bool {
  @unknown_words().any(word => is_name(word) and not @title.starts_with(word))
}

fn is_name(word: Str) -> Bool { not is_lowercase(word) and word != word.upper_ascii() }

pub const schedule_words = """
  i he she it this was is a an the and or but then only mostly mainly of on in at to as for from
  since until till through after before between during about around now currently later first last
  initially originally early mid late spring summer fall winter work worked working works going go
  {cues.hours_verbs}
  started stayed remained hired employed down up back job position role status type basis employment
  schedule scheduled hours hour hr hrs h fte per week weekly wk month months year years shift shifts
  day days night nights evening evenings weekend weekends weekday weekdays overnight overnights
  rotating noc am pm p s x average averaged averaging baylor
  """

// Whether it speaks of nothing but a job's hours, its shift or when they changed.
pub fn Clause.is_only_about_hours(self) -> Bool {
  tokens.of(@title).all(token => {
    token.kind != :word
      or is_among(token.text, schedule_words)
      or calendar.offset_named(token.text) is not none
  })
}

// Whether it's the rest of the sentence on the line above.
pub fn Clause.continues(self, above: Clause) -> Bool {
  @line == above.last_line + 1
    and not @is_bullet
    and is_lowercase(@text)
    and not above.text.ends_with(".")
}

// Whether it's a sentence, and not a heading such as "ICU Nurse, Mercy Hospital".
pub fn Clause.is_prose(self) -> Bool {
  if @periods is [only] and only.text.size + 1 >= @text.size { return false }  // It's all dates.
  @is_duty() or @words.size > 14 or (@words.size > 6 and @text.ends_with("."))
}
