// Finds the words of a line that are about a certificate or about schooling, and so not about the
// job. Each *study* spreads out from one word, such as "certified" or "school".
import ./clause { Clause, Place }
import ./cues
import ./tokens { Token, is_among, is_at }
import ./vocabulary { Term }

// One that `may_be_a_title` could also head a job, as "Certified ICU Nurse" or "Student" could.
pub data Study { place: Place, may_be_a_title: Bool }

// "Certified in critical care" is a `certificate`, and "Certified ICU Nurse" a `certified_title`.
type Kind = certificate | certified_title | student | school

const articles = "a an the my her his"

const school_words = """
  nursing graduate grad doctoral master masters ' s np crna bridge online family adult acute care
  night back - /
  """

// What comes before a student who's the nurse herself, and not one that she taught.
const student_leads = "i she he am is was been became while as and now also currently"

// What comes before a school that she goes to, and not one that's an employer, as "High" would.
const school_leads = """
  {student_leads} to in at for from of on during after before through went returned started began
  into joined entered attended attending finished completed took taking working start begin attend
  finish complete
  """

// These may follow such a word. With any other it's part of something else, as in "school clinic".
const followers = "to in at for from of on as and but then while during since until again because"

// With these the line goes on to the job.
const job_words = "while then later but work works worked working stayed remained transfer move"

// `line` has the clause's own tokens.
pub fn find(said: Clause, line: [Token]) -> List<Study> {
  var found = List<Study>(), next = 0
  for at in 0..line.size {
    if at < next { continue }
    kind = kind_at(said, line, at) else continue
    first = max(next, start_of(kind, said, line, at))
    if not is_hers(kind, said, line, first, at) { continue }

    // What follows "after school" is the job.
    lead = lead_of(line, first) else -1
    is_over =
      kind == :school and is_at(line, lead, "after before") and not is_at(line, at + 1, "for")
    next = at + 1
    while not is_over and next < line.size and not ends_at(kind, said, line, next) { next += 1 }
    found.push(Study {
      place: Place { line: said.line, start: line[first].start, end: line[next - 1].end },
      may_be_a_title: kind is :certified_title | :student and not is_at(line, lead, "became"),
    })
  }

  found
}

// Whether the line opens with a study, and doesn't go on to head a job or a leave. Any one word may
// come first, as in "Got certified".
pub fn is_the_subject(said: Clause, line: [Token]) -> Bool {
  first = said.studies.first() else return false
  from = line.count(it => it.start < first.place.start)
  lead = lead_of(line, from)
  opens_with_it = lead == line.find_where(it => it.kind == :word)
    or List.filled_by(from, at => at).all(at => {
      line[at].kind != :word
        or is_dates(said, line, at)
        or is_at(line, at, "{school_leads} {articles} back")
    })

  opens_with_it
    and said.hours.all(it => it.place.start >= first.place.start)
    and said.terms.filter(it => not said.is_studied(it.place)).all(it => match it.value {
      :letters | :paperwork => true
      _ if it.place.start < first.place.start => false
      :unit(_) | :aside(_) => not first.may_be_a_title
      :nurse | :other_role => lead is not none
      else => false
    })
}

fn kind_at(said: Clause, line: [Token], at: Int) -> Kind? {
  ends_a_phrase = line.get(at + 1)?.kind != :word
    or is_at(line, at + 1, followers)
    or is_dates(said, line, at + 1)
    or has_hours(said, line, at + 1)
  is_after_a_title = term_at(said, line, at - 1) is some(:nurse | :other_role)
  match line[at].text {
    "certified" if is_after_a_title and not is_at(line, at + 1, "in as") => :certified_title
    "certified" | "recertified" | "credentialed" if ends_a_phrase => :certificate
    "certified" => :certified_title
    "ccrn" if is_at(line, at - 1, "(") and is_at(line, at - 3, "registered") => :certified_title
    "certification" | "certifications" | "certificate" => :certificate
    "student" if ends_a_phrase or is_at(line, at + 2, "since") => :student
    "school" | "course" | "courses" | "classes" | "program" | "enrolled" if ends_a_phrase => :school
    "college" if is_at(line, at - 1, "to in") and ends_a_phrase => :school
    "studying" | "pursuing" | "toward" | "towards" => :school
    "on" if is_at(line, at - 1, "working") and is_at(line, at + 1, "my her his") => :school
    else => none
  }
}

// Takes in what describes it, as in "critical care certification" or "part-time RN student".
fn start_of(kind: Kind, said: Clause, line: [Token], at: Int) -> Int {
  is_a_certificate = kind is :certificate | :certified_title
  if is_a_certificate and is_at(line, at - 1, "board") { return at - 1 }

  // In "ICU RN certified in trauma", what comes before is the job's.
  is_named_after = is_at(line, at + 1, "in as") and not is_dates(said, line, at + 2)
  if is_a_certificate and is_named_after { return at }

  var first = at
  while term_at(said, line, first - 1) is some(:unit(_) | :nurse | :other_role)
      or if is_a_certificate {
        describes_a_certificate(said, line, first - 1)
      } else {
        describes_schooling(said, line, first - 1)
      } {
    first -= 1
  }

  first
}

fn describes_a_certificate(said: Clause, line: [Token], at: Int) -> Bool {
  is_at(line, at, "nursing")
    or (is_at(line, at, "(") and is_at(line, at + 1, "ccrn"))
    or (is_at(line, at, "and & / -") and term_at(said, line, at - 1) is some(:unit(_) | :letters))
}

// A link joins it only to hours or to a title, as in "part-time to school" or "LPN-to-RN program".
fn describes_schooling(said: Clause, line: [Token], at: Int) -> Bool {
  before = if is_at(line, at - 1, "-") { at - 2 } else { at - 1 }
  is_joined = has_hours(said, line, before) or term_at(said, line, before) == :other_role
  term_at(said, line, at) is some(:letters | :paperwork)
    or is_at(line, at, school_words)
    or has_hours(said, line, at)
    or (is_at(line, at, "to in at") and is_joined)
}

// The word that comes before it in its phrase, apart from any article.
fn lead_of(line: [Token], first: Int) -> Int? {
  at = try line[..first].find_last_where(it => not is_among(it.text, articles))
  if line[at].kind == :word { at } else { none }
}

// Whether it's something that she has or goes to, and not a title that she worked under.
fn is_hers(kind: Kind, said: Clause, line: [Token], first: Int, at: Int) -> Bool {
  lead = lead_of(line, first) else -1
  match kind {
    :certificate => first == at or not is_at(line, lead, "to")
    :certified_title => {
      is_an_aides =
        said.terms.first_where(it => it.place.start >= line[first].start)?.value == :other_role
      is_only_held = (is_at(line, lead, "became") or said.says("since"))
        and not is_at(line, at + 1, "nursing nurse")
      not is_at(line, lead, "to from as") and (is_only_held or not is_an_aides)
    }
    :student => (lead < 0 or is_at(line, lead, student_leads))
      and not (is_at(line, lead, "as")
        and is_at(line, lead - 1, "worked served {cues.beginning_words}"))
    // A unit's own program, or a residency, is work.
    :school
      if is_at(line, at, "program") and not line[first..at].any(it => is_among(it.text, degrees)) =>
        false
    :school => lead < 0 or is_at(line, lead, school_leads)
  }
}

const degrees = "rn lpn adn bsn msn dnp np crna practitioner nursing master masters degree bridge"

fn ends_at(kind: Kind, said: Clause, line: [Token], at: Int) -> Bool {
  if term_at(said, line, at) is some(term) { return term == :leave }
  if is_dates(said, line, at) or has_hours(said, line, at) { return false }
  match line[at].text {
    ";" | "." | "|" => true
    "(" if kind == :school => false
    "," | "(" | ")" | "and" => not goes_on(kind, said, line, at + 1)
    // As in "Returned from school to the ICU", and not "school (LPN to RN)".
    "to" => {
      next = tokens.skip(line, at + 1, articles)
      (term_at(said, line, next) is some(:unit(_) | :nurse | :other_role)
          or has_hours(said, line, next))
        and term_at(said, line, at - 1) is none
    }
    word => is_among(word, "{job_words} {cues.change_verbs} {cues.beginning_words}")
      and not is_at(line, at - 1, "in for {articles}")
  }
}

// Whether the phrase at `from` is more of the same: another unit that she's certified in, or the
// school's hours or aim.
fn goes_on(kind: Kind, said: Clause, line: [Token], from: Int) -> Bool {
  if is_at(line, from, "for to") { return true }
  if tokens.text_at(line, from).ends_with("ed") and term_at(said, line, from) is none {
    return false
  }

  end = from + (line[from..].find_where(it => it.text is "," | "and") else (line.size - from))
  List.filled_by(end - from, at => from + at).all(at => match term_at(said, line, at) {
    none => kind is :student | :school or not has_hours(said, line, at)
    some(:letters | :paperwork) => true
    some(:unit(_)) => kind == :certificate
    else => false
  })
}

fn term_at(said: Clause, line: [Token], at: Int) -> Term? {
  token = try line.get(at)
  said.terms.first_where(it => it.place.has(token.start))?.value
}

fn has_hours(said: Clause, line: [Token], at: Int) -> Bool {
  line.get(at) is some(token) and said.hours.any(it => it.place.has(token.start))
}

fn is_dates(said: Clause, line: [Token], at: Int) -> Bool {
  line.get(at) is some(token) and said.periods.any(it => it.place.has(token.start))
}
