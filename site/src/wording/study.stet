// Finds the words of a line that are about a certificate or about schooling, and so not about the
// job. Each *study* spreads out from one word, such as "certified" or "school".
import ./clause { Place }
import ./cues
import ./scan { Scan }
import ./tokens { is_among }

// One that `may_be_a_title` could also head a job, as "Certified ICU Nurse" or "Student" could.
pub data Study { place: Place, may_be_a_title: Bool }

// "Certified in critical care" is a `certificate`, and "Certified ICU Nurse" a `certified_title`.
type Kind = certificate | certified_title | student | school

const articles = "a an the my her his"

const school_words = """
  nursing graduate grad doctoral master masters ' s np crna bridge online family adult acute care
  night back - /
  """

// What comes before a student who's the nurse herself, and not one that she taught.
const student_leads = "i she he am is was been became while as and now also currently"

// What comes before a school that she goes to, and not one that's an employer, as "High" would.
const school_leads = """
  {student_leads} to in at for from of on during after before through went returned started began
  into joined entered attended attending finished completed took taking working start begin attend
  finish complete
  """

// These may follow such a word. With any other it's part of something else, as in "school clinic".
const followers = "to in at for from of on as and but then while during since until again because"

// With these the line goes on to the job.
const job_words = "while then later but work works worked working stayed remained transfer move"

pub fn find(line: Scan) -> List<Study> {
  var found = List<Study>(), next = 0
  for at in 0..line.tokens.size {
    if at < next { continue }
    kind = kind_at(line, at) else continue
    first = max(next, start_of(kind, line, at))
    if not is_hers(kind, line, first, at) { continue }

    // What follows "after school" is the job.
    lead = lead_of(line, first) else -1
    is_over = kind == :school and line.is_at(lead, "after before") and not line.is_at(at + 1, "for")
    next = at + 1
    while not is_over and next < line.tokens.size and not ends_at(kind, line, next) { next += 1 }
    found.push(Study {
      place: Place {
        line: line.said.line,
        start: line.tokens[first].start,
        end: line.tokens[next - 1].end,
      },
      may_be_a_title: kind is :certified_title | :student and not line.is_at(lead, "became"),
    })
  }

  found
}

// Whether the line opens with a study, and doesn't go on to head a job or a leave. Any one word may
// come first, as in "Got certified".
pub fn is_the_subject(line: Scan) -> Bool {
  first = line.said.studies.first() else return false
  from = line.tokens.count(it => it.start < first.place.start)
  lead = lead_of(line, from)
  opens_with_it = lead == line.tokens.find_where(it => it.kind == :word)
    or List.filled_by(from, at => at).all(at => {
      line.tokens[at].kind != :word
        or line.is_dates(at)
        or line.is_at(at, "{school_leads} {articles} back")
    })

  opens_with_it
    and line.said.hours.all(it => it.place.start >= first.place.start)
    and line.said.terms.filter(it => not line.said.is_studied(it.place)).all(it => match it.value {
      :letters | :paperwork => true
      _ if it.place.start < first.place.start => false
      :unit(_) | :aside(_) => not first.may_be_a_title
      :nurse | :other_role => lead is not none
      else => false
    })
}

fn kind_at(line: Scan, at: Int) -> Kind? {
  ends_a_phrase = line.tokens.get(at + 1)?.kind != :word
    or line.is_at(at + 1, followers)
    or line.is_dates(at + 1)
    or line.is_hours(at + 1)
  is_after_a_title = line.term(at - 1) is some(:nurse | :other_role)
  match line.tokens[at].text {
    "certified" if is_after_a_title and not line.is_at(at + 1, "in as") => :certified_title
    "certified" | "recertified" | "credentialed" if ends_a_phrase => :certificate
    "certified" => :certified_title
    "ccrn" if line.is_at(at - 1, "(") and line.is_at(at - 3, "registered") => :certified_title
    "certification" | "certifications" | "certificate" => :certificate
    "student" if ends_a_phrase or line.is_at(at + 2, "since") => :student
    "school" | "course" | "courses" | "classes" | "program" | "enrolled" if ends_a_phrase => :school
    "college" if line.is_at(at - 1, "to in") and ends_a_phrase => :school
    "studying" | "pursuing" | "toward" | "towards" => :school
    "on" if line.is_at(at - 1, "working") and line.is_at(at + 1, "my her his") => :school
    else => none
  }
}

// Takes in what describes it, as in "critical care certification" or "part-time RN student".
fn start_of(kind: Kind, line: Scan, at: Int) -> Int {
  is_a_certificate = kind is :certificate | :certified_title
  if is_a_certificate and line.is_at(at - 1, "board") { return at - 1 }

  // In "ICU RN certified in trauma", what comes before is the job's.
  is_named_after = line.is_at(at + 1, "in as") and not line.is_dates(at + 2)
  if is_a_certificate and is_named_after { return at }

  var first = at
  while line.is_a_unit_or_title(first - 1)
      or if is_a_certificate {
        describes_a_certificate(line, first - 1)
      } else {
        describes_schooling(line, first - 1)
      } {
    first -= 1
  }

  first
}

fn describes_a_certificate(line: Scan, at: Int) -> Bool {
  line.is_at(at, "nursing")
    or (line.is_at(at, "(") and line.is_at(at + 1, "ccrn"))
    or (line.is_at(at, "and & / -") and line.term(at - 1) is some(:unit(_) | :letters))
}

// A link joins it only to hours or to a title, as in "part-time to school" or "LPN-to-RN program".
fn describes_schooling(line: Scan, at: Int) -> Bool {
  before = if line.is_at(at - 1, "-") { at - 2 } else { at - 1 }
  is_joined = line.is_hours(before) or line.term(before) == :other_role
  line.term(at) is some(:letters | :paperwork)
    or line.is_at(at, school_words)
    or line.is_hours(at)
    or (line.is_at(at, "to in at") and is_joined)
}

// The word that comes before it in its phrase, apart from any article.
fn lead_of(line: Scan, first: Int) -> Int? {
  at = try line.tokens[..first].find_last_where(it => not is_among(it.text, articles))
  if line.tokens[at].kind == :word { at } else { none }
}

// Whether it's something that she has or goes to, and not a title that she worked under.
fn is_hers(kind: Kind, line: Scan, first: Int, at: Int) -> Bool {
  lead = lead_of(line, first) else -1
  match kind {
    :certificate => first == at or not line.is_at(lead, "to")
    :certified_title => {
      is_an_aides = line.said.terms.first_where(
        it => it.place.start >= line.tokens[first].start
      )?.value == :other_role
      is_only_held = (line.is_at(lead, "became") or line.said.says("since"))
        and not line.is_at(at + 1, "nursing nurse")
      not line.is_at(lead, "to from as") and (is_only_held or not is_an_aides)
    }
    :student => (lead < 0 or line.is_at(lead, student_leads))
      and not (line.is_at(lead, "as")
        and line.is_at(lead - 1, "worked served {cues.beginning_words}"))
    // A unit's own program, or a residency, is work.
    :school
      if line.is_at(at, "program")
        and not line.tokens[first..at].any(it => is_among(it.text, degrees)) => false
    :school => lead < 0 or line.is_at(lead, school_leads)
  }
}

const degrees = "rn lpn adn bsn msn dnp np crna practitioner nursing master masters degree bridge"

fn ends_at(kind: Kind, line: Scan, at: Int) -> Bool {
  if line.term(at) is some(term) { return term == :leave }
  if line.is_dates(at) or line.is_hours(at) { return false }
  match line.tokens[at].text {
    ";" | "." | "|" => true
    "(" if kind == :school => false
    "," | "(" | ")" | "and" => not goes_on(kind, line, at + 1)
    // As in "Returned from school to the ICU", and not "school (LPN to RN)".
    "to" => {
      next = tokens.skip(line.tokens, at + 1, articles)
      line.is_work(next) and line.term(at - 1) is none
    }
    word => is_among(word, "{job_words} {cues.change_verbs} {cues.beginning_words}")
      and not line.is_at(at - 1, "in for {articles}")
  }
}

// Whether the phrase at `from` is more of the same: another unit that she's certified in, or the
// school's hours or aim.
fn goes_on(kind: Kind, line: Scan, from: Int) -> Bool {
  if line.is_at(from, "for to") { return true }
  if tokens.text_at(line.tokens, from).ends_with("ed") and line.term(from) is none { return false }

  end = from
    + (line.tokens[from..].find_where(it => it.text is "," | "and") else (line.tokens.size - from))
  List.filled_by(end - from, at => from + at).all(at => match line.term(at) {
    none => kind is :student | :school or not line.is_hours(at)
    some(:letters | :paperwork) => true
    some(:unit(_)) => kind == :certificate
    else => false
  })
}
