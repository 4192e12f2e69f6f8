// A clause's tokens, with what has been read at each, for code that goes through it word by word.
import ./clause { Clause, Place, Quote }
import ./hours { Hours }
import ./tokens { Token }
import ./vocabulary { Term }

// `at` is always a place in `tokens`. Past either end there's nothing, as in `tokens.text_at`.
pub data Scan { said: read Clause, tokens: [Token] }

pub fn Scan.is_at(self, at: Int, choices: Str) -> Bool { tokens.is_at(@tokens, at, choices) }

pub fn Scan.is_within(self, at: Int, place: Place?) -> Bool {
  place is some(words) and @tokens.get(at) is some(token) and words.has(token.start)
}

pub fn Scan.quoted_term(self, at: Int) -> read Quote<Term>? {
  token = try @tokens.get(at)
  @said.terms.first_where(it => it.place.has(token.start))
}

pub fn Scan.term(self, at: Int) -> Term? { @quoted_term(at)?.value }

pub fn Scan.is_a_unit_or_title(self, at: Int) -> Bool {
  @quoted_term(at) is some(term) and term.value is :unit(_) | :nurse | :other_role
}

pub fn Scan.quoted_hours(self, at: Int) -> read Quote<Hours>? {
  token = try @tokens.get(at)
  @said.hours.first_where(it => it.place.has(token.start))
}

pub fn Scan.is_hours(self, at: Int) -> Bool { @quoted_hours(at) is not none }

pub fn Scan.is_work(self, at: Int) -> Bool { @is_a_unit_or_title(at) or @is_hours(at) }

pub fn Scan.is_dates(self, at: Int) -> Bool { @said.periods.any(it => @is_within(at, it.place)) }

pub fn Scan.is_length(self, at: Int) -> Bool { @is_within(at, @said.length?.place) }

pub fn Scan.is_studied(self, at: Int) -> Bool { @said.studies.any(it => @is_within(at, it.place)) }

// The first place that passes the test.
pub fn Scan.find(self, is_wanted: fn(Int) -> Bool) -> Int? {
  for at in 0..@tokens.size {
    if is_wanted(at) { return at }
  }

  none
}
