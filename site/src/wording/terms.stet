// Finds the vocabulary's phrases in a line.
import ./tokens { Found, Token, is_at, text_at }
import ./vocabulary { Term }

const longest_phrase = 4

// The longest phrase wins, so "pediatric ICU" is the PICU and "nurse extern" isn't a nurse.
pub fn read(tokens: [Token], at: Int) -> Found<Term>? {
  var best: Found<Term>? = none, phrase = "", word_at = at
  for count in 0..longest_phrase {
    if tokens.get(word_at)?.kind != :word { break }
    phrase = if count == 0 { copy tokens[word_at].text } else { "{phrase} {tokens[word_at].text}" }
    if vocabulary.terms.get(phrase) is some(term) and is_meant(phrase, tokens, at) {
      best = Found { value: term, first: at, next: word_at + 1 }
    }

    // In "ICU/step-down", the slash parts two units.
    if best is not none and is_at(tokens, word_at + 1, "/ & and") { break }
    word_at = next_word(tokens, word_at + 1)
  }

  found = try best
  if found.value is :unit(specialty) and is_in_passing(tokens, at) {
    Found { ..found, value: :aside(specialty) }
  } else {
    found
  }
}

fn is_in_passing(tokens: [Token], unit_at: Int) -> Bool {
  var at = unit_at - 1
  while is_at(tokens, at, "- to in into the") { at -= 1 }
  is_at(
    tokens,
    at,
    "no not non some occasional occasionally floated floating floats trained shadowed",
  )
}

// Steps over the mark inside a phrase. A dash with spaces round it parts two phrases.
fn next_word(tokens: [Token], at: Int) -> Int {
  is_glued = at < tokens.size and tokens[at - 1].end == tokens[at].start
  if is_at(tokens, at, "& and /") or (is_glued and is_at(tokens, at, "- . '")) {
    at + 1
  } else {
    at
  }
}

fn is_meant(phrase: Str, tokens: [Token], at: Int) -> Bool {
  if vocabulary.need_capitals.has(phrase) and not tokens[at].is_capitals { return false }
  phrase != "or" or not is_oregon(tokens, at)
}

// "Portland, OR" is a place, while "Staff Nurse, OR" and "Mercy Hospital, OR" are units.
fn is_oregon(tokens: [Token], at: Int) -> Bool {
  text_at(tokens, at - 1) == ","
    and tokens.get(at - 2)?.kind == :word
    and not is_at(tokens, at - 2, "rn nurse hospital center pacu icu er ed")
    and not is_at(tokens, at + 1, "rn nurse circulator")
}
