// Finds the vocabulary's phrases in a line.
import ./tokens { Found, Token, is_among, is_at, skip, text_at }
import ./vocabulary { Term }

const longest_phrase = 4

// The longest phrase wins, so "pediatric ICU" is the PICU and "nurse extern" isn't a nurse.
pub fn read(tokens: [Token], at: Int) -> Found<Term>? {
  var best: Found<Term>? = none, phrase = "", word_at = at
  for count in 0..longest_phrase {
    if tokens.get(word_at)?.kind != :word { break }
    phrase = if count == 0 { copy tokens[word_at].text } else { "{phrase} {tokens[word_at].text}" }
    if vocabulary.terms.get(phrase) is some(term)
        and is_meant(phrase, tokens, at)
        and not (term == :other_role and is_about_precepting(tokens, at)) {
      best = Found { value: term, first: at, next: word_at + 1 }
    }

    // In "ICU/step-down", the slash parts two units.
    if best is not none and is_at(tokens, word_at + 1, "/ & and") { break }
    word_at = next_word(tokens, word_at + 1)
  }

  found = try best

  // Someone else was on leave.
  if found.value == :leave and tokens.any(it => it.text is "covered" | "covering" | "coverage") {
    return none
  }

  if found.value is :unit(specialty) and is_in_passing(tokens, at) {
    Found { ..found, value: :aside(specialty) }
  } else {
    found
  }
}

fn is_in_passing(tokens: [Token], unit_at: Int) -> Bool {
  var at = unit_at - 1
  while is_at(tokens, at, "- to in into the") { at -= 1 }
  is_at(
    tokens,
    at,
    "no not non some occasional occasionally floated floating floats trained shadowed",
  )
}

// Steps over the mark inside a phrase. A dash with spaces round it parts two phrases.
fn next_word(tokens: [Token], at: Int) -> Int {
  is_glued = at < tokens.size and tokens[at - 1].end == tokens[at].start
  if is_at(tokens, at, "& and /") or (is_glued and is_at(tokens, at, "- . '")) {
    at + 1
  } else {
    at
  }
}

fn is_meant(phrase: Str, tokens: [Token], at: Int) -> Bool {
  if vocabulary.need_capitals.has(phrase) and not tokens[at].is_capitals { return false }

  // On a ward, PCA is also patient-controlled analgesia.
  if phrase == "pca" {
    return not is_at(tokens, at + 1, "infusion infusions")
      and not tokens.any(it => is_among(it.text, "pump pumps analgesia epidural epidurals user"))
  }

  // "Intern teaching" is a duty.
  if phrase == "intern" {
    return tokens.get(at + 1)?.kind != :word or is_at(tokens, at - 1, "nurse")
  }

  phrase != "or" or not is_oregon(tokens, at)
}

// In "student preceptor" or "ICU RN, preceptorship program", the nurse isn't the student.
fn is_about_precepting(tokens: [Token], at: Int) -> Bool {
  after = skip(tokens, at, "student nurse rn preceptorship")
  runs_it = is_at(tokens, after - 1, "preceptorship") and is_at(tokens, after, "coordinator lead")
  if after > at and (is_at(tokens, after, "preceptor") or runs_it) { return true }

  if is_at(tokens, at, "preceptorship") {
    is_one_title = is_at(tokens, at - 1, "rn nurse") and tokens.get(at + 1)?.kind != :word
    return not is_one_title and tokens[..at].any(it => it.text is "rn" | "nurse")
  }

  // "Precepted student" at the start of a line may be the student's own title.
  for before in reverse 0..at {
    if tokens[before].kind != :word { break }
    if is_at(tokens, before, "preceptor") { return true }
    if before > 0 and is_at(tokens, before, "precepted precepting precepts") { return true }
  }

  false
}

// "Portland, OR" is a place, while "Staff Nurse, OR" and "Mercy Hospital, OR" are units.
fn is_oregon(tokens: [Token], at: Int) -> Bool {
  text_at(tokens, at - 1) == ","
    and tokens.get(at - 2)?.kind == :word
    and not is_at(tokens, at - 2, "rn nurse hospital center pacu icu er ed")
    and not is_at(tokens, at + 1, "rn nurse circulator")
}
