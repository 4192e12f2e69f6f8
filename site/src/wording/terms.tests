import ../rules/specialty { Specialty }
import ./tokens

fn terms_in(text: Str) -> List<Term> {
  line = tokens.of(text)
  tokens.find_all(line, at => read(line, at)).map(it => copy it.value)
}

fn units_in(text: Str) -> List<Specialty> {
  terms_in(text).filter_map(term => if term is :unit(specialty) { some(specialty) } else { none })
}

test "a unit's name is mapped to its specialty, however it's punctuated" {
  expect units_in("CVICU, Med/Surg, L&D, Labor and Delivery, step-down, E.R.")
    == [:icu, :med_surg, :labor_delivery, :labor_delivery, :step_down, :emergency]
}

test "the longest phrase wins" {
  expect units_in("Pediatric ICU") == [:picu]
  expect units_in("Neonatal Intensive Care Unit") == [:nicu]
  expect units_in("Medical-Surgical ICU") == [:icu]
  expect units_in("ICU step-down") == [:step_down]
  expect terms_in("Nurse Extern") == [:other_role]
  expect terms_in("maternity leave") == [:leave]
}

test "a slash between two units keeps both" {
  expect units_in("ICU/step-down") == [:icu, :step_down]
  expect units_in("Med-Surg/ICU") == [:med_surg, :icu]
  expect units_in("Med/Surg/Tele") == [:med_surg, :telemetry]
  expect units_in("Peds and ICU") == [:pediatrics, :icu]
}

test "OR is the operating room, and not Oregon or a conjunction" {
  expect units_in("Staff Nurse, OR, Mercy") == [:operating_room]
  expect units_in("OR nurse") == [:operating_room]
  expect units_in("Mercy Hospital, Portland, OR") == []
  expect units_in("days or nights with Ed") == []
}

test "every phrase of the vocabulary can be found" {
  for phrase, term in vocabulary.terms {
    expect (phrase[..], terms_in(phrase.upper_ascii())) == (phrase[..], [copy term])
  }
}
