// A change to a title that counts as Other nursing.
import ../rules/specialty { Specialty }
import ../testing/choosing { pick }
import ../testing/judging { converted, expect_outcome, outcome }
import ../testing/sitting { Sitting }

const job = "ICU RN, Mercy Hospital, Jan 2020 - Dec 2022"

test "a promotion may have left her in her unit, and the recruiter can say that it did" {
  line = each(
    "Promoted to assistant nurse manager",
    "Became a nurse educator",
    "Promoted from staff nurse to nurse manager",
  )
  var it = Sitting("{job}\n• {line} in Jan 2021")
  expect_outcome(it.text, "Not settled, 12–36 months")
  expect outcome(it.text, []) == "Met, 36 months"
  it.answer(1, :specialty(:icu))
  expect it.outcome() == "Met, 36 months"
}

test "a move to other nursing is still a move, and so is a promotion in another unit" {
  for line in [
    "Transferred to case management in Jan 2021",
    "Moved to a nurse educator role in Jan 2021",
    "Accepted a position in endoscopy in Jan 2021",
    "Promoted to ER nurse manager in Jan 2021",
    "Left the ICU for a nurse educator position in Jan 2021",
  ] {
    expect_outcome("{job}\n• {line}", "Not met, 12 months")
  }
}

const titles: [Str] = [
  "nurse manager", "Assistant Nurse Manager", "assistant head nurse", "nurse educator",
  "RN case manager", "nurse practitioner", "wound care nurse",
]

const promotions: [Str] = [
  "Promoted to TITLE in WHEN", "Became TITLE in WHEN", "TITLE since WHEN",
  "Transitioned to a TITLE role in WHEN", "WHEN: accepted a position as TITLE",
]

// With no unit to move to, it's a promotion.
data Step { moves_to: Unit?, title: u8, wording: u8 }
type Unit = emergency | pacu | case_management

table specialty_of(unit: Unit) -> Specialty {
  :emergency       => :emergency
  :pacu            => :pacu
  :case_management => :other_nursing
}

test "after a promotion the work is Other nursing or the unit that she was last in" (
  steps: [Step; 3],
) {
  var text = "ICU RN, Mercy Hospital, Jan 2020 - Dec 2023"
  var expected: List<List<Specialty>> = [[:icu]]
  for index, step in steps {
    when = "Jan {2021 + index}"
    if step.moves_to is some(unit) {
      text.add("\n• Transferred to {unit.name.replace("_", " ")} in {when}")
      expected.push([specialty_of(unit)])
    } else {
      line = pick(promotions, step.wording).replace("TITLE", pick(titles, step.title))
      text.add("\n• {line.replace("WHEN", when)}")
      var units = copy expected[index]
      units.push_unique(:other_nursing)
      expected.push(units)
    }
  }

  found = converted(text).history.jobs.map(it => it.specialties.sorted_by(unit => Int(unit)))
  expect (text, found) == (text, expected)
}
