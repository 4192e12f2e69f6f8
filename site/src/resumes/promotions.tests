// A change to a title that counts as Other nursing.
import ../corrected/sitting { Sitting }
import ./judging { expect_outcome, outcome }

const job = "ICU RN, Mercy Hospital, Jan 2020 - Dec 2022"

test "a promotion may have left her in her unit, and the recruiter can say that it did" {
  line = each("Promoted to assistant nurse manager", "Became a nurse educator")
  var it = Sitting("{job}\n• {line} in Jan 2021")
  expect_outcome(it.text, "Not settled, 12–36 months")
  expect outcome(it.text, []) == "Met, 36 months"
  it.answer(1, :specialty(:icu))
  expect it.outcome() == "Met, 36 months"
}

test "a move to other nursing is still a move, and so is a promotion in another unit" {
  for line in [
    "Transferred to case management in Jan 2021",
    "Moved to a nurse educator role in Jan 2021",
    "Accepted a position in endoscopy in Jan 2021",
    "Promoted to ER nurse manager in Jan 2021",
    "Left the ICU for a nurse educator position in Jan 2021",
  ] {
    expect_outcome("{job}\n• {line}", "Not met, 12 months")
  }
}
