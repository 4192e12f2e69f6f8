// Call and weekends, which most nurses work on top of their hours.
import ./judging { expect_outcome }

const dates = "Jan 2020 - Dec 2021"
const job = "ICU RN, Mercy Hospital, {dates}"

test "an ordinary schedule doesn't turn a nurse down" {
  for (line, expected) in [
    ("Night shift, every other weekend", "1.2–24"),
    ("On call 2 nights per week", "9.6–24"),
  ] {
    expect_outcome("{job}\n- {line}", "Not settled, {expected} months")
    expect_outcome("{job}, full-time\n- {line}", "Met, 24 months")
  }
}
