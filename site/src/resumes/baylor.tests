// "Baylor" is both a weekend schedule and an employer.
import ./judging { expect_nursing }

const dates = "Jan 2020 - Dec 2021"

test "not everyone who worked at Baylor is part-time" {
  for (place, expected) in [
    ("Baylor Scott & White", "Met, 24 months"),
    ("Mercy Hospital, Baylor plan", "Not met, 7.2–19.2 months"),
    ("Baylor", "Not settled, 7.2–24 months"),
    ("Baylor University Medical Center, per diem", "Not met, 1.2–14.4 months"),
  ] {
    expect_nursing("ICU RN, {place}, {dates}", expected, [])
  }
}
