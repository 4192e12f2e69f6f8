// Agencies that the page doesn't know by name.
import ./judging { converted, expect_outcome }

test "the months between an unknown agency's placements count only toward the most" {
  text = """
    ICU RN, Jackson Nurse Professionals, Jan 2021 - Dec 2022
      - Mercy Hospital, Jan 2021 - Mar 2021
      - Banner Medical Center, Oct 2022 - Dec 2022
    """
  expect_outcome(text, "Not settled, 6–24 months")
  expect not converted(text).positions.any(it => it.mapping.is_rn_assumed)
}
