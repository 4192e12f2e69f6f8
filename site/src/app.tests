import test_tabs { open_tab }
import ./reading_back { open_with, specialties }

with test_tabs

test "a pasted history is added up by specialty, with each month counted once" {
  tab = open_with("ER RN, Jul 2020 - Jun 2021, 0.5 FTE\nICU RN, summer 2019 - Dec 2020")

  // The ICU has all of July to December 2020, so the ER earns only half of six months in 2021.
  expect specialties(tab) == ["ICU 17 19", "Emergency 3 3", "All nursing 20 22"]
}

test "work with no unit counts as nursing, and may be in any specialty" {
  tab = open_with("ICU RN, Jan-Dec 2020\nRN, 4 West, Jan-Jun 2021")
  expect specialties(tab) == ["ICU 12 18", "Other units 0 6", "All nursing 18 18"]
}

test "a current job counts through last month" {
  expect specialties(open_with("NICU RN, Jan 2027 - present"))
    == ["ICU 0 0", "NICU 2 2", "All nursing 2 2"]
}
