// Memberships, and seats on committees.
import ./judging { expect_nursing, year }

test "a membership or a seat on a council isn't a job, under any heading or none" {
  lines = """
    American Association of Critical-Care Nurses, 2018 - present
    Member, AACN, 2018 - present
    Chair, ICU Practice Council, Mercy Hospital, Jan 2019 - Dec 2021
    """
  expect_nursing("{year}\n\nPROFESSIONAL ORGANIZATIONS\n{lines}", "Not met, 12 months", [5, 6, 7])
  expect_nursing("{year}\n\n{lines}", "Not met, 12 months", [4, 5, 6])
}

test "an RN who works for an association, or sits on a committee, loses nothing" {
  visiting = "Home Health RN, Visiting Nurse Association, Jan 2021 - Dec 2021"
  expect_nursing("{year}\n{visiting}", "Met, 24 months", [])
  untitled = "Mercy Hospital, ICU, Jan 2020 - Dec 2021"
  expect_nursing("{untitled}\n- Member of the sepsis committee", "Met, 24 months", [])
}
