// Whose work a job was.
import ./judging { expect_outcome }

test "a therapist's or a PCA's years in an ICU earn nothing" {
  text = """
    Respiratory Therapist, ICU, Mercy Hospital, Jan 2016 - Dec 2017
    PCA, ICU, Mercy Hospital, Jan 2018 - Dec 2019
    ICU RN, Mercy Hospital, Jan 2020 - Dec 2020
    """
  expect_outcome(text, "Not met, 12 months")
}
