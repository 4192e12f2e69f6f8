// A job that's in the history twice, as when a profile is pasted below a résumé.
import ./judging { expect_outcome }

const job = "ICU RN, Mercy Hospital, Jan 2020 - Dec 2021"

test "a job that's written twice in two ways is counted once" {
  again = "Mercy Hospital | ICU RN | 01/2020 - 12/2021 | 20 hrs/wk"
  expect_outcome("{job}, 0.5 FTE\n\n{again}", "Not met, 12 months")
}

test "a repeated job's notes are its own, and not those of the job above" {
  text = "{job}\nER RN, Bay Hospital, Jan 2018 - Dec 2019\n{job}\n- Part-time"
  expect_outcome(text, "Not met, 7.2–19.2 months")
}
