// A job that's in the history twice, as when a profile is pasted below a résumé.
import ../testing/choosing { pick }
import ../testing/judging { converted, expect_outcome }

const job = "ICU RN, Mercy Hospital, Jan 2020 - Dec 2021"

test "a job that's written twice in two ways is counted once" {
  again = "Mercy Hospital | ICU RN | 01/2020 - 12/2021 | 20 hrs/wk"
  expect_outcome("{job}, 0.5 FTE\n\n{again}", "Not met, 12 months")
}

test "a repeated job's notes are its own, and not those of the job above" {
  text = "{job}\nER RN, Bay Hospital, Jan 2018 - Dec 2019\n{job}\n- Part-time"
  expect_outcome(text, "Not met, 7.2–19.2 months")
}

const blocks: [Str] = [
  "ICU RN, Mercy Hospital, Jan 2020 - Dec 2021, 0.5 FTE",
  "ER RN, Bay Hospital, 2016 - 2018\n- Part-time",
  "RN, County Hospital, Mar 2012 - May 2014\n- 24-bed ICU\n- Relief charge PRN",
  "Tele RN, Alder Hospital, Jan 2010 - Dec 2011\n- Moved to the ICU in 2011",
  "Travel RN, Aya, Jan 2022 - Dec 2023, 0.5 FTE\n- Banner ICU, 13 weeks\n- Sutter ER, Jan - Mar 2023",
]

test "pasting a job again changes no job, whatever its punctuation" (turn: u8, again: u8) {
  from = Int(turn) % blocks.size
  history = (blocks[from..] + blocks[..from]).join("\n")
  repeat = pick(blocks, again).replace(", ", each(", ", " | ", "\t"))
  text = "{history}\n\n{repeat}"
  expect (text, converted(text).history) == (text, converted(history).history)
  expect converted(text).undated.is_empty()
}

test "what's new under a repeated job goes under the original" {
  text = "{job}\nER RN, Bay Hospital, 2015 - 2016\n{job}\n- Took 3 months of leave"
  expect_outcome(text, "Not met, 21 months")
}
