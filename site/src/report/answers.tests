import ../testing/judging { converted }

const june_2019 = calendar.month_of(2019, 6)

test "an answer about one spell of a job leaves the other as it was" {
  found = converted("ICU RN, Mercy Hospital, summer 2019 and summer 2020")
  (asked, other) = each((0, 1), (1, 0))
  june = june_2019 + 12 * asked
  after = apply(found, [Answer { position: found.positions[asked].key, fact: :start(june) }])
  expect after.used.map(it => Int(it.job)) == [asked]
  expect after.history.jobs[asked].start == Range.exactly(june)
  expect after.history.jobs[other] == found.history.jobs[other]
}

test "an answer that's ruled out, or whose position has gone, doesn't stop the next" {
  found = converted("ICU RN, Mercy Hospital, summer 2019 - Dec 2019")
  position = found.positions[0].key
  kept = Answer { position, fact: :start(june_2019) }
  given = [
    Answer { position: "0 ER RN", fact: :start(june_2019 + 1) },
    Answer { position, fact: :start(june_2019 - 1) },
    kept,
    Answer { position, fact: :start(june_2019 + 2) },
  ]
  expect apply(found, given).used == [Used { job: 0, answer: kept }]
}

test "an answer stays with its own agency's placement, though another's is worded alike" {
  placement = "- Mercy Hospital, 13 weeks"
  (aya, amn) = ("RN, Aya, Jan-Dec 2019\n{placement}", "RN, AMN, Jan-Dec 2025\n{placement}")
  answer = Answer { position: converted("{aya}\n{amn}").positions[1].key, fact: :specialty(:icu) }
  expect apply(converted("{amn}\n{aya}"), [answer]).used.map(it => it.job) == [3]
  expect apply(converted(amn), [answer]).used == []
}
