// Correcting the parts of a job that a change has split.
import ../report/fixes
import ../report/form
import ../testing/sitting { Sitting, dates, month }
import ../testing/today { this_month }

const job = "ICU RN, Mercy Hospital, Jan 2020 - Dec 2022"
const moved = "{job}\n• Transferred to ER in Sep 2021"

fn figures(it: Sitting) -> List<Text> {
  [it.outcome(), it.outcome([:emergency])].map(one => "{one.cut_text(", ").1 else ""}")
}

test "a part's specialty and hours are its own" {
  var it = Sitting(moved)
  it.correct(1, :hours(:weekly(20)))
  expect figures(it) == ["10 months", "16 months"]
  it.correct(2, :specialty([:icu]))
  expect figures(it) == ["26 months", "0 months"]
  expect it.summary().contains(
    "- ICU RN, Mercy Hospital, “Transferred to ER in Sep 2021” (line 2), specialty: read as Emergency; now ICU"
  )
}

test "a part's start is the date of the change, and no month goes to two parts" {
  for (line, fix, expected) in [
    (2, dates(month(2022, 1), month(2022, 12)), ["12 months", "6 months"]),
    (2, dates(month(2021, 1), month(2021, 12)), ["6 months", "6 months"]),
    (1, dates(month(2020, 1), month(2021, 12)), ["12 months", "6 months"]),
    (1, dates(month(2019, 1), month(2020, 12)), ["12 months", "8 months"]),
  ] {
    var it = Sitting(moved.replace("Hospital,", "Hospital, 0.5 FTE,"))
    it.correct(line, fix)
    expect (fix, figures(it)) == (fix, expected.map(one => "{one}"))
  }
}

test "leaving out a part takes what's under it, and gives its months to no other" {
  var it = Sitting("{job}\n• Transferred to ER in 2021\n• Medical leave, Mar - Apr 2022")
  it.correct(2, :leave_out)
  expect figures(it) == ["12–23 months", "0 months"]
  expect it.converted().left_out.map(one => (one.position.line, one.reason)).sorted_by(one => one.0)
    == [(2, :left_out), (3, :under_left_out)]
  expect it.quoted() == [] and it.quoted([:emergency]) == [2]

  it.take_back(2, :leave_out)
  it.correct(1, :leave_out)
  expect figures(it) == ["0 months", "11–22 months"]
}

test "a placement takes the corrected hours of the part of its agency that it's in" {
  var it = Sitting(
    "Travel ICU RN, Aya, Jan 2020 - Dec 2022\n• Went per diem in Jan 2022\n• Mercy Hospital, Jul 2021 - Jun 2022"
  )

  it.correct(2, :hours(:weekly(20)))
  expect it.outcome() == "Not settled, 9–30 months"
}

test "a job is split once it's given dates, or counted" {
  var it = Sitting("ICU RN, Mercy Hospital\n• Transferred to ER in Sep 2021")
  it.correct(1, dates(month(2020, 1), month(2022, 12)))
  it.correct(2, :hours(:weekly(20)))
  expect figures(it) == ["20 months", "8 months"] and it.converted().skipped == []
  expect fixes.in_use(it.converted()).map(one => copy one.was)
    == ["having no usable dates", "full time, assumed"]

  it = Sitting("SKILLS\nICU RN, Jan 2020 - Dec 2022 (moved to ER in Sep 2021)")
  it.correct(2, :count)
  expect figures(it) == ["20 months", "16 months"]
}

test "once a change is typed in, a correction stays the whole job's, and an answer isn't used" {
  var it = Sitting("ICU/ER RN, Mercy Hospital, Jan 2020 - Dec 2022")
  it.correct(1, :hours(:weekly(20)))
  it.answer(0, :specialty(:icu))
  it.text.add("\n• Transferred to ER in Sep 2021")
  expect figures(it) == ["0–10 months", "8–18 months"]
}

test "what a part is under is corrected for the whole job" {
  var it = Sitting("Home Health RN, Sunrise Staffing, per diem, Jan 2018 - Dec 2022\n{moved}")
  found = it.converted()
  subject = form.subject(it.key(3), found, it.text, [], this_month) else panic("it's a position")
  expect form.places(subject.job.position.segment_key, found) == [it.key(1)]
  it.made = subject.save(form.Form { ..subject.form(), place: :alone }, [], this_month)
  expect figures(it) == ["20 months", "16 months"]
}

test "two parts never share a key, even if the change is worded just as the heading is" {
  line = "Transferred to ICU, 2021 - present"
  keys =
    Sitting("{line}\n{line}").converted().descriptions.map(one => copy one.position.segment_key)
  expect keys.size == 3 and Set.of(keys).size == 3
}

test "a part that exists only once its job is counted says how it read before it was given dates" {
  var it = Sitting("SKILLS\n{moved.replace(", Mercy Hospital", "")}")
  it.correct(2, :count)
  it.correct(3, dates(month(2022, 1), month(2022, 12)))
  expect it.summary().contains(
    "dates: read as Sep 2021 to Dec 2022 (“Transferred to ER in Sep 2021”); now Jan 2022 to Dec 2022"
  )
}
