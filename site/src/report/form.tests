import ../testing/sitting { Sitting, dates, dietitian, month, traveler, year }
import ../testing/today { this_month }

fn opened(it: Sitting, line: Int) -> Subject {
  subject(it.key(line), it.converted(), it.text, it.made, this_month) else panic("it's a position")
}

// Fills in the form and saves it, and gives all that's then corrected.
fn saved(edit it: Sitting, line: Int, fill: fn(edit Form)) -> List<Fix> {
  position = opened(it, line)
  var form = position.form()
  fill(edit form)
  it.made = position.save(form, it.made, this_month)
  it.made.map(one => copy one.fix)
}

fn dated(edit it: Sitting, start: Str, end: Str) -> List<Fix> {
  saved(edit it, 1, form => (form.start, form.end) = ("{start}", "{end}"))
}

test "the form starts from what was read, and saving it as it is corrects nothing" {
  var it =
    Sitting("ICU/ER RN, summer 2019 - present, part-time\n\nRN, 2015 (13 weeks)\nMaternity leave")
  form = opened(it, 1).form()
  expect (form.start, form.end) == ("Jun–Aug 2019", "present")
  expect form.specialties == [:icu, :emergency] and opened(it, 3).form().specialties == []
  for line in [1, 3, 4] {
    expect saved(edit it, line, _ => {}) == []
  }
}

test "a date is a month or a year, and the end may be the present" {
  var it = Sitting("ICU RN, Mercy Hospital, Jan 20 - Dec 21")
  expect dated(edit it, "2020", "december 2021") == [dates(year(2020), month(2021, 12))]
  expect dated(edit it, " 3/2020 ", "Present") == [dates(month(2020, 3), none)]
  expect dated(edit it, "Dec 2020", "2020") == [dates(month(2020, 12), year(2020))]
  expect dated(edit it, "", "") == []
  for typed in ["", "Jan 20", "Jan", "summer 2020", "1/15/2020", "2020 or so", "20200", "present"] {
    expect dated(edit it, typed, "2021") fails Refusal.bad_start
  }

  expect dated(edit it, "2020", "") fails Refusal.bad_end
}

test "an end before the start is refused, and nothing else in the form is saved" {
  var it = Sitting(dietitian)
  for (start, end) in [("Jan 2022", "Dec 2021"), ("2022", "2021"), ("Feb 2027", "present")] {
    expect saved(edit it, 1, form => {
      (form.start, form.end, form.hours) = ("{start}", "{end}", some(Schedule.per_diem))
    }) fails Refusal.backward
  }

  expect it.made == []
}

test "a date that isn't touched stays as it was read, and dates that are put back are taken back" {
  var it = Sitting("ICU RN, summer 2019 - Dec 2020")
  summer = month(2019, 6).hull(month(2019, 8))
  expect saved(edit it, 1, form => form.end = "2021") == [dates(summer, year(2021))]
  expect saved(edit it, 1, form => form.end = "12/2020") == []
}

test "the specialty that was read is a correction only if it's confirmed" {
  var it = Sitting(dietitian)
  expect saved(edit it, 1, form => form.specialties = [:pacu, :icu]) == [:specialty([:icu, :pacu])]
  expect saved(edit it, 1, form => form.specialties = [:icu]) == []
  expect saved(edit it, 1, form => form.specialties = []) fails Refusal.no_specialty
  expect saved(edit it, 1, form => form.is_confirmed = true) == [:specialty([:icu])]
  expect saved(edit it, 1, form => form.is_confirmed = false) == []
}

test "a placement can be given back what was read for it, once its agency has been corrected" {
  var it = Sitting(traveler.replace("Travel RN", "Travel ER RN"))
  it.correct(1, :specialty([:icu]))
  it.correct(2, :specialty([:pacu]))
  _ = saved(edit it, 2, form => form.specialties = [:emergency])
  expect it.converted().history.jobs[1].specialties == [:emergency]
}

test "or be given its agency's unit as it leaves that agency" {
  var it = Sitting(traveler.replace("Travel RN", "Travel ER RN"))
  it.correct(2, :specialty([:pacu]))
  expect saved(edit it, 2, form => (form.specialties, form.place) = ([:emergency], :alone))
    == [:specialty([:emergency]), :alone]
}

test "it offers neither the position itself, nor what's under it, nor a leave" {
  var it = Sitting("{traveler}\n\nICU RN, Lumen, 2015\n\nSabbatical, 2010\n\nER RN, Banner, 2012")
  it.put(5, under: 2)
  expect places(it.key(1), it.converted()) == [it.key(9)]
  expect places(it.key(5), it.converted()) == [1, 2, 3, 9].map(line => it.key(line))
}

test "counting undoes a leaving out, or frees what went with it" {
  var it = Sitting(traveler)
  it.correct(1, :leave_out)
  expect count(it.key(1), it.converted(), it.made) == []
  it.made = count(it.key(3), it.converted(), it.made)
  expect it.outcome(specialties: [:emergency]) == "Not met, 12 months"
}
