// Reads a line that says what job she left for, as "Left in 2022 for a home health job" does.
import ../rules/range { Range }
import ./clause { Clause }
import ./cues
import ./date
import ./hours
import ./period { Period }
import ./tokens { Token, is_among }
import ./transition
import ./work { Work, is_a_unit }

// `left` has any title or hours that it gives for the job that she left.
pub data Departure { months: Range?, left: Work }

// There's none if the line names the unit that she left, or if she may have come back.
pub fn read(said: Clause, line: [Token], this_month: Int) -> Departure? {
  verb = try line.find_where(it => is_among(it.text, "left resigned quit"))
  aim = verb + try line[verb..].find_where(it => it.text is "for" | "to")
  opens_with_it = line[..verb].all(it => {
    it.kind != :word
      or is_among(it.text, "{transition.subject_words} {cues.later_words}")
      or said.periods.any(dates => dates.place.has(it.start))
  })

  has_one_date = said.length is none and said.periods.all(it => it.value.shape == :within)
  may_go_on =
    said.has(:leave) or said.says("returned rejoined came") or said.text.trim_suffix(";").has(';')
  if not (opens_with_it and has_one_date) or may_go_on { return none }

  from = line[aim..].first_where(it => it.text == "from")?.start else Int.max_value()
  left = Work {
    terms: said.terms.filter(it => not (line[aim].start < it.place.start < from)),
    hours: said.hours.filter(it => not (line[aim].start < it.place.start < from)),
  }

  if left.terms.any(is_a_unit) { return none }
  dates = tokens.find_all(line, at => date.read(line, at, this_month / 12))
  Departure { months: dates.filter_map(it => it.value.months_in(try it.value.year)).first(), left }
}

// Whether it may be about the end of a job that has this heading and these spells. Leaving a title
// or hours that the heading doesn't give is a change within the job.
pub fn Departure.may_end(self, heading: [Clause], spells: [Period]) -> Bool {
  given = heading.flat_map(it => it.hours.map(own => own.value.load))
  @left.terms.all(term => term.value != :other_role or heading.any(it => it.has(:other_role)))
    and @left.hours.all(it => given.has(it.value.load) or it.value.load == hours.full_time)
    and (spells.is_empty() or spells.any(it => it.end.overlap(@months else it.end) is not none))
}

// Goes by the dates that the heading gives.
pub fn ends(line: Clause, heading: [Clause]) -> Bool {
  spells = heading.flat_map(it => it.periods.map(dates => dates.value))
  line.departure?.may_end(heading, spells) == true
}
