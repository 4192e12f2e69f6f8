// What was set aside, and what a Not met has to say of it.
import ../rules/requirement { Requirement, Verdict }
import ../stages/finding { Reason }
import ../stages/passages { Passage }

pub const title = "Set aside, with dates and a unit that this posting wants"

pub fn to_quote(all: [Passage], requirement: Requirement, verdict: Verdict) -> List<Passage> {
  // A Not met passes over nothing that names a unit that's wanted or at half, and no other verdict
  // quotes any.
  claim result == all.filter(
    it => verdict == :not_met
      and any unit in it.units { requirement.accepts(unit) or requirement.halves(unit) }
  )

  counted = requirement.counted()
  all.filter(it => verdict == :not_met and it.units.any(unit => counted.has(unit)))
}

// The page speaks to the recruiter, and the summary speaks for her.
pub fn explain(reason: Reason, recruiter: Str = "you") -> Text {
  match reason {
    :other_section => "isn't in a section on work"
    :credential => "reads as a degree, a license or an award"
    :no_workplace =>
      "is under licenses, certifications or education, and names no unit, hospital or agency"
    :membership => "reads as a membership or a seat on a committee, and has no RN's title"
    :summary => "reads as part of a summary"
    :under_skipped => "is under a line that isn't counted"
    :repeated => "repeats an earlier position"
    :dated_note => "reads as a note on the job above"
    :no_job => "names no job"
    :left_out => "was left out by {recruiter}"
    :under_left_out => "is under a position that was left out by {recruiter}"
  }
}
