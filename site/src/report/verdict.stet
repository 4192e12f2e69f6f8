// Judges a converted history against a posting, and puts the result in words.
import ../rules/experience
import ../rules/history { History }
import ../rules/job { Stint, full_month }
import ../rules/requirement { Judgment, Month, Requirement, Verdict }
import ../rules/specialty { Specialty }
import ../stages/position { Undated }
import ./figures

spec fn might_count(requirement: Requirement, undated: Undated) -> Bool {
  any work in undated.position.mapping.possible {
    requirement.accepts(work) or requirement.halves(work)
  }
}

// The positions with no usable dates that might count toward the requirement.
pub fn uncounted(requirement: Requirement, undated: [Undated]) -> List<Undated> {
  claim result == undated.filter(it => might_count(requirement, it))

  counted = requirement.counted()
  undated.filter(it => it.position.mapping.possible.any(specialty => counted.has(specialty)))
}

pub fn judge(
  requirement: Requirement,
  history: History,
  undated: [Undated],
  this_month: Month,
) -> Judgment {
  claim experience.holds_every_reading(
    result.credit,
    history,
    requirement.first_month(this_month),
    this_month,
    requirement.target(),
  )
  claim (result.verdict == :met) == (result.credit.low >= requirement.months * full_month)
  claim (result.verdict == :not_met)
    == (result.credit.high < requirement.months * full_month
      and every it in undated { not might_count(requirement, it) })

  // The verdict that the page shows puts nobody forward who may fall short, and turns nobody down
  // who may qualify.
  claim every reading: List<Stint> {
    if history.allows(reading) and result.verdict != :open {
      requirement.is_met_by(reading, history, this_month) == (result.verdict == :met)
    }
  }

  requirement.judge(history, this_month, not uncounted(requirement, undated).is_empty())
}

pub table title(verdict: Verdict) -> Str {
  :met     => "Met"
  :open    => "Not settled"
  :not_met => "Not met"
}

fn any_of(specialties: [Specialty]) -> Text { specialties.map(it => "{it.label}").join(" or ") }

// Gives "ICU or PICU", "ICU in the last year, with Step-down at half", or "any nursing".
pub fn work(requirement: Requirement, recency: Str = "") -> Text {
  if requirement.specialties.is_empty() { return "any nursing{recency}" }
  in_full = "{any_of(requirement.specialties)}{recency}"
  if requirement.at_half.is_empty() { return in_full }
  "{in_full}, with {any_of(requirement.at_half)} at half"
}

// Gives "24 months of ICU in the last 3 years".
pub fn describe(requirement: Requirement) -> Text {
  recency = match requirement.within_years {
    none => ""
    some(1) => " in the last year"
    some(years) => " in the last {years} years"
  }

  "{requirement.months.with_noun("month", "months")} of {work(requirement, recency)}"
}

pub fn explain(judgment: Judgment, requirement: Requirement, uncounted_positions: Int) -> Text {
  (least, most) = (figures.least(judgment.credit), figures.most(judgment.credit))
  needed = "{requirement.months} needed"
  is_exact = judgment.credit.is_exact()
  match judgment.verdict {
    :met if is_exact => "The history gives {least}, with {needed}."
    :met => "Even the lowest reading gives {least}, with {needed}."
    :not_met if is_exact => "The history gives only {most} of the {needed}."
    // The most is rounded up, and "only 24 of the 24 needed" would make no sense.
    :not_met if most == "{requirement.months}" =>
      "Even the highest reading falls just short of the {needed}."
    :not_met => "Even the highest reading gives only {most} of the {needed}."
    :open if uncounted_positions > 0 => {
      others = uncounted_positions.with_noun("position", "positions")
      "Only {least} of the {needed} are sure, and {others} can't be counted without dates."
    }
    :open => "The lowest reading falls short of the {needed}, and the highest reaches them."
  }
}
