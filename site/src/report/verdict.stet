// Judges a converted history against a posting, and puts the result in words.
import ../rules/history { History }
import ../rules/requirement { Judgment, Month, Requirement, Verdict }
import ../stages/conversion { Undated }
import ./figures

// The positions with no usable dates that might count toward the requirement.
pub fn uncounted(requirement: Requirement, undated: [Undated]) -> List<Undated> {
  wanted = requirement.wanted()
  undated.filter(it => it.position.mapping.possible.any(specialty => wanted.has(specialty)))
}

pub fn judge(
  requirement: Requirement,
  history: History,
  undated: [Undated],
  this_month: Month,
) -> Judgment {
  requirement.judge(history, this_month, not uncounted(requirement, undated).is_empty())
}

pub table title(verdict: Verdict) -> Str {
  :met     => "Met"
  :open    => "Not settled"
  :not_met => "Not met"
}

// Gives "ICU or PICU", or "any nursing".
pub fn work(requirement: Requirement) -> Text {
  if requirement.specialties.is_empty() { return "any nursing" }
  requirement.specialties.map(it => "{it.label}").join(" or ")
}

// Gives "24 months of ICU in the last 3 years".
pub fn describe(requirement: Requirement) -> Text {
  recency = match requirement.within_years {
    none => ""
    some(1) => " in the last year"
    some(years) => " in the last {years} years"
  }

  "{requirement.months.with_noun("month", "months")} of {work(requirement)}{recency}"
}

pub fn explain(judgment: Judgment, requirement: Requirement, uncounted_positions: Int) -> Text {
  (least, most) = (figures.least(judgment.credit), figures.most(judgment.credit))
  needed = "{requirement.months} needed"
  is_exact = judgment.credit.is_exact()
  match judgment.verdict {
    :met if is_exact => "The history gives {least}, with {needed}."
    :met => "Even the lowest reading gives {least}, with {needed}."
    :not_met if is_exact => "The history gives only {most} of the {needed}."
    :not_met => "Even the highest reading gives only {most} of the {needed}."
    :open if uncounted_positions > 0 => {
      others = uncounted_positions.with_noun("position", "positions")
      "Only {least} of the {needed} are sure, and {others} can't be counted without dates."
    }
    :open => "The lowest reading falls short of the {needed}, and the highest reaches them."
  }
}
