// What a posting asks for, and whether a history meets it.
import json { Json }
import ./earning { Target }
import ./experience
import ./history { History }
import ./job { Stint, full_month }
import ./range { Range }
import ./specialty { Specialty }

pub type Months = Int where 1 <= it <= 600, "Ask for 1 to 600 months."
pub type Years = Int where 1 <= it <= 50, "Look back 1 to 50 years."

// With no specialties, any nursing will do, and what's `at_half` is kept but has no effect.
pub data Requirement {
  months: Months,
  specialties: List<Specialty> = [],
  within_years: Years? = none,
  at_half: List<Specialty> = [],
} where at_half.all(it => it != :not_nursing and not specialties.has(it))

pub Requirement is Json

// Months are numbered from the year 0, so that 12 * 2020 is January 2020.
pub type Month = Int where 1 <= it <= 12 * 10_000

pub type Verdict = met | open | not_met

pub data Judgment { credit: Range, verdict: Verdict }

pub spec fn Requirement.accepts(self, work: Specialty) -> Bool {
  @specialties.has(work) or (@specialties.size == 0 and work != :not_nursing)
}

pub fn Requirement.wanted(self) -> List<Specialty> {
  claim every work: Specialty { result.has(work) == @accepts(work) }

  if @specialties.is_empty() { specialty.nursing } else { @specialties }
}

pub spec fn Requirement.halves(self, work: Specialty) -> Bool {
  @specialties.size > 0 and @at_half.has(work)
}

pub fn Requirement.halved(self) -> List<Specialty> {
  claim every work: Specialty { result.has(work) == @halves(work) }

  if @specialties.is_empty() { [] } else { @at_half }
}

// The specialties that earn something, in full or at half.
pub fn Requirement.counted(self) -> List<Specialty> {
  claim every work: Specialty { result.has(work) == (@accepts(work) or @halves(work)) }

  @wanted() + @halved()
}

pub fn Requirement.target(self) -> Target {
  claim result.ahead.size == 0
  claim every work: Specialty {
    result.wanted.has(work) == @accepts(work) and result.at_half.has(work) == @halves(work)
  }

  Target { wanted: @wanted(), at_half: @halved() }
}

pub fn Requirement.may_halve(self, work: Specialty) -> Bool {
  work != :not_nursing and not @specialties.has(work)
}

// A specialty that becomes wanted is no longer at half.
pub fn Requirement.wanting(self, chosen: [Specialty]) -> Requirement {
  claim result.specialties == chosen
  claim result.months == @months and result.within_years == @within_years
  claim every work: Specialty {
    result.at_half.has(work) == (@at_half.has(work) and not chosen.has(work))
  }

  Requirement { ..self, specialties: chosen, at_half: @at_half.filter(it => not chosen.has(it)) }
}

pub fn Requirement.halving(self, chosen: [Specialty]) -> Requirement {
  claim result.specialties == @specialties
  claim result.months == @months and result.within_years == @within_years
  claim every work: Specialty {
    result.at_half.has(work)
      == (chosen.has(work) and work != :not_nursing and not @specialties.has(work))
  }

  Requirement { ..self, at_half: chosen.filter(it => @may_halve(it)) }
}

pub fn Requirement.first_month(self, this_month: Month) -> Int {
  // A look back of one year covers last month and the eleven before it.
  claim 0 <= result < this_month
  claim every month in 0..this_month {
    (result <= month) == (if @within_years is some(years) { (this_month - 1 - month) / 12 < years })
  }

  if @within_years is some(years) { max(0, this_month - 12 * years) } else { 0 }
}

pub spec fn Requirement.is_met_by(
  self,
  reading: [Stint],
  history: History,
  this_month: Month,
) -> Bool {
  earning.earned(reading, history.tree, @first_month(this_month), this_month, @target())
    >= @months * full_month
}

// Only the months before `this_month` count. `has_undated_work` says that there's work which may
// count, and which the history leaves out because it has no dates.
pub fn Requirement.judge(
  self,
  history: History,
  this_month: Month,
  has_undated_work: Bool,
) -> Judgment {
  claim experience.holds_every_reading(
    result.credit,
    history,
    @first_month(this_month),
    this_month,
    @target(),
  )
  claim (result.verdict == :met) == (result.credit.low >= @months * full_month)
  claim (result.verdict == :not_met)
    == (result.credit.high < @months * full_month and not has_undated_work)

  // Nobody is put forward who may fall short, and nobody is turned down who may qualify.
  claim every reading: List<Stint> {
    if history.allows(reading) {
      (if result.verdict == :met { @is_met_by(reading, history, this_month) })
        and (if result.verdict == :not_met { not @is_met_by(reading, history, this_month) })
    }
  }

  months = Range(@first_month(this_month), this_month - 1)
  credit = experience.over(history, months, @target())
  needed = @months * full_month
  verdict: Verdict = if credit.low >= needed {
    :met
  } else if credit.high >= needed or has_undated_work {
    :open
  } else {
    :not_met
  }

  Judgment { credit, verdict }
}
