// What a history earns when nothing about it is vague. The page never runs this. It's the
// definition that the least and the most are proved against.
import ./history { Employer }
import ./job { Stint, full_month }
import ./range { Range }
import ./specialty { Specialty }

// The specialties whose credit is being counted. A month has only one month of credit to give, and
// work in the specialties that are `ahead` takes its share first.
pub data Target { wanted: List<Specialty>, ahead: List<Specialty> = [] }

pub spec fn covers(stint: Stint, month: Int) -> Bool { stint.start <= month <= stint.end }

pub spec fn stint_load(stint: Stint, month: Int, wanted: [Specialty]) -> Int {
  if covers(stint, month) and wanted.has(stint.specialty) { stint.load } else { 0 }
}

// In a month with a placement, the placements count and their agency doesn't.
pub spec fn employer_load(
  reading: [Stint],
  employer: Employer,
  month: Int,
  wanted: [Specialty],
) -> Int {
  if employer.placements.any(index => covers(reading[index], month)) {
    employer.placements.sum(index => stint_load(reading[index], month, wanted))
  } else {
    stint_load(reading[employer.own], month, wanted)
  }
}

pub spec fn load(reading: [Stint], employers: [Employer], month: Int, wanted: [Specialty]) -> Int {
  employers.sum(employer => employer_load(reading, employer, month, wanted))
}

pub spec fn earned_in(reading: [Stint], employers: [Employer], month: Int, target: Target) -> Int {
  left = full_month - min(full_month, load(reading, employers, month, target.ahead))
  min(left, load(reading, employers, month, target.wanted))
}

pub spec fn earned(reading: [Stint], employers: [Employer], months: Range, target: Target) -> Int {
  range_list(months.low, months.high + 1).sum(month => earned_in(reading, employers, month, target))
}
