// What a history earns when nothing about it is vague. The page never runs this. It's the
// definition that the least and the most are proved against.
import ./history { Employer }
import ./job { Stint, full_month }
import ./specialty { Specialty }

// The specialties whose credit is being counted. A month has only one month of credit to give, and
// work in the specialties that are `ahead` takes its share first.
pub data Target { wanted: List<Specialty>, ahead: List<Specialty> = [] }

pub spec fn covers(reading: [Stint], index: Size, month: Int) -> Bool {
  index < reading.size and reading[index].start <= month <= reading[index].end
}

pub spec fn job_load(reading: [Stint], index: Size, month: Int, wanted: [Specialty]) -> Int {
  is_counted = covers(reading, index, month) and wanted.has(reading[index].specialty)
  if is_counted { reading[index].load } else { 0 }
}

// In a month with a placement, the placements count and their agency doesn't.
pub spec fn employer_load(
  reading: [Stint],
  employer: Employer,
  month: Int,
  wanted: [Specialty],
) -> Int {
  if employer.placements.any(index => covers(reading, index, month)) {
    employer.placements.sum(index => job_load(reading, index, month, wanted))
  } else {
    job_load(reading, employer.own, month, wanted)
  }
}

pub spec fn load(reading: [Stint], employers: [Employer], month: Int, wanted: [Specialty]) -> Int {
  employers.sum(employer => employer_load(reading, employer, month, wanted))
}

pub spec fn earned_in(reading: [Stint], employers: [Employer], month: Int, target: Target) -> Int {
  left = full_month - min(full_month, load(reading, employers, month, target.ahead))
  min(left, load(reading, employers, month, target.wanted))
}

// The credit from the month `from` up to, but not including, the month `to`.
pub spec fn earned(
  reading: [Stint],
  employers: [Employer],
  from: Int,
  to: Int,
  target: Target,
) -> Int {
  range_list(from, to).sum(month => earned_in(reading, employers, month, target))
}
