// Jobs for the tests of the rules.
import ./history { History }
import ./job { Job, full_month }
import ./range { Range }
import ./specialty { Specialty }

pub fn job(
  start: Range,
  end: Range,
  specialties: [Specialty],
  load: Range = Range.exactly(full_month),
  length: Range = Range(1, 600),
) -> Job {
  Job.of(start, end, length, load, specialties) else panic("the sample contradicts itself")
}

pub fn exact_job(start: Int, end: Int, specialty: Specialty, load: Int = full_month) -> Job {
  job(Range.exactly(start), Range.exactly(end), [specialty], load: Range.exactly(load))
}

// A history in which no job is a placement.
pub fn side_by_side(jobs: [Job]) -> History { History(jobs, List<Int?>.filled(jobs.size, none)) }
