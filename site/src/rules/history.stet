// A whole work history: its jobs, and which of them are placements under another.
import ./job { Fact, Job, Stint }

// A job that stands by itself, with the placements under it if it's an agency. Both are given by
// their places in the history's list of jobs.
pub data Employer { own: Size, placements: List<Size> }

pub type History { pub readonly jobs: List<Job>, pub readonly employers: List<Employer> }
  claim every employer in @employers {
    employer.own < @jobs.size and every placement in employer.placements { placement < @jobs.size }
  }

// `agencies` says, for each job, which job it's a placement under.
pub fn History.new(take jobs: List<Job>, agencies: [Int?]) -> History {
  require agencies.size == jobs.size
  claim result.jobs == old jobs

  // A placement is never an employer in its own right, and is only ever under its own agency.
  claim every employer in result.employers {
    agencies[employer.own] is none
      and every placement in employer.placements { agencies[placement] == some(employer.own) }
  }

  // No job is listed twice.
  claim every at in 1..result.employers.size {
    result.employers[at - 1].own < result.employers[at].own
  }

  claim every employer in result.employers {
    every at in 1..employer.placements.size {
      employer.placements[at - 1] < employer.placements[at]
    }
  }

  var employers = List<Employer>()
  for own, agency in agencies {
    if agency is none {
      employers.push(Employer { own, placements: placements_of(own, agencies) })
    }
  }

  History { jobs, employers }
}

fn placements_of(own: Int, agencies: [Int?]) -> List<Size> {
  var placements = List<Size>()
  for index, agency in agencies {
    if agency == some(own) { placements.push(index) }
  }

  placements
}

// A *reading* picks one version of each job. This says whether the wording supports it.
pub spec fn History.allows(self, reading: [Stint]) -> Bool {
  reading.size == @jobs.size
    and every index in 0..@jobs.size { @jobs[index].allows(reading[index]) }
}

// The history once a fact about one job is known, or none if the wording rules that fact out.
pub fn History.given(self, index: Size, fact: Fact) -> History? {
  require index < @jobs.size
  claim if result is some(known) {
    known.employers == @employers and known.jobs.size == @jobs.size
  }

  claim every reading: List<Stint> {
    (result is some(known) and known.allows(reading))
      == (@allows(reading) and fact.is_true_of(reading[index]))
  }

  var jobs = copy @jobs
  jobs[index] = try @jobs[index].given(fact)
  History { jobs, employers: copy @employers }
}

pub fn History.first_month(self) -> Int? { @jobs.map(job => job.start.low).min() }
