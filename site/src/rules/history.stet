// A whole work history: its jobs, and which of them are placements under another.
import ./job { Fact, Job, Stint }
import ./tree { Tree }

// `employers` has the jobs that stand by themselves, and `placements` has those that are directly
// under each job. Both give places in `jobs`.
pub type History {
  pub readonly jobs: List<Job>,
  pub readonly tree: Tree,
  pub readonly employers: List<Int>,
  pub readonly placements: List<List<Int>>,
}
  claim @tree.above.size == @jobs.size and @placements.size == @jobs.size
  // Each job is listed just once: under its own agency, or with none, as an employer.
  claim @employers == @tree.listed_under(none)
  claim every own in 0..@jobs.size { @placements[own] == @tree.listed_under(own) }

// `agencies` says, for each job, which job it's a placement under.
pub fn History.new(take jobs: List<Job>, agencies: [Int?]) -> History {
  require agencies.size == jobs.size
  claim result.jobs == old jobs
  claim every job in 0..agencies.size { result.tree.follows(job, agencies[job]) }

  tree = Tree(agencies)
  placements = List.filled_by(jobs.size, own => tree.children(own))
  History { jobs, employers: tree.children(none), placements, tree }
}

// A *reading* picks one version of each job. This says whether the wording supports it.
pub spec fn History.allows(self, reading: [Stint]) -> Bool {
  reading.size == @jobs.size
    and every index in 0..@jobs.size { @jobs[index].allows(reading[index]) }
}

// The history once a fact about one job is known, or none if the wording rules that fact out.
pub fn History.given(self, index: Size, fact: Fact) -> History? {
  require index < @jobs.size
  claim if result is some(known) { known.tree == @tree and known.jobs.size == @jobs.size }

  claim every reading: List<Stint> {
    (result is some(known) and known.allows(reading))
      == (@allows(reading) and fact.is_true_of(reading[index]))
  }

  var jobs = copy @jobs
  jobs[index] = try @jobs[index].given(fact)
  History { ..copy self, jobs }
}

// Gives each of `jobs`, followed by all that's under it.
pub fn History.in_order(self, jobs: [Int]) -> List<Size> {
  jobs.flat_map(job => [Size(job)] + @in_order(@placements[job]))
}

pub fn History.first_month(self) -> Int? { @jobs.map(job => job.start.low).min() }
