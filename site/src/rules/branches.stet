// Shows that going down from each employer through its placements meets every job just once.
// A *branch* is a job with all that's under it. Only proofs use this file.
import ./earning { covers, gives_way, job_load }
import ./job { Stint }
import ./specialty { Specialty }
import ./tree { Tree }

pub spec fn load(reading: [Stint], tree: Tree, own: Int, month: Int, wanted: [Specialty]) -> Int {
  range_list(0, reading.size).sum(job => if tree.is_within(job, own) {
    job_load(reading, tree, job, month, wanted)
  } else {
    0
  })
}

pub spec fn is_active(reading: [Stint], tree: Tree, own: Int, month: Int) -> Bool {
  covers(reading, own, month) or gives_way(reading, tree, own, month)
}

spec fn is_below(tree: Tree, job: Int, parent: Int?) -> Bool {
  if parent is some(at) { tree.is_under(job, at) } else { true }
}

// Every job is in just one employer's branch, and what's under an agency is in just one
// placement's.
pub proof fn is_in_one_branch(tree: Tree, job: Int, parent: Int?) {
  require 0 <= job < tree.above.size
  decreases tree.above[job].size
  claim tree.listed_under(parent).count(own => tree.is_within(job, own))
    == if is_below(tree, job, parent) { 1 } else { 0 }

  spec listed = tree.listed_under(parent)
  prove listed.count(own => own == job) == if tree.parent(job) == parent { 1 } else { 0 }
  if tree.parent(job) is some(next) {
    is_in_one_branch(tree, next, parent)
    is_deeper(tree, next, job)
    is_deeper(tree, next, next)
    prove every own in listed {
      tree.is_within(job, own) == (own == job or tree.is_within(next, own))
    }

    prove listed.count(own => tree.is_within(job, own))
      == listed.count(own => own == job) + listed.count(own => tree.is_within(next, own))
  }
}

proof fn is_deeper(tree: Tree, lower: Int, upper: Int) {
  require 0 <= lower < tree.above.size
  decreases tree.above[lower].size
  claim if tree.is_under(lower, upper) {
    0 <= upper < tree.above.size and tree.above[upper].size < tree.above[lower].size
  }

  if tree.parent(lower) is some(next) { is_deeper(tree, next, upper) }
}

proof fn add_up(reading: [Stint], tree: Tree, parent: Int?, month: Int, wanted: [Specialty]) {
  require reading.size == tree.above.size

  spec jobs = range_list(0, reading.size)
  spec listed = tree.listed_under(parent)
  claim listed.sum(own => load(reading, tree, own, month, wanted))
    == jobs.sum(job => if is_below(tree, job, parent) {
      job_load(reading, tree, job, month, wanted)
    } else {
      0
    })

  prove every job in jobs {
    listed.sum(own => if tree.is_within(job, own) {
      job_load(reading, tree, job, month, wanted)
    } else {
      0
    }) == if is_below(tree, job, parent) { job_load(reading, tree, job, month, wanted) } else { 0 }
  } by {
    is_in_one_branch(tree, job, parent)
  }

  sum_by_rows_or_columns(
    listed,
    jobs,
    (own, job) => if tree.is_within(job, own) {
      job_load(reading, tree, job, month, wanted)
    } else {
      0
    },
    own => load(reading, tree, own, month, wanted),
    job => if is_below(tree, job, parent) {
      job_load(reading, tree, job, month, wanted)
    } else {
      0
    },
  )
}

pub proof fn make_the_whole(reading: [Stint], tree: Tree, month: Int, wanted: [Specialty]) {
  require reading.size == tree.above.size
  claim earning.load(reading, tree, month, wanted)
    == tree.listed_under(none).sum(own => load(reading, tree, own, month, wanted))

  add_up(reading, tree, none, month, wanted)
}

// A branch is its own job, and the branches of its placements.
pub proof fn split(reading: [Stint], tree: Tree, own: Int, month: Int, wanted: [Specialty]) {
  require 0 <= own < reading.size and reading.size == tree.above.size

  spec placements = tree.listed_under(own)
  claim load(reading, tree, own, month, wanted)
    == job_load(reading, tree, own, month, wanted)
      + placements.sum(it => load(reading, tree, it, month, wanted))
  claim gives_way(reading, tree, own, month)
    == any it in placements { is_active(reading, tree, it, month) }

  add_up(reading, tree, own, month, wanted)
  is_deeper(tree, own, own)
  spec jobs = range_list(0, reading.size)
  spec alone =
    jobs.sum(job => if job == own { job_load(reading, tree, job, month, wanted) } else { 0 })
  prove alone == job_load(reading, tree, own, month, wanted)

  prove every job in 0..reading.size {
    tree.is_under(job, own) == any it in placements { tree.is_within(job, it) }
  } by {
    is_in_one_branch(tree, job, own)
  }
}
