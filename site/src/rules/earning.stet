// What a history earns when nothing about it is vague. The page never runs this. It's the
// definition that the least and the most are proved against.
import ./job { Stint, full_month }
import ./specialty { Specialty }
import ./tree { Tree }

// The specialties whose credit is being counted. A month has only one month of credit to give, and
// work in the specialties that are `ahead` takes its share first. Work in those that are `at_half`
// earns half of what it would add if they were wanted.
pub data Target {
  wanted: List<Specialty>,
  ahead: List<Specialty> = [],
  at_half: List<Specialty> = [],
}

pub spec fn covers(reading: [Stint], index: Int, month: Int) -> Bool {
  0 <= index < reading.size and reading[index].start <= month <= reading[index].end
}

// In a month with a placement, no agency that it's under counts, however many come between.
pub spec fn gives_way(reading: [Stint], tree: Tree, index: Int, month: Int) -> Bool {
  any other in 0..reading.size {
    tree.is_under(other, index) and covers(reading, other, month)
  }
}

pub spec fn job_load(
  reading: [Stint],
  tree: Tree,
  index: Int,
  month: Int,
  wanted: [Specialty],
) -> Int {
  is_counted = covers(reading, index, month)
    and wanted.has(reading[index].specialty)
    and not gives_way(reading, tree, index, month)
  if is_counted { reading[index].load } else { 0 }
}

// This goes by every job in the reading, so code that lost one couldn't be proved against it.
pub spec fn load(reading: [Stint], tree: Tree, month: Int, wanted: [Specialty]) -> Int {
  range_list(0, reading.size).sum(index => job_load(reading, tree, index, month, wanted))
}

// Twice a month's credit, which is a whole number even where the credit isn't.
pub spec fn doubled_in(reading: [Stint], tree: Tree, month: Int, target: Target) -> Int {
  left = full_month - min(full_month, load(reading, tree, month, target.ahead))
  in_full = min(left, load(reading, tree, month, target.wanted))
  if_wanted = min(left, load(reading, tree, month, target.wanted + target.at_half)) - in_full
  2 * in_full + if_wanted
}

pub spec fn earned_in(reading: [Stint], tree: Tree, month: Int, target: Target) -> Int {
  doubled_in(reading, tree, month, target) / 2
}

pub spec fn doubled(reading: [Stint], tree: Tree, from: Int, to: Int, target: Target) -> Int {
  range_list(from, to).sum(month => doubled_in(reading, tree, month, target))
}

// The credit from the month `from` up to, but not including, the month `to`. It's halved just
// once, so that no rounding builds up from month to month.
pub spec fn earned(reading: [Stint], tree: Tree, from: Int, to: Int, target: Target) -> Int {
  doubled(reading, tree, from, to, target) / 2
}

// With nothing at half, a month earns just its wanted work, up to one month.
pub proof fn earns_in_full(
  reading: [Stint],
  tree: Tree,
  from: Int,
  to: Int,
  wanted: List<Specialty>,
) {
  claim earned(reading, tree, from, to, Target { wanted })
    == range_list(from, to).sum(month => min(full_month, load(reading, tree, month, wanted)))
}

// Work at half earns half of what it would add if it were wanted, over any months.
pub proof fn earns_halfway(
  reading: [Stint],
  tree: Tree,
  from: Int,
  to: Int,
  target: Target,
  both: List<Specialty>,
) {
  require target.ahead.size == 0 and both == target.wanted + target.at_half

  spec without = earned(reading, tree, from, to, Target { wanted: target.wanted })
  spec if_wanted = earned(reading, tree, from, to, Target { wanted: both })
  claim earned(reading, tree, from, to, target) == (without + if_wanted) / 2

  earns_in_full(reading, tree, from, to, target.wanted)
  earns_in_full(reading, tree, from, to, both)
  prove every month in from..to {
    doubled_in(reading, tree, month, target)
      == min(full_month, load(reading, tree, month, target.wanted))
        + min(full_month, load(reading, tree, month, both))
  }

  prove doubled(reading, tree, from, to, target) == without + if_wanted
}

// Nobody loses credit because a posting counts more at half.
pub proof fn loses_nothing(
  reading: [Stint],
  tree: Tree,
  from: Int,
  to: Int,
  target: Target,
  more: List<Specialty>,
) {
  require every stint in reading { stint.load >= 0 }
  require every work in target.at_half { more.has(work) }
  claim earned(reading, tree, from, to, target)
    <= earned(reading, tree, from, to, Target { ..target, at_half: more })

  prove every month in from..to {
    load(reading, tree, month, target.wanted + target.at_half)
      <= load(reading, tree, month, target.wanted + more)
  }
}
