// Which positions are under which, to any depth. Each is given by its place in a list.

// `above` has, for each position, all those that it's under, the nearest first.
pub type Tree { pub readonly above: List<List<Int>> }
  // Each is under its parent and whatever that's under. So nothing is ever under itself.
  claim every chain in @above {
    if chain.size > 0 {
      0 <= chain[0] < @above.size and chain == [chain[0]] + @above[chain[0]]
    }
  }

pub fn Tree.new(parents: [Int?]) -> Tree {
  require parents.all(it => 0 <= (it else 0) < parents.size)
  claim result.above.size == parents.size

  // Each has the parent that it's given, unless that's itself or is under it.
  claim every at in 0..parents.size { result.follows(at, parents[at]) }

  var tree = Tree { above: List.filled(parents.size, List<Int>()) }
  for child, parent in parents {
    if parent is some(at) and not tree.is_within(at, child) { tree.attach(child, at) }
  }

  tree
}

pub spec fn Tree.follows(self, child: Int, given: Int?) -> Bool {
  @parent(child) == given
    or (@parent(child) is none and given is some(at) and @is_within(at, child))
}

pub fn Tree.parent(self, child: Int) -> Int? { @above.get(child)?.first() }

pub fn Tree.depth(self, at: Int) -> Size {
  if 0 <= at < @above.size { @above[at].size } else { 0 }
}

pub fn Tree.is_under(self, lower: Int, upper: Int) -> Bool {
  0 <= lower < @above.size and @above[lower].has(upper)
}

pub fn Tree.is_within(self, lower: Int, upper: Int) -> Bool {
  lower == upper or @is_under(lower, upper)
}

// Whatever was under the child moves with it.
fn Tree.attach(edit self, child: Int, parent: Int) {
  proved require 0 <= child < @above.size and 0 <= parent < @above.size
  proved require @parent(child) is none and not @is_within(parent, child)
  claim @above.size == old @above.size
  claim every at in 0..@above.size {
    @parent(at) == if at == child { some(parent) } else { old @parent(at) }
  }

  claim every lower in 0..@above.size {
    every upper in 0..@above.size {
      if old @is_under(lower, upper) { @is_under(lower, upper) }
    }
  }

  @above = List.filled_by(@above.size, at => if @is_within(at, child) {
    @above[at] + [parent] + @above[parent]
  } else {
    copy @above[at]
  })
}

// The positions that are directly under `parent`, or with none, those that stand by themselves.
pub spec fn Tree.listed_under(self, parent: Int?) -> [Int] {
  range_list(0, @above.size).filter(at => @parent(at) == parent)
}

pub fn Tree.children(self, parent: Int?) -> List<Int> {
  claim result == @listed_under(parent)

  var found = List<Int>()
  for at in 0..@above.size {
    if @parent(at) == parent { found.push(at) }
  }

  found
}

// All that's under a position, at any depth.
pub fn Tree.descendants(self, upper: Int) -> List<Int> {
  List.filled_by(@above.size, at => at).filter(at => @is_under(at, upper))
}

test "a position is under its parent's parent, whichever is listed first" {
  expect Tree([none, 0, 1]).above == [[], [0], [1, 0]]
  expect Tree([1, 2, none]).above == [[1, 2], [2], []]
}

test "a circle is broken, so that its positions are still under something that counts" {
  expect Tree([0]).children(none) == [0]
  expect Tree([1, 2, 0]).above == [[1, 2], [2], []]
}
