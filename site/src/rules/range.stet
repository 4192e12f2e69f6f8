import json { Json }

// The whole numbers from `low` to `high`, with both included. Whatever a history leaves vague is
// one of these: a date, a length, a share of full time, and so the experience that they add up to.
pub data Range { low: Int, high: Int } where low <= high
pub Range is Json

pub fn Range.new(low: Int, high: Int) -> Range { Range { low, high } }

pub fn Range.exactly(value: Int) -> Range { Range { low: value, high: value } }

// Returns none if `low` is past `high`.
pub fn Range.between(low: Int, high: Int) -> Range? {
  if low <= high { Range { low, high } } else { none }
}

pub fn Range.has(self, value: Int) -> Bool { @low <= value <= @high }

pub fn Range.is_exact(self) -> Bool { @low == @high }

pub fn Range.count(self) -> Int { @high - @low + 1 }

pub fn Range.values(self) -> List<Int> { List.filled_by(@count(), offset => @low + offset) }

pub fn Range.plus(self, other: Range) -> Range { Range(@low + other.low, @high + other.high) }

pub fn Range.halved(self) -> Range { Range(@low / 2, @high / 2) }

// The smallest range that holds both.
pub fn Range.hull(self, other: Range) -> Range {
  Range(min(@low, other.low), max(@high, other.high))
}

// The numbers that are in both, if there are any.
pub fn Range.overlap(self, other: Range) -> Range? {
  Range.between(max(@low, other.low), min(@high, other.high))
}

test "ranges that share only an end overlap there" {
  expect Range(1, 3).overlap(Range(3, 9)) == Range.exactly(3)
  expect Range(1, 3).overlap(Range(4, 9)) is none
  expect Range(1, 3).hull(Range(7, 9)).count() == 9
  expect Range(4, 6).values() == [4, 5, 6]
}
