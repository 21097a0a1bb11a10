// Where each row starts in a long list. That takes four bytes a row, unless the list is too long.
import ./node_set { NodeSet }

pub type Starts { narrow: List<u32>, wide: List<Int> } where narrow.is_empty() or wide.is_empty()

// A type that starts are stored as. Code that fills in starts is written once, for both.
pub trait Start {
  highest() -> Int
  from_int(position: Int) -> Self
  to_int(self) -> Int
  pack(take starts: List<Self>) -> Starts
}

pub u32 is Start {
  fn highest() -> Int { u32.max_value() }
  fn from_int(position: Int) -> u32 { u32(position) }
  fn to_int(self) -> Int { Int(self) }
  fn pack(take starts: List<u32>) -> Starts { Starts { narrow: starts, wide: [] } }
}

pub Int is Start {
  fn highest() -> Int { Int.max_value() }
  fn from_int(position: Int) -> Int { position }
  fn to_int(self) -> Int { self }
  fn pack(take starts: List<Int>) -> Starts { Starts { narrow: [], wide: starts } }
}

// Whether the starts in a list of this size can be u32s.
pub fn is_narrow(item_count: Size) -> Bool { item_count <= u32.max_value() }

pub fn Starts.count(self) -> Size { @narrow.size + @wide.size }

// What `at` returns, or 0 where it would panic.
pub spec fn Starts.value(self, i: Int) -> Int {
  if @narrow.get(i) is some(start) { Int(start) } else { @wide.get(i) else 0 }
}

// The test for the narrow list takes the place of its bounds check, so it costs nothing.
pub inline fn Starts.at(self, i: Int) -> Int {
  claim 0 <= i < @count() and result == @value(i)

  if @narrow.get(i) is some(start) { Int(start) } else { @wide[i] }
}

pub inline fn Starts.prefetch(self, i: Int) { @narrow.prefetch(i) }

// The rows that aren't empty.
pub fn Starts.filled_rows(self) -> NodeSet {
  proved require 1 <= @count() <= 1 << 32
  claim result.is_over(@count() - 1)
  claim every row in 0..@count() - 1 { result.holds(row) == (@value(row + 1) != @value(row)) }

  if @wide.is_empty() {
    return NodeSet.matching(@narrow[1..], (row, end) => end != @narrow[row])
  }

  var filled = NodeSet.empty(@wide.size - 1)
  for row in 0..@wide.size - 1 {
    invariant filled.node_count == @wide.size - 1
      and filled.words.size == (@wide.size - 1).ceil_div(64)
    invariant every other: Int {
      filled.holds(other) == (0 <= other < row and @wide[other + 1] != @wide[other])
    }

    if @wide[row + 1] != @wide[row] { filled.add(u32(row)) }
  }

  filled
}
