// A set of nodes with one bit for each. Even a huge graph's set mostly stays in a core's cache, so
// asking about a link's far end is cheap.
import masks
import parallel
import ./batches
import ./digraph { Node }

// The bits from `node_count` on are never set.
pub type NodeSet { node_count: Size, pub words: List<u64> }

pub fn NodeSet.empty(node_count: Size) -> NodeSet {
  NodeSet { node_count, words: List.filled(node_count.ceil_div(64), 0) }
}

pub fn NodeSet.full(node_count: Size) -> NodeSet {
  var words = List.filled(node_count / 64, u64.max_value())
  if node_count % 64 > 0 { words.push((u64(1) << (node_count % 64)) - 1) }
  NodeSet { node_count, words }
}

inline fn bit_of(node: Node) -> u64 { u64(1) << (node % 64) }

pub inline fn NodeSet.has(self, node: Node) -> Bool { @words[node / 64] & bit_of(node) != 0 }

pub inline fn NodeSet.add(edit self, node: Node) { @words[node / 64] |= bit_of(node) }

pub inline fn NodeSet.remove(edit self, node: Node) { @words[node / 64] &= ~bit_of(node) }

pub fn NodeSet.remove_all(edit self, other: NodeSet) {
  for i, word in other.words { @words[i] &= ~word }
}

pub fn NodeSet.without(self, other: NodeSet) -> NodeSet {
  var rest = copy self
  rest.remove_all(other)
  rest
}

pub fn NodeSet.union(self, other: NodeSet) -> NodeSet {
  var both = copy self
  for i, word in other.words { both.words[i] |= word }
  both
}

pub fn NodeSet.keep_only(edit self, other: NodeSet) {
  for i, word in other.words { @words[i] &= word }
}

pub fn NodeSet.count(self) -> Int { count_in(@words) }

simd fn count_in(words: [u64]) -> Int { words.sum(word => word.count_ones()) }

pub fn NodeSet.first(self) -> Node? {
  i = try @words.find_where(word => word != 0)
  u32(i * 64 + @words[i].trailing_zeros())
}

// Visits the members of one batch of nodes, lowest first. A batch never splits a word.
pub inline fn NodeSet.each_in(self, start: Int, end: Int, visit: fn(Node)) {
  for i in start / 64..end.ceil_div(64) { each_bit(@words[i], bit => visit(u32(i * 64 + bit))) }
}

// The members of one batch of nodes, lowest first.
pub fn NodeSet.list_in(self, start: Int, end: Int) -> List<Node> {
  words = @words[start / 64..end.ceil_div(64)]
  var nodes = List.filled(count_in(words), u32(0))
  write_members(words, start, edit nodes)
  nodes
}

// The positions of each byte's set bits, and then zeros.
const bit_positions: List<[u8; 8]> = List.filled_by(256, byte => positions_in(byte))

fn positions_in(byte: Int) -> [u8; 8] {
  var positions = [u8(0); 8], count = 0
  for bit in 0..8 {
    if (byte >> bit) & 1 == 1 {
      positions[count] = u8(bit)
      count += 1
    }
  }

  positions
}

// `words` has the bits of the nodes from `start` on, and `nodes` has just enough room for them.
simd fn write_members(words: [u64], start: Int, edit nodes: [Node]) {
  var at: Size = 0
  for i, word in words {
    if word == 0 { continue }

    first = u32(start + i * 64)
    if at + 64 > nodes.size {
      each_bit(word, bit => {
        nodes[at] = first | u32(bit)
        at += 1
      })

      continue
    }

    // Eight are written for each byte, and any spare ones are covered later, so there's no branch.
    edit room = nodes[at..at + 64]
    for shift in 0..64 by 8 {
      positions = bit_positions[u8.wrap(word >> shift)]
      edit slots = room[(word & ((u64(1) << shift) - 1)).count_ones()..][..8]
      for k in 0..8 { slots[k] = first | u32(shift) | u32(positions[k]) }
    }

    at += word.count_ones()
  }
}

inline fn each_bit(word: u64, visit: fn(Int)) {
  var rest = word
  while rest != 0 {
    visit(rest.trailing_zeros())
    rest &= rest - 1
  }
}

// About how many words a sample has.
const sampled_words = 256

// An odd step is less likely to fall in with a pattern in the numbering.
fn NodeSet.sample_step(self) -> Int { (@words.size / sampled_words) | 1 }

// Visits the members in an evenly spread sample of the nodes, which is all of a small graph.
pub inline fn NodeSet.each_sampled(self, visit: fn(Node)) {
  for i in 0..@words.size by @sample_step() { @each_in(i * 64, i * 64 + 64, visit) }
}

// Roughly the sum of an amount for each member, going by a sample.
pub inline fn NodeSet.estimate(self, amount: fn(Node) -> Int) -> Int {
  var total = 0
  @each_sampled(node => { total += amount(node) })
  total * @sample_step()
}

// The members, lowest first.
pub fn NodeSet.list(self) -> List<Node> {
  size = max(batches.size_for(@node_count), 4096)
  bounds =
    batches.bounds_of(parallel.map(@words.chunks(size / 64).list(), words => count_in(words)))
  var nodes = List.filled(bounds[bounds.size - 1], u32(0))
  parallel.parts(
    edit nodes,
    bounds,
    (k, edit own) => write_members(@words.chunk_up_to(k, size / 64), k * size, edit own),
  )
  nodes
}

// Sets each member's entry in `table` to one value, in parallel.
pub fn NodeSet.fill(self, edit table: [u32], value: u32) {
  table.parallel_chunks(batches.size_for(@node_count), (start, edit own) => {
    fill_members(@words[start / 64..], edit own, value)
  })
}

simd fn fill_members(words: [u64], edit table: [u32], value: u32) {
  for i in 0..table.size.ceil_div(32) {
    bits = u32.wrap(words[i / 2] >> (i % 2 * 32))
    edit entries = table.chunk_up_to(i, 32)
    if bits == 0 { continue }
    if entries.size == 32 {
      for k in 0..32 {
        entries[k] = if bits & (u32(1) << k) != 0 { value } else { entries[k] }
      }
    } else {
      for k, edit entry in entries {
        if (bits >> k) & 1 == 1 { entry = value }
      }
    }
  }
}

// Sets each member's entry in `table`, in parallel, and leaves the other entries alone.
pub inline fn NodeSet.assign(self, edit table: [u32], value: pure fn(Node) -> u32) {
  table.parallel_chunks(batches.size_for(@node_count), (start, edit own) => {
    @each_in(start, start + own.size, node => { own[Int(node) - start] = value(node) })
  })
}

// The nodes for which `test(node, table[node])` is true, which runs in parallel, on vectors.
pub inline fn NodeSet.matching(table: [u32], test: pure fn(Node, u32) -> Bool) -> NodeSet {
  var set = NodeSet.empty(table.size)
  set.words.parallel_chunks(batches.size_for(table.size) / 64, (first, edit own) => {
    match_words(table, first, edit own, test)
  })

  set
}

simd fn match_words(
  table: [u32],
  first: Size,
  edit words: [u64],
  test: pure fn(Node, u32) -> Bool,
) {
  for i, edit word in words {
    entries = table.chunk_up_to(first + i, 64)
    base = u32((first + i) * 64)
    if entries.size == 64 {
      word = masks.bitmask_x64(k => test(base | u32(k), entries[k]))
    } else {
      for k, entry in entries { word |= u64(test(base | u32(k), entry)) << k }
    }
  }
}

// Each task marks nodes in a whole set of its own, so there can't be many.
const marking_tasks = 8

// The nodes that some task marks. `run(start, end, marks)` does the work for one range of nodes,
// and may mark any node at all.
pub inline fn NodeSet.marked(node_count: Size, run: pure fn(Int, Int, edit [u64])) -> NodeSet {
  var set = NodeSet.empty(node_count)
  size = set.words.size
  share = max(size.ceil_div(marking_tasks), batches.size_for(node_count) / 64)
  var marks = List.filled(size.ceil_div(share) * size, u64(0))
  marks.parallel_chunks(max(size, 1), (start, edit own) => {
    first = start / size * share
    run(first * 64, min(first + share, size) * 64, edit own)
  })

  set.words.parallel_chunks(max(share, 1024), (first, edit own) => {
    for task in marks.chunks(size) {
      for i, word in task[first..first + own.size] { own[i] |= word }
    }
  })

  set
}

// These two are for a set's bare words, which a hot loop can keep in registers.
pub inline fn mark(edit marks: [u64], node: Node) { marks[node / 64] |= bit_of(node) }

pub inline fn is_marked(marks: [u64], node: Node) -> Bool {
  (marks[node / 64] >> (node % 64)) & 1 == 1
}

// The nodes that the members map to, found in parallel.
pub inline fn NodeSet.image(self, map: pure fn(Node) -> Node) -> NodeSet {
  NodeSet.marked(@node_count, (start, end, edit marks) => {
    @each_in(start, end, node => mark(edit marks, map(node)))
  })
}

// Numbers a set's members from 0, in order. Like the set, it's small enough to stay in the cache.
pub type Numbering { pub readonly set: NodeSet, count_before: List<u32> }

pub simd fn Numbering.new(take set: NodeSet) -> Numbering {
  var count_before = List.filled(set.words.size + 1, u32(0))
  for i, word in set.words {
    count_before[i + 1] = count_before[i] + u32(word.count_ones())
  }

  Numbering { set, count_before }
}

pub fn Numbering.count(self) -> Size { @count_before[@set.words.size] }

// How many members are below a node.
pub inline fn Numbering.of(self, node: Node) -> u32 {
  @count_before[node / 64] + u32((@set.words[node / 64] & (bit_of(node) - 1)).count_ones())
}

// The same for the end of a batch, which may be the end of the graph.
pub fn Numbering.count_below(self, end: Int) -> Size { @count_before[end.ceil_div(64)] }
