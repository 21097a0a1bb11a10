// A set of nodes with one bit for each. Even a huge graph's set mostly stays in a core's cache, so
// asking about a link's far end is cheap.
import parallel
import ./batches
import ./digraph { Node }

// The bits from `node_count` on are never set.
pub type NodeSet { node_count: Size, words: List<u64> }

pub fn NodeSet.full(node_count: Size) -> NodeSet {
  var words = List.filled(node_count / 64, u64.max_value())
  if node_count % 64 > 0 { words.push((u64(1) << (node_count % 64)) - 1) }
  NodeSet { node_count, words }
}

inline fn bit_of(node: Node) -> u64 { u64(1) << (node % 64) }

pub inline fn NodeSet.has(self, node: Node) -> Bool { @words[node / 64] & bit_of(node) != 0 }

pub inline fn NodeSet.remove(edit self, node: Node) { @words[node / 64] &= ~bit_of(node) }

pub fn NodeSet.remove_all(edit self, other: NodeSet) {
  for i, word in other.words { @words[i] &= ~word }
}

pub fn NodeSet.without(self, other: NodeSet) -> NodeSet {
  var rest = copy self
  rest.remove_all(other)
  rest
}

pub fn NodeSet.first(self) -> Node? {
  i = try @words.find_where(word => word != 0)
  u32(i * 64 + @words[i].trailing_zeros())
}

// Visits the members of one batch of nodes, lowest first. A batch never splits a word.
pub inline fn NodeSet.each_in(self, start: Int, end: Int, visit: fn(Node)) {
  for i in start / 64..end.ceil_div(64) {
    var rest = @words[i]
    while rest != 0 {
      visit(u32(i * 64 + rest.trailing_zeros()))
      rest &= rest - 1
    }
  }
}

// The members that pass a test, which runs in parallel.
pub inline fn NodeSet.select(self, test: pure fn(Node) -> Bool) -> NodeSet {
  var words = List.filled(@words.size, u64(0))
  words.parallel_chunks(batches.size_for(@node_count) / 64, (first, edit own) => {
    @each_in(first * 64, (first + own.size) * 64, node => {
      if test(node) { own[Int(node / 64) - first] |= bit_of(node) }
    })
  })

  NodeSet { node_count: @node_count, words }
}

// Adds up an amount for each member, in parallel.
pub inline fn NodeSet.sum(self, amount: pure fn(Node) -> Int) -> Int {
  batches
    .map(@node_count, (start, end) => {
      var total = 0
      @each_in(start, end, node => { total += amount(node) })
      total
    })
    .sum()
}

// The lowest of the members with the highest score, which is worked out in parallel.
pub inline fn NodeSet.best(self, score: pure fn(Node) -> Int) -> Node? {
  leaders = batches.map(@node_count, (start, end) => {
    var leader: Node? = none, top = 0
    @each_in(start, end, node => {
      points = score(node)
      if leader is none or points > top { (leader, top) = (node, points) }
    })

    leader
  })

  leaders.filter_map(leader => leader).max_by(node => (score(node), -Int(node)))
}

// The members, lowest first.
pub fn NodeSet.list(self) -> List<Node> {
  size = batches.size_for(@node_count)
  bounds = batches.bounds_of(batches.map(@node_count, (start, end) => {
    @words[start / 64..end.ceil_div(64)].sum(word => word.count_ones())
  }))

  var nodes = List.filled(bounds[bounds.size - 1], u32(0))
  parallel.parts(edit nodes, bounds, (k, edit own) => {
    var at = 0
    @each_in(k * size, min(k * size + size, @node_count), node => {
      own[at] = node
      at += 1
    })
  })

  nodes
}

// Sets each member's entry in `table`, in parallel, and leaves the other entries alone.
pub inline fn NodeSet.assign(self, edit table: [u32], value: pure fn(Node) -> u32) {
  table.parallel_chunks(batches.size_for(@node_count), (start, edit own) => {
    @each_in(start, start + own.size, node => { own[Int(node) - start] = value(node) })
  })
}

// Numbers a set's members from 0, in order. Like the set, it's small enough to stay in the cache.
pub type Numbering { words: [u64], count_before: List<u32> }

pub fn NodeSet.numbering(self) -> Numbering {
  var count_before = List.filled(@words.size, u32(0)), count = 0
  for i, word in @words {
    count_before[i] = u32(count)
    count += word.count_ones()
  }

  Numbering { words: @words, count_before }
}

pub inline fn Numbering.of(self, member: Node) -> u32 {
  @count_before[member / 64] + u32((@words[member / 64] & (bit_of(member) - 1)).count_ones())
}
