// A set of nodes with one bit for each. Even a huge graph's set mostly stays in a core's cache, so
// asking about a link's far end is cheap.
import masks
import parallel
import ./batches
import ./digraph { Node, max_nodes }

part proofs/node_set

// The bits from `node_count` on are never set.
pub type NodeSet { pub readonly node_count: Size, pub words: List<u64> }

pub spec fn is_set(word: u64, bit: Int) -> Bool { 0 <= bit < 64 and (word >> bit) & 1 == 1 }

// Whether a set's bare words have a node.
pub spec fn is_in(words: [u64], node: Int) -> Bool {
  0 <= node < 64 * words.size and is_set(words[node / 64], node % 64)
}

pub spec fn NodeSet.holds(self, node: Int) -> Bool { is_in(@words, node) }

pub spec fn count_of(words: [u64]) -> Int { words.sum(word => word.count_ones()) }

// It has the right number of words, and each of their bits has a node's number.
pub spec fn NodeSet.is_sized(self) -> Bool {
  @node_count <= max_nodes and @words.size == @node_count.ceil_div(64)
}

pub spec fn NodeSet.is_sound(self) -> Bool { @is_sized() and @is_over(@node_count) }

// A batch never splits a word.
pub spec fn NodeSet.is_batch_end(self, end: Int) -> Bool {
  0 <= end <= @node_count and (end % 64 == 0 or end == @node_count)
}

// The words have a bit for each of these nodes.
pub spec fn covers(words: [u64], nodes: [Node]) -> Bool {
  every node in nodes { node < 64 * words.size }
}

// It has a bit for each of this many nodes, and has no others.
pub spec fn NodeSet.is_over(self, node_count: Int) -> Bool {
  @node_count == node_count
    and @words.size == @node_count.ceil_div(64)
    and every node: Int { not @holds(node) or node < node_count }
}

pub spec fn is_rising(nodes: [Node]) -> Bool {
  every j in 0..nodes.size {
    every i in 0..j { nodes[i] < nodes[j] }
  }
}

pub spec fn has_node(nodes: [Node], node: Int) -> Bool {
  any other in nodes { other == node }
}

// The nodes in `start..end` that pass a test, lowest first.
pub spec fn nodes_where(start: Int, end: Int, test: fn(Int) -> Bool) -> [Node] {
  decreases max(end - start, 0)

  if end <= start { return [] }
  last = end - 1
  nodes_where(start, last, test)
    + if 0 <= last <= u32.max_value() and test(last) { [u32(last)] } else { [] }
}

pub spec fn NodeSet.members_in(self, start: Int, end: Int) -> [Node] {
  opaque
  nodes_where(start, end, node => @holds(node))
}

// How many members are below a node.
pub spec fn rank(words: [u64], node: Int) -> Int {
  opaque
  if node < 0 { return 0 }
  word = words.get(node / 64) else 0
  words.first_items(node / 64).sum(whole => whole.count_ones()) + rank_in(word, node % 64)
}

// The list has just the members, lowest first, so each is at its rank.
pub spec fn NodeSet.is_listed_in(self, nodes: [Node]) -> Bool {
  is_rising(nodes)
    and nodes.size == rank(@words, 64 * @words.size)
    and (every node: Int { has_node(nodes, node) == @holds(node) })
    and every k, node in nodes { rank(@words, node) == k }
}

pub fn NodeSet.empty(node_count: Size) -> NodeSet {
  claim result.is_over(node_count) and every node: Int { not result.holds(node) }
  claim every word in result.words { word == 0 }

  NodeSet { node_count, words: List.filled(node_count.ceil_div(64), 0) }
}

pub fn NodeSet.full(node_count: Size) -> NodeSet {
  claim result.is_over(node_count)
  claim every node: Int { result.holds(node) == (0 <= node < node_count) }

  var words = List.filled(node_count / 64, u64.max_value())
  if node_count % 64 > 0 { words.push((u64(1) << (node_count % 64)) - 1) }
  NodeSet { node_count, words }
}

inline fn bit_of(node: Node) -> u64 { u64(1) << (node % 64) }

pub inline fn NodeSet.has(self, node: Node) -> Bool {
  claim result == @holds(node)

  @words[node / 64] & bit_of(node) != 0
}

pub inline fn NodeSet.add(edit self, node: Node) {
  claim @node_count == old @node_count and @words.size == old @words.size
  claim every other: Int { @holds(other) == ((old self).holds(other) or other == node) }
  claim count_of(@words) == count_of(old @words) + Int(not (old self).holds(node))

  mark(edit @words, node)
}

pub inline fn NodeSet.remove(edit self, node: Node) {
  proved require node < 64 * @words.size
  claim @node_count == old @node_count and @words.size == old @words.size
  claim every other: Int { @holds(other) == ((old self).holds(other) and other != node) }

  @words[node / 64] &= ~bit_of(node)
}

pub fn NodeSet.remove_all(edit self, other: NodeSet) {
  proved require other.words.size == @words.size
  claim @node_count == old @node_count and @words.size == old @words.size
  claim every node: Int {
    @holds(node) == ((old self).holds(node) and not other.holds(node))
  }

  for i, word in other.words { @words[i] &= ~word }
}

pub fn NodeSet.without(self, other: NodeSet) -> NodeSet {
  proved require other.words.size == @words.size
  claim result.node_count == @node_count and result.words.size == @words.size
  claim every node: Int {
    result.holds(node) == (@holds(node) and not other.holds(node))
  }

  var rest = copy self
  rest.remove_all(other)
  rest
}

pub fn NodeSet.union(self, other: NodeSet) -> NodeSet {
  proved require other.words.size == @words.size
  claim result.node_count == @node_count and result.words.size == @words.size
  claim every node: Int { result.holds(node) == (@holds(node) or other.holds(node)) }

  var both = copy self
  for i, word in other.words { both.words[i] |= word }
  both
}

pub fn NodeSet.keep_only(edit self, other: NodeSet) {
  proved require other.words.size == @words.size
  claim @node_count == old @node_count and @words.size == old @words.size
  claim every node: Int {
    @holds(node) == ((old self).holds(node) and other.holds(node))
  }

  for i, word in other.words { @words[i] &= word }
}

pub fn NodeSet.count(self) -> Size {
  claim result == count_of(@words) and result <= 64 * @words.size

  count_in(@words)
}

simd fn count_in(words: [u64]) -> Size {
  claim result == words.sum(word => word.count_ones())

  words.sum(word => word.count_ones())
}

pub fn NodeSet.first(self) -> Node? {
  proved require @is_sized()
  claim if result is some(first) { @holds(first) }
  claim every node: Int {
    if @holds(node) { result is some(first) and first <= node }
  }

  i = try @words.find_where(word => word != 0)
  u32(i * 64 + @words[i].trailing_zeros())
}

// The members of one batch of nodes, lowest first.
pub fn NodeSet.list_in(self, start: Int, end: Int) -> List<Node> {
  proved require @is_sized() and 0 <= start <= end <= 64 * @words.size and start % 64 == 0
  claim is_rising(result)
  claim every node: Int {
    has_node(result, node) == (start <= node < end.round_up(64) and @holds(node))
  }

  words = @words[start / 64..end.ceil_div(64)]
  var nodes = List.filled(count_in(words), u32(0))
  write_members(words, start, edit nodes)
  proof listed_in_order(nodes, words, start)
  proof words_in_stretch(@words, start / 64, end.ceil_div(64))
  nodes
}

// The positions of each byte's set bits, and then zeros.
const bit_positions: List<[u8; 8]> = List.filled_by(256, byte => positions_in(byte))

fn positions_in(byte: Int) -> [u8; 8] {
  var positions = [u8(0); 8], count = 0
  for bit in 0..8 {
    if (byte >> bit) & 1 == 1 {
      positions[count] = u8(bit)
      count += 1
    }
  }

  positions
}

// `words` has the bits of the nodes from `start` on, and `nodes` has just enough room for them.
simd fn write_members(words: [u64], start: Int, edit nodes: [Node]) {
  proved require 0 <= start and start % 64 == 0 and start + 64 * words.size <= 1 << 32
  proved require nodes.size == count_of(words)
  claim are_listed(nodes, words, start, 64 * words.size)

  var at: Size = 0
  proof rank_of_word(words, 0)
  for i, word in words {
    invariant at == rank(words, 64 * i) and are_listed(nodes, words, start, 64 * i)

    proof ranks_in_word(words, i)
    if word == 0 { continue }

    proof rank_is_within_count(words, 64 * i + 64)
    spec before = nodes
    write_word(word, u32(start + i * 64), edit nodes[at..])
    prove every k in 0..at { nodes[k] == before[k] }
    at += word.count_ones()
  }
}

// Writes the members of the word whose first node is `first`. It may write up to 64 nodes.
inline fn write_word(word: u64, first: Node, edit nodes: [Node]) {
  proved require first % 64 == 0 and word.count_ones() <= nodes.size
  claim are_written(nodes, word, first, 64)

  if nodes.size < 64 {
    var rest = word, at = 0
    spec var done = 0
    while rest != 0 {
      invariant 0 <= done <= 64 and rest == word & ~low_bits(done) and at == rank_in(word, done)
      invariant are_written(nodes, word, first, done)

      bit = rest.trailing_zeros()
      proof next_bit(word, done)
      proof ranks_rise(word)
      nodes[at] = first + u32(bit)
      at += 1
      rest &= rest - 1
      spec done = bit + 1
    }

    return
  }

  // Eight are written for each byte, and any spare ones are covered later, so there's no branch.
  for byte in 0..8 {
    invariant are_written(nodes, word, first, 8 * byte)

    shift = 8 * byte
    positions = bit_positions[u8.wrap(word >> shift)]
    proof positions_are_ranks(word, byte)
    proof ranks_rise(word)
    edit slots = nodes[(word & ((u64(1) << shift) - 1)).count_ones()..][..8]
    for k in 0..8 { slots[k] = first +% u32(shift) +% u32(positions[k]) }
  }
}

// About how many words a sample has.
const sampled_words = 256

// An odd step is less likely to fall in with a pattern in the numbering.
fn NodeSet.sample_step(self) -> Int { (@words.size / sampled_words) | 1 }

// Visits the members in an evenly spread sample of the nodes, which is all of a small graph.
pub inline fn NodeSet.each_sampled(self, visit: fn(Node)) {
  for i in 0..@words.size by @sample_step() {
    word = @words[i]
    var rest = word
    while rest != 0 {
      invariant rest & ~word == 0

      node = i * 64 + rest.trailing_zeros()
      prove @holds(node)  // So a caller's closure knows that it's given a member.
      visit(u32(node))
      rest &= rest - 1
    }
  }
}

// Roughly the sum of an amount for each member, going by a sample.
pub inline fn NodeSet.estimate(self, amount: fn(Node) -> Int) -> Int {
  var total = 0
  @each_sampled(node => { total = total.saturating_add(amount(node)) })
  total.saturating_mul(@sample_step())
}

// The members, lowest first.
pub fn NodeSet.list(self) -> List<Node> {
  proved require @is_sized()
  claim never panics
  claim @is_listed_in(result) and result.size == count_of(@words)

  size = max(batches.size_for(@node_count), 4096) / 64
  counts =
    parallel.filled_by(@words.size.ceil_div(size), k => count_in(@words.chunk_up_to(k, size)))
  bounds = batches.bounds_of(counts)
  proof bounds_are_ranks(@words, size, bounds)
  var nodes = List.filled(bounds[counts.size], u32(0))
  parallel.parts(edit nodes, bounds, (k, edit own) => {
    spec before = nodes
    write_members(@words.chunk_up_to(k, size), k * size * 64, edit own)
    proof stretch_is_listed(before, nodes, @words, k * size, min(k * size + size, @words.size))
  })

  proof listed_in_order(nodes, @words, 0)
  nodes
}

// Sets each member's entry in `table` to one value, in parallel.
pub fn NodeSet.fill(self, edit table: [u32], value: u32) {
  proved require @is_sized() and table.size == @node_count
  claim every node, entry in table {
    entry == if @holds(node) { value } else { (old table)[node] }
  }

  table.parallel_chunks(batches.size_for(@node_count), (start, edit own) => {
    invariant start % 64 == 0
    invariant every node, entry in table {
      entry == if node < start and @holds(node) { value } else { (old table)[node] }
    }

    fill_members(@words[start / 64..], edit own, value)
  })
}

simd fn fill_members(words: [u64], edit table: [u32], value: u32) {
  proved require table.size <= 64 * words.size
  claim every node, entry in table {
    entry == if is_in(words, node) { value } else { (old table)[node] }
  }

  for i in 0..table.size.ceil_div(32) {
    invariant every node, entry in table {
      entry == if node < 32 * i and is_in(words, node) { value } else { (old table)[node] }
    }

    bits = u32.wrap(words[i / 2] >> (i % 2 * 32))
    proof half_of_word(words, i, bits)
    edit entries = table.chunk_up_to(i, 32)
    if bits == 0 { continue }
    if entries.size == 32 {
      for k in 0..32 {
        entries[k] = if bits & (u32(1) << k) != 0 { value } else { entries[k] }
      }
    } else {
      for k, edit entry in entries {
        if (bits >> k) & 1 == 1 { entry = value }
      }
    }
  }
}

// Sets the members' entries in `table` to these values, in order, and leaves the others alone.
pub fn NodeSet.assign(self, edit table: [u32], values: [u32]) {
  proved require @is_sound() and table.size == @node_count and values.size == count_of(@words)
  claim never panics
  claim every node, entry in table {
    if @holds(node) { values.get(rank(@words, node)) == entry } else { entry == (old table)[node] }
  }

  numbering = Numbering(self)
  table.parallel_chunks(batches.size_for(@node_count), (start, edit own) => {
    invariant every node, entry in table {
      if node < start and @holds(node) {
        values.get(rank(@words, node)) == entry
      } else {
        entry == (old table)[node]
      }
    }

    assign_batch(numbering, start, values, edit own)
  })
}

fn assign_batch(numbering: Numbering, start: Size, values: [u32], edit table: [u32]) {
  spec end = start + table.size

  proved require numbering.set.is_sound() and values.size == count_of(numbering.set.words)
  proved require start % 64 == 0 and numbering.set.is_batch_end(end)
  claim every k, entry in table {
    if numbering.set.holds(start + k) {
      values.get(rank(numbering.set.words, start + k)) == entry
    } else {
      entry == (old table)[k]
    }
  }

  nodes = numbering.set.list_in(start, start + table.size)
  for done, node in nodes {
    invariant every k, entry in table {
      if has_node(nodes[..done], start + k) {
        values.get(rank(numbering.set.words, start + k)) == entry
      } else {
        entry == (old table)[k]
      }
    }

    prove has_node(nodes, node)
    proof rank_is_within_count(numbering.set.words, node)
    table[Int(node) - start] = values[numbering.of(node)]
  }
}

// The nodes for which `test(node, table[node])` is true, which runs in parallel, on vectors.
pub inline fn NodeSet.matching(table: [u32], test: pure fn(Node, u32) -> Bool) -> NodeSet {
  proved require table.size <= max_nodes
  claim result.is_over(table.size)
  claim every node, entry in table {
    node > u32.max_value() or result.holds(node) == test(u32(node), entry)
  }

  var set = NodeSet.empty(table.size)
  set.words.parallel_chunks(batches.size_for(table.size) / 64, (first, edit own) => {
    invariant every i, word in set.words { i >= first or is_match(word, table, i, test) }

    match_words(table, first, edit own, test)
  })

  set
}

simd fn match_words(
  table: [u32],
  first: Size,
  edit words: [u64],
  test: pure fn(Node, u32) -> Bool,
) {
  proved require table.size <= max_nodes and first + words.size <= table.size.ceil_div(64)
  claim every i, word in words { is_match(word, table, first + i, test) }

  for i, edit word in words {
    invariant every j in 0..i { is_match(words[j], table, first + j, test) }

    entries = table.chunk_up_to(first + i, 64)
    base = u32((first + i) * 64)
    word = if entries.size == 64 {
      masks.bitmask_x64(k => test(base + u32(k), entries[k]))
    } else {
      masks.bitmask_x64(k => k < entries.size and test(base + u32(k), entries[k]))
    }

    prove every k, entry in entries {
      entry == table[base + k] and is_set(word, k) == test(u32(base + k), entry)
    }

    prove every k in entries.size..64 { not is_set(word, k) }
    prove is_match(word, table, first + i, test)
  }
}

// Each task marks nodes in a whole set of its own, so there can't be many.
const marking_tasks = 8

// A task lists this many nodes' worth of a set at a time, so that the list stays in its cache.
pub const listed_span = 16_384

// How many nodes' worth of work each marking task has.
pub fn marking_share(node_count: Size) -> Size {
  claim result > 0 and result % 64 == 0

  max(node_count.ceil_div(marking_tasks).round_up(64), batches.size_for(node_count))
}

// The nodes that any of these sets has.
pub fn NodeSet.union_of(node_count: Size, sets: [NodeSet]) -> NodeSet {
  proved require every set in sets { set.words.size == node_count.ceil_div(64) }
  claim result.node_count == node_count and result.words.size == node_count.ceil_div(64)
  claim every node: Int {
    result.holds(node) == any set in sets { set.holds(node) }
  }

  var all = NodeSet.empty(node_count)
  all.words.parallel_chunks(max(marking_share(node_count) / 64, 1024), (first, edit own) => {
    invariant every i, word in all.words {
      if i < first { is_union(word, sets, i) } else { word == 0 }
    }

    add_words(sets, first, edit own)
  })

  all
}

fn add_words(sets: [NodeSet], first: Size, edit words: [u64]) {
  proved require every set in sets { first + words.size <= set.words.size }
  proved require every word in words { word == 0 }
  claim every i, word in words { is_union(word, sets, first + i) }

  for set in sets {
    for i, word in set.words[first..first + words.size] { words[i] |= word }
  }
}

// These three are for a set's bare words, which a hot loop can keep in registers.
pub inline fn mark(edit marks: [u64], node: Node) {
  claim every other: Int {
    is_in(marks, other) == (is_in(old marks, other) or other == node)
  }

  claim count_of(marks) == count_of(old marks) + Int(not is_in(old marks, node))

  marks[node / 64] |= bit_of(node)
}

pub inline fn mark_all(edit marks: [u64], nodes: [Node]) {
  proved require covers(marks, nodes)
  claim every node: Int {
    is_in(marks, node) == (is_in(old marks, node) or has_node(nodes, node))
  }

  for node in nodes { mark(edit marks, node) }
}

pub inline fn is_marked(marks: [u64], node: Node) -> Bool {
  claim result == is_in(marks, node) and node < 64 * marks.size

  (marks[node / 64] >> (node % 64)) & 1 == 1
}

// The members' entries in `table`, found in parallel.
pub fn NodeSet.image(self, table: [Node]) -> NodeSet {
  proved require @can_map(table)
  claim never panics
  claim result.node_count == table.size and result.words.size == @words.size
  claim every entry: Int {
    result.holds(entry) == @has_entry(table, entry, 0, table.size)
  }

  share = marking_share(@node_count)
  images = parallel.filled_by(
    @node_count.ceil_div(share),
    k => @image_of(table, k * share, k * share + share),
  )
  prove every node in 0..table.size {
    0 <= node / share < images.size and node / share * share <= node < node / share * share + share
  }

  prove every node, entry in table {
    if @holds(node) { images[node / share].holds(entry) }
  }

  NodeSet.union_of(@node_count, images)
}

// The table has a node for each node.
pub spec fn NodeSet.can_map(self, table: [Node]) -> Bool {
  @is_sound() and table.size == @node_count and every entry in table { entry < table.size }
}

// Some member in `start..end` has this entry in the table.
pub spec fn NodeSet.has_entry(self, table: [Node], entry: Int, start: Int, end: Int) -> Bool {
  any node, own in table { start <= node < end and @holds(node) and own == entry }
}

fn NodeSet.image_of(self, table: [Node], start: Size, end: Size) -> NodeSet {
  proved require @can_map(table)
  proved require start % 64 == 0 and end % 64 == 0
  claim result.words.size == @words.size
  claim every entry: Int { result.holds(entry) == @has_entry(table, entry, start, end) }

  var image = NodeSet.empty(@node_count), at = start
  while at < min(end, @node_count) {
    invariant at % 64 == 0 and start <= at <= max(start, end) and image.words.size == @words.size
    invariant every entry: Int { image.holds(entry) == @has_entry(table, entry, start, at) }

    next = min(at + listed_span, end)
    nodes = @list_in(at, min(next, @node_count))
    for k, node in nodes {
      invariant every entry: Int {
        image.holds(entry)
          == (@has_entry(table, entry, start, at)
            or any j in 0..k { nodes[j] < table.size and table[nodes[j]] == entry })
      }

      prove has_node(nodes, node)
      image.add(table[node])
    }

    at = next
  }

  image
}

// Numbers a set's members from 0, in order. Like the set, it's small enough to stay in the cache.
pub type Numbering { pub readonly set: NodeSet, count_before: List<u32> }
  claim @count_before.size == @set.words.size + 1
  claim every i, count in @count_before { count == rank(@set.words, 64 * i) }

pub spec fn Numbering.gives(self, node: Int, number: Int) -> Bool {
  @set.holds(node) and rank(@set.words, node) == number
}

pub simd fn Numbering.new(take set: NodeSet) -> Numbering {
  proved require set.is_sound()
  claim result.set == set

  var count_before = List.filled(set.words.size + 1, u32(0))
  for i, word in set.words {
    invariant every j in 0..i + 1 { count_before[j] == rank(set.words, 64 * j) }

    proof ranks_in_word(set.words, i)
    proof rank_is_within_set(set, 64 * i + 64)
    count_before[i + 1] = count_before[i] + u32(word.count_ones())
  }

  Numbering { set, count_before }
}

pub fn Numbering.count(self) -> Size {
  claim result == rank(@set.words, 64 * @set.words.size)

  @count_before[@set.words.size]
}

// How many members are below a node.
pub inline fn Numbering.of(self, node: Node) -> u32 {
  claim result == rank(@set.words, node)

  proof if node / 64 < @set.words.size { ranks_in_word(@set.words, node / 64) }
  proof if node / 64 < @set.words.size { rank_is_at_most_node(@set.words, node) }
  @count_before[node / 64] + u32((@set.words[node / 64] & (bit_of(node) - 1)).count_ones())
}

// The same for the end of a batch, which may be the end of the graph.
pub fn Numbering.count_below(self, end: Int) -> Size {
  proved require @set.is_sound() and @set.is_batch_end(end)
  claim result == rank(@set.words, end)

  proof rank_is_within_set(@set, end.round_up(64))
  @count_before[end.ceil_div(64)]
}
