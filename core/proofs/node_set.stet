// Why a set's bits, its ranks and its list of members agree.
part of node_set

spec fn low_bits(count: Int) -> u64 {
  if count >= 64 { u64.max_value() } else { u64((1 << max(count, 0)) - 1) }
}

spec fn rank_in(word: u64, bit: Int) -> Int { (word & low_bits(bit)).count_ones() }

// Each member below `end` is in the list, at its rank.
spec fn are_listed(nodes: [Node], words: [u64], start: Int, end: Int) -> Bool {
  every node in 0..end {
    if is_in(words, node) {
      nodes.get(rank(words, node)) is some(listed) and listed == start + node
    }
  }
}

spec fn are_written(nodes: [Node], word: u64, first: Int, end: Int) -> Bool {
  every bit in 0..end {
    if is_set(word, bit) {
      rank_in(word, bit) < nodes.size and nodes[rank_in(word, bit)] == first + bit
    }
  }
}

spec fn is_match(word: u64, table: [u32], i: Int, test: fn(Node, u32) -> Bool) -> Bool {
  every bit in 0..64 {
    node = 64 * i + bit
    0 <= node <= u32.max_value()
      and is_set(word, bit) == (node < table.size and test(u32(node), table[node]))
  }
}

spec fn is_union(word: u64, sets: [NodeSet], i: Int) -> Bool {
  every bit in 0..64 {
    is_set(word, bit) == any set in sets { is_set(set.words.get(i) else 0, bit) }
  }
}

proof fn half_of_word(words: [u64], half: Int, bits: u32) {
  require 0 <= half < 2 * words.size and bits == u32.wrap(words[half / 2] >> (half % 2 * 32))
  claim every k in 0..32 { is_in(words, 32 * half + k) == ((bits >> k) & 1 == 1) }
  claim every k in 0..32 { is_in(words, 32 * half + k) == (bits & (u32(1) << k) != 0) }
}

pub proof fn words_in_stretch(words: [u64], start: Int, end: Int) {
  require 0 <= start <= end <= words.size
  claim every node in 64 * start..64 * end {
    is_in(words, node) == is_in(words[start..end], node - 64 * start)
  }

  claim every node in 0..64 * (end - start) {
    is_in(words[start..end], node) == is_in(words, node + 64 * start)
  }
}

proof fn next_rank_in(word: u64, bit: Int) {
  require 0 <= bit < 64
  claim rank_in(word, bit + 1) == rank_in(word, bit) + Int(is_set(word, bit))
}

proof fn ranks_rise(word: u64) {
  claim every later in 0..65 {
    every bit in 0..later {
      rank_in(word, bit) + Int(is_set(word, bit)) <= rank_in(word, later)
    }
  } by {
    rank_in_rises(word, bit, later)
  }
}

proof fn rank_in_rises(word: u64, bit: Int, later: Int) {
  require 0 <= bit < later <= 64
  decreases later
  claim rank_in(word, bit) + Int(is_set(word, bit)) <= rank_in(word, later)

  next_rank_in(word, later - 1)
  if bit < later - 1 { rank_in_rises(word, bit, later - 1) }
}

proof fn next_bit(word: u64, done: Int) {
  spec rest = word & ~low_bits(done)
  spec bit = rest.trailing_zeros()

  require 0 <= done <= 64 and rest != 0

  claim done <= bit < 64
    and is_set(word, bit)
    and every other in done..bit { not is_set(word, other) }
  claim rest & (rest - 1) == word & ~low_bits(bit + 1)
  claim rank_in(word, bit) == rank_in(word, done)
    and rank_in(word, bit + 1) == rank_in(word, done) + 1

  prove word & low_bits(bit) == word & low_bits(done)
  next_rank_in(word, bit)
}

proof fn positions_of_byte(byte: u8, bit: Int) {
  require 0 <= bit < 8 and is_set(u64(byte), bit)
  claim rank_in(u64(byte), bit) < 8 and bit_positions[byte][rank_in(u64(byte), bit)] == bit
}

proof fn rank_in_byte(word: u64, byte: Int, bit: Int) {
  spec bits = u64(u8.wrap(word >> (8 * byte)))

  require 0 <= byte < 8 and 0 <= bit < 8
  decreases bit

  claim rank_in(word, 8 * byte + bit) == rank_in(word, 8 * byte) + rank_in(bits, bit)
  claim is_set(word, 8 * byte + bit) == is_set(bits, bit)

  if bit > 0 {
    rank_in_byte(word, byte, bit - 1)
    next_rank_in(word, 8 * byte + bit - 1)
    next_rank_in(bits, bit - 1)
  }
}

proof fn positions_are_ranks(word: u64, byte: Int) {
  require 0 <= byte < 8
  claim every bit in 8 * byte..8 * byte + 8 {
    k = rank_in(word, bit) - rank_in(word, 8 * byte)
    if is_set(word, bit) {
      0 <= k < 8 and bit_positions[u8.wrap(word >> (8 * byte))][k] == bit - 8 * byte
    }
  } by {
    rank_in_byte(word, byte, bit - 8 * byte)
    if is_set(word, bit) {
      positions_of_byte(u8.wrap(word >> (8 * byte)), bit - 8 * byte)
    }
  }
}

proof fn rank_of_word(words: [u64], i: Int) {
  require 0 <= i <= words.size
  claim rank(words, 64 * i) == words[..i].sum(word => word.count_ones())
}

pub proof fn rank_of_node(words: [u64], node: Int) {
  require 0 <= node < 64 * words.size
  claim rank(words, node) == rank(words, node / 64 * 64) + rank_in(words[node / 64], node % 64)
  claim rank(words, node / 64 * 64 + 64)
    == rank(words, node / 64 * 64) + words[node / 64].count_ones()

  rank_of_word(words, node / 64)
}

pub proof fn next_rank(words: [u64], node: Int) {
  require 0 <= node < 64 * words.size
  claim rank(words, node + 1) == rank(words, node) + Int(is_in(words, node))

  rank_of_node(words, node)
  next_rank_in(words[node / 64], node % 64)

  // Unless the node ends its word, the next is in the same one.
  if node % 64 < 63 { rank_of_node(words, node + 1) }
}

pub proof fn rank_rises(words: [u64], node: Int, later: Int) {
  require 0 <= node < later <= 64 * words.size
  decreases later
  claim 0 <= rank(words, node) and rank(words, node) + Int(is_in(words, node)) <= rank(words, later)

  next_rank(words, later - 1)
  if node < later - 1 { rank_rises(words, node, later - 1) } else { unfold rank(words, node) }
}

proof fn ranks_in_word(words: [u64], i: Int) {
  require 0 <= i < words.size
  claim every node in 64 * i..64 * i + 64 {
    rank(words, node) == rank(words, 64 * i) + rank_in(words[i], node - 64 * i)
  } by {
    rank_of_node(words, node)
  }

  claim rank(words, 64 * i + 64) == rank(words, 64 * i) + words[i].count_ones()

  claim every node in 0..64 * i {
    if is_in(words, node) { rank(words, node) < rank(words, 64 * i) }
  } by {
    rank_rises(words, node, 64 * i)
  }
}

// The member that has a rank.
spec fn member_at(words: [u64], position: Int, end: Int) -> Int {
  decreases end

  if end <= 0 or rank(words, end - 1) <= position {
    end - 1
  } else {
    member_at(words, position, end - 1)
  }
}

proof fn rank_has_member(words: [u64], position: Int, end: Int) {
  spec member = member_at(words, position, end)

  require 0 <= end <= 64 * words.size and 0 <= position < rank(words, end)
  decreases end

  claim is_in(words, member) and rank(words, member) == position

  next_rank(words, end - 1)
  if rank(words, end - 1) > position { rank_has_member(words, position, end - 1) }
}

proof fn listed_in_order(nodes: [Node], words: [u64], start: Int) {
  require 0 <= start and are_listed(nodes, words, start, 64 * words.size)
  require nodes.size == words.sum(word => word.count_ones())
  claim nodes.size == rank(words, 64 * words.size)
  claim every k, node in nodes {
    is_in(words, node - start) and rank(words, node - start) == k
  }

  claim is_rising(nodes)
  claim every node: Int { has_node(nodes, node) == is_in(words, node - start) }

  prove every k, node in nodes {
    is_in(words, node - start) and rank(words, node - start) == k
  } by {
    rank_has_member(words, k, 64 * words.size)
  }

  prove every j in 0..nodes.size {
    every i in 0..j { nodes[i] < nodes[j] }
  } by {
    if nodes[j] < nodes[i] { rank_rises(words, nodes[j] - start, nodes[i] - start) }
  }
}

proof fn bounds_are_ranks(words: [u64], size: Size, bounds: [Int]) {
  require size > 0
    and words.size <= 1 << 48
    and bounds.size == words.size.ceil_div(size) + 1
    and bounds[0] == 0
  require every k in 0..bounds.size - 1 {
    bounds[k + 1] == bounds[k] + words.chunk_up_to(k, size).sum(word => word.count_ones())
  }

  claim every k, bound in bounds { bound == rank(words, 64 * min(k * size, words.size)) }
  claim bounds[bounds.size - 1] == words.sum(word => word.count_ones())

  prove every k in 0..bounds.size {
    bounds[k] == words[..min(k * size, words.size)].sum(word => word.count_ones())
  }

  prove every k, bound in bounds { bound == rank(words, 64 * min(k * size, words.size)) } by {
    rank_of_word(words, min(k * size, words.size))
  }
}

proof fn rank_in_stretch(words: [u64], start: Int, end: Int, node: Int) {
  require 0 <= start <= end <= words.size and 64 * start <= node < 64 * end
  claim rank(words, node) == rank(words, 64 * start) + rank(words[start..end], node - 64 * start)

  rank_of_word(words, start)
}

proof fn stretch_is_listed(before: [Node], nodes: [Node], words: [u64], start: Int, end: Int) {
  spec first = rank(words, 64 * start)
  spec last = rank(words, 64 * end)

  require 0 <= start <= end <= words.size
    and 0 <= first <= last <= nodes.size
    and nodes.size == before.size
  require are_listed(before, words, 0, 64 * start) and every k in 0..first { nodes[k] == before[k] }
  require are_listed(nodes[first..last], words[start..end], 64 * start, 64 * (end - start))

  claim are_listed(nodes, words, 0, 64 * end)

  prove every node in 0..64 * end {
    if is_in(words, node) {
      nodes.get(rank(words, node)) is some(listed) and listed == node
    }
  } by {
    if node < 64 * start {
      rank_rises(words, node, 64 * start)
    } else {
      rank_in_stretch(words, start, end, node)
    }
  }
}

pub proof fn rising_list_is_short(nodes: [Node], limit: Int) {
  require limit >= 0 and is_rising(nodes) and every node in nodes { node < limit }
  claim nodes.size <= limit

  prove every k in 0..nodes.size { k <= nodes[k] }
}

// Each member has its own rank, which is below the number of members.
pub proof fn ranks_differ(words: [u64]) {
  claim every node in 0..64 * words.size {
    if is_in(words, node) { 0 <= rank(words, node) < rank(words, 64 * words.size) }
  } by {
    rank_rises(words, node, 64 * words.size)
  }

  claim every a in 0..64 * words.size {
    every b in 0..64 * words.size {
      if is_in(words, a) and is_in(words, b) and rank(words, a) == rank(words, b) { a == b }
    }
  }
}

// Only one rising list has just those nodes.
pub proof fn rising_list_is_known(nodes: [Node], start: Int, end: Int, test: fn(Int) -> Bool) {
  require is_rising(nodes) and every node: Int {
    has_node(nodes, node) == (start <= node < end and test(node))
  }

  decreases max(end - start, 0)
  claim nodes == nodes_where(start, end, test)

  if nodes.last() is some(last) { prove has_node(nodes, last) }
  if start < end {
    rest = if nodes.last() is some(last) and last == end - 1 {
      nodes[..nodes.size - 1]
    } else {
      nodes
    }

    rising_list_is_known(rest, start, end - 1, test)
  }
}

pub proof fn nodes_are_rising(start: Int, end: Int, test: fn(Int) -> Bool) {
  require 0 <= start and end <= 1 << 32
  decreases max(end - start, 0)
  claim is_rising(nodes_where(start, end, test))
  claim every node: Int {
    has_node(nodes_where(start, end, test), node) == (start <= node < end and test(node))
  }

  if start < end { nodes_are_rising(start, end - 1, test) }
}

pub proof fn members_are_known(set: NodeSet, nodes: [Node], start: Int, end: Int) {
  require is_rising(nodes) and every node: Int {
    has_node(nodes, node) == (start <= node < end and set.holds(node))
  }

  claim nodes == set.members_in(start, end)

  rising_list_is_known(nodes, start, end, node => set.holds(node))
}

pub proof fn members_are_rising(set: NodeSet, start: Int, end: Int) {
  require 0 <= start and end <= 1 << 32
  claim is_rising(set.members_in(start, end))
  claim every node: Int {
    has_node(set.members_in(start, end), node) == (start <= node < end and set.holds(node))
  }
}

pub proof fn members_join(set: NodeSet, start: Int, middle: Int, end: Int) {
  require start <= middle <= end
  decreases end - middle
  claim set.members_in(start, end) == set.members_in(start, middle) + set.members_in(middle, end)

  if middle < end { members_join(set, start, middle, end - 1) }
}

pub proof fn rank_is_at_most_node(words: [u64], node: Int) {
  require 0 <= node <= 64 * words.size
  decreases node
  claim 0 <= rank(words, node) <= node

  if node > 0 {
    rank_is_at_most_node(words, node - 1)
    next_rank(words, node - 1)
  }
}

// Two parts of a set, which share no node.
pub spec fn are_parts(first: [u64], second: [u64], whole: [u64]) -> Bool {
  every node in 0..64 * whole.size {
    if is_in(first, node) {
      is_in(whole, node) and not is_in(second, node)
    } else {
      is_in(whole, node) or not is_in(second, node)
    }
  }
}

pub proof fn parts_are_smaller(first: [u64], second: [u64], whole: [u64]) {
  require first.size == whole.size and second.size == whole.size
  require are_parts(first, second, whole)

  claim count_of(first) + count_of(second) <= count_of(whole)

  ranks_add_up(first, second, whole, 64 * whole.size)
  rank_of_word(first, whole.size)
}

proof fn ranks_add_up(first: [u64], second: [u64], whole: [u64], end: Int) {
  require first.size == whole.size and second.size == whole.size and 0 <= end <= 64 * whole.size
  require are_parts(first, second, whole)

  decreases end
  claim rank(first, end) + rank(second, end) <= rank(whole, end)

  if end > 0 {
    ranks_add_up(first, second, whole, end - 1)
    next_rank(first, end - 1)
    next_rank(second, end - 1)
    next_rank(whole, end - 1)
  }
}

pub proof fn rank_is_within_count(words: [u64], node: Int) {
  require 0 <= node <= 64 * words.size
  claim 0 <= rank(words, node) and rank(words, node) + Int(is_in(words, node)) <= count_of(words)

  if node < 64 * words.size { rank_rises(words, node, 64 * words.size) }
}

// The spare bits of the last word add nothing.
proof fn rank_is_within_set(set: NodeSet, end: Int) {
  require set.is_sound() and 0 <= end <= 64 * set.words.size
  decreases end
  claim rank(set.words, end) == rank(set.words, min(end, set.node_count))
  claim rank(set.words, end) <= set.node_count

  if end > set.node_count {
    rank_is_within_set(set, end - 1)
    next_rank(set.words, end - 1)
  } else {
    rank_is_at_most_node(set.words, end)
  }
}

// A rising list of some of these nodes is no longer than they are.
pub proof fn rising_part_is_short(rising: [Node], nodes: [Node]) {
  require is_rising(rising) and every node in rising { has_node(nodes, node) }
  decreases rising.size
  claim if rising.last() is some(last) { rising.size <= nodes.count(node => node <= last) }
  claim rising.size <= nodes.size

  if rising.last() is some(last) {
    rest = rising[..rising.size - 1]
    rising_part_is_short(rest, nodes)
  }
}

pub proof fn count_fits_words(words: [u64]) { claim 0 <= count_of(words) <= 64 * words.size }

pub proof fn count_is_last_rank(set: NodeSet) {
  require set.is_sound()
  claim count_of(set.words) == rank(set.words, 64 * set.words.size) <= set.node_count

  rank_is_within_set(set, 64 * set.words.size)
}
