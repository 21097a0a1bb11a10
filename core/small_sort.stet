// Sorts many short lists of nodes, and drops their repeats.
//
// An ordinary sort would mispredict a branch for nearly every item. A short list goes through a
// sorting network instead, whose steps are vector instructions.
import masks
import sorted/numbers
import ./digraph { Node }
import ./node_set { has_node, is_rising }

part proofs/small_sort

// The longest list that takes one pass through the network.
pub const width = 16

// No node has this number, and it sorts last.
const absent: Node = 0xffff_ffff

// `sorted` has each of the nodes but the unwanted one, once, lowest first.
pub spec fn is_sorting_of(sorted: [Node], nodes: [Node], unwanted: Node) -> Bool {
  is_rising(sorted) and every node: Int {
    has_node(sorted, node) == (node != unwanted and has_node(nodes, node))
  }
}

// Sorts the first `size` of the nodes into `out`, without repeats or `unwanted`. Returns how many
// that leaves, and whether `unwanted` was there. Both lists need `width` more items than `size`.
pub inline fn sort_distinct(
  nodes: [Node],
  size: Size,
  unwanted: Node,
  edit out: [Node],
) -> (Size, Bool) {
  proved require size + width <= nodes.size and size + width <= out.size
  claim result.0 <= out.size
  claim if unwanted != absent and not has_node(nodes[..size], absent) {
    is_sorting_of(out[..result.0], nodes[..size], unwanted)
      and result.1 == has_node(nodes[..size], unwanted)
  }

  if size > width { return sort_long(nodes[..size], unwanted, edit out) }

  given = nodes[..width]
  limit = u32(size)
  var lanes = [absent; width]
  for k in 0..width { lanes[k] = given[k] }
  for k in 0..width {
    lanes[k] = if u32(k) < limit { lanes[k] } else { absent }
  }

  had_unwanted = masks.bitmask_x16(k => lanes[k] == unwanted) != 0
  prove unwanted == absent or had_unwanted == has_node(nodes[..size], unwanted)
  for k in 0..width {
    lanes[k] = if lanes[k] == unwanted { absent } else { lanes[k] }
  }

  prove every node: Int {
    node == absent or has_node(lanes, node) == (node != unwanted and has_node(nodes[..size], node))
  }

  // Where there's a giant, most lists have only its name.
  edit slots = out[..width]
  first = given[0]
  if masks.bitmask_x16(k => (lanes[k] != first) & (lanes[k] != absent)) == 0 {
    slots[0] = first
    return (Int((size > 0) & (first != unwanted)), had_unwanted)
  }

  sort_lanes(edit lanes)
  (keep_distinct(lanes, edit slots), had_unwanted)
}

// Writes the lanes that aren't absent or repeats, and returns how many that is.
inline fn keep_distinct(lanes: [Node; width], edit slots: [Node]) -> Size {
  proved require slots.size == width and never_falls(lanes)
  claim result <= width and is_sorting_of(slots[..result], lanes, absent)

  var before = [absent; width]
  for k in 0..width { before[k] = lanes[(k + width - 1) % width] }
  for k in 0..width {
    before[k] = if k == 0 { absent } else { before[k] }
  }

  kept =
    u32(masks.bitmask_x16(k => lanes[k] != before[k]) & masks.bitmask_x16(k => lanes[k] != absent))

  for k in 0..width { slots[k] = lanes[k] }

  // Usually the ones to keep all come first.
  prove kept < 1 << width and every k in 0..width { is_kept(kept, k) == is_first(lanes, k, absent) }
  if kept & (kept + 1) != 0 { return close_gaps(edit slots, kept) }

  proof low_bits_are_kept(kept)
  proof firsts_are_sorting(lanes, absent, kept.count_ones())
  kept.count_ones()
}

// A bitonic network.
inline fn sort_lanes(edit lanes: [Node; width]) {
  claim never_falls(lanes)
    and every node: Int { has_node(lanes, node) == has_node(old lanes, node) }

  proof fours_are_sorted(lanes)
  exchange(edit lanes, 1, 1)
  exchange(edit lanes, 3, 2)
  exchange(edit lanes, 1, 1)
  proof fours_merge(lanes)
  exchange(edit lanes, 7, 4)
  exchange(edit lanes, 2, 2)
  exchange(edit lanes, 1, 1)
  proof eights_merge(lanes)
  exchange(edit lanes, 15, 8)
  exchange(edit lanes, 4, 4)
  exchange(edit lanes, 2, 2)
  exchange(edit lanes, 1, 1)
}

// Orders each lane k with lane `k ^ flip`. The higher of the two is the one that has `top_bit`.
inline fn exchange(edit lanes: [Node; width], flip: masks.Lane16, top_bit: masks.Lane16) {
  proved require every k in 0..width { (k & top_bit == 0) != ((k ^ flip) & top_bit == 0) }
  claim lanes == exchanged(old lanes, flip, top_bit)
  claim every node: Int { has_node(lanes, node) == has_node(old lanes, node) }

  var partners = [absent; width]
  for k in 0..width { partners[k] = lanes[k ^ flip] }
  for k in 0..width {
    lanes[k] = if k & top_bit == 0 {
      min(lanes[k], partners[k])
    } else {
      max(lanes[k], partners[k])
    }
  }

  prove lanes == exchanged(old lanes, flip, top_bit)

  prove every k in 0..width {
    (k ^ flip) ^ flip == k and ((old lanes)[k] == lanes[k] or (old lanes)[k] == lanes[k ^ flip])
  }
}

inline fn close_gaps(edit slots: [Node], kept: u32) -> Size {
  proved require slots.size == width and never_falls(slots)
  proved require every k in 0..width { is_kept(kept, k) == is_first(slots, k, absent) }
  claim result <= width and is_sorting_of(slots[..result], old slots, absent)

  var count: Size = 0
  for k in 0..width {
    proof sorting_grows(old slots, k, absent, slots[..count])
    slots[count] = slots[k]
    count += Int((kept >> k) & 1)
  }

  count
}

fn sort_long(nodes: [Node], unwanted: Node, edit out: [Node]) -> (Size, Bool) {
  proved require nodes.size <= out.size
  claim result.0 <= out.size and is_sorting_of(out[..result.0], nodes, unwanted)
  claim result.1 == has_node(nodes, unwanted)

  var size: Size = 0, previous = unwanted
  for k, node in nodes {
    invariant size <= k and (previous == unwanted or has_node(out[..size], previous))
    invariant every other: Int {
      has_node(out[..size], other) == (other != unwanted and has_node(nodes[..k], other))
    }

    out[size] = node
    size += Int((node != unwanted) & (node != previous))
    previous = node
  }

  spec unsorted = out[..size]
  numbers.sort_u32s(edit out[..size])
  proof sorting_keeps_nodes(unsorted, out[..size])
  (drop_repeats(edit out[..size], unwanted), nodes.has(unwanted))
}

// Moves the first of each run of equal nodes to the front, and returns how many those are.
inline fn drop_repeats(edit nodes: [Node], unused: Node) -> Size {
  proved require never_falls(nodes) and not has_node(nodes, unused)
  claim result <= nodes.size and is_sorting_of(nodes[..result], old nodes, unused)

  var count: Size = 0, previous = unused
  for k in 0..nodes.size {
    invariant previous == ((old nodes).get(k - 1) else unused)
      and every j in k..nodes.size { nodes[j] == (old nodes)[j] }

    proof sorting_grows(old nodes, k, unused, nodes[..count])
    node = nodes[k]
    nodes[count] = node
    count += Int(node != previous)
    previous = node
  }

  count
}
