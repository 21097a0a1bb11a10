// Sorts many short lists of nodes, and drops their repeats.
//
// An ordinary sort would mispredict a branch for nearly every item. A short list goes through a
// sorting network instead, whose steps are vector instructions.
import masks
import sorted/numbers
import ./digraph { Node }
import ./sieve { keep_if }

// The longest list that takes one pass through the network.
pub const width = 16

// No node has this number, and it sorts last.
const absent: Node = 0xffff_ffff

// Sorts the first `size` of the nodes into `out`, without repeats or `unwanted`. Returns how many
// that leaves, and whether `unwanted` was there. Both lists need `width` more items than `size`.
pub inline fn sort_distinct(
  nodes: [Node],
  size: Size,
  unwanted: Node,
  edit out: [Node],
) -> (Size, Bool) {
  if size > width { return sort_long(nodes[..size], unwanted, edit out) }

  given = nodes[..width]
  limit = u32(size)
  var lanes = [absent; width]
  for k in 0..width { lanes[k] = given[k] }
  for k in 0..width {
    lanes[k] = if u32(k) < limit { lanes[k] } else { absent }
  }

  had_unwanted = masks.bitmask_x16(k => lanes[k] == unwanted) != 0
  for k in 0..width {
    lanes[k] = if lanes[k] == unwanted { absent } else { lanes[k] }
  }

  // Where there's a giant, most lists have only its name.
  edit slots = out[..width]
  first = given[0]
  if masks.bitmask_x16(k => (lanes[k] != first) & (lanes[k] != absent)) == 0 {
    slots[0] = first
    return (Int((size > 0) & (first != unwanted)), had_unwanted)
  }

  sort_lanes(edit lanes)

  var before = [absent; width]
  for k in 0..width { before[k] = lanes[(k + width - 1) % width] }
  for k in 0..width {
    before[k] = if k == 0 { absent } else { before[k] }
  }

  kept =
    u32(masks.bitmask_x16(k => lanes[k] != before[k]) & masks.bitmask_x16(k => lanes[k] != absent))

  for k in 0..width { slots[k] = lanes[k] }

  // Usually the ones to keep all come first.
  if kept & (kept + 1) != 0 { close_gaps(edit slots, kept) }
  (kept.count_ones(), had_unwanted)
}

// A bitonic network.
inline fn sort_lanes(edit lanes: [Node; width]) {
  exchange(edit lanes, 1, 1)
  exchange(edit lanes, 3, 2)
  exchange(edit lanes, 1, 1)
  exchange(edit lanes, 7, 4)
  exchange(edit lanes, 2, 2)
  exchange(edit lanes, 1, 1)
  exchange(edit lanes, 15, 8)
  exchange(edit lanes, 4, 4)
  exchange(edit lanes, 2, 2)
  exchange(edit lanes, 1, 1)
}

// Orders each lane k with lane `k ^ flip`. The higher of the two is the one that has `top_bit`.
inline fn exchange(edit lanes: [Node; width], flip: masks.Lane16, top_bit: masks.Lane16) {
  var partners = [absent; width]
  for k in 0..width { partners[k] = lanes[k ^ flip] }
  for k in 0..width {
    lanes[k] = if k & top_bit == 0 {
      min(lanes[k], partners[k])
    } else {
      max(lanes[k], partners[k])
    }
  }
}

inline fn close_gaps(edit slots: [Node], kept: u32) {
  var count = 0
  for k in 0..width {
    slots[count] = slots[k]
    count += Int((kept >> k) & 1)
  }
}

fn sort_long(nodes: [Node], unwanted: Node, edit out: [Node]) -> (Size, Bool) {
  var size: Size = 0, previous = unwanted
  for node in nodes {
    out[size] = node
    size += Int((node != unwanted) & (node != previous))
    previous = node
  }

  numbers.sort_u32s(edit out[..size])

  previous = unwanted
  count = keep_if(edit out[..size], node => node != replace(edit previous, node))

  (count, nodes.has(unwanted))
}
