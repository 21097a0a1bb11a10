// Why the network sorts, and why dropping neighbors that are equal leaves no repeats.
part of small_sort

spec fn never_falls(nodes: [Node]) -> Bool {
  every j in 0..nodes.size {
    every i in 0..j { nodes[i] <= nodes[j] }
  }
}

spec fn is_kept(mask: u32, k: Int) -> Bool { 0 <= k < 32 and (mask >> k) & 1 == 1 }

// It's wanted, and isn't a repeat of the node before it.
spec fn is_first(nodes: [Node], k: Int, unwanted: Node) -> Bool {
  nodes.get(k) is some(node) and node != unwanted and nodes.get(k - 1) != node
}

proof fn sorting_grows(nodes: [Node], k: Int, unwanted: Node, sorted: [Node]) {
  require never_falls(nodes) and 0 <= k < nodes.size and is_sorting_of(sorted, nodes[..k], unwanted)
  claim is_sorting_of(
    sorted + if is_first(nodes, k, unwanted) { [nodes[k]] } else { [] },
    nodes[..k + 1],
    unwanted,
  )
}

proof fn low_bits_are_kept(mask: u32) {
  require mask < 1 << width and mask & (mask + 1) == 0
  claim mask.count_ones() <= width
    and every k in 0..width { is_kept(mask, k) == (k < mask.count_ones()) }
}

proof fn firsts_are_sorting(nodes: [Node], unwanted: Node, count: Int) {
  require never_falls(nodes) and 0 <= count <= nodes.size
  require every k in 0..nodes.size { is_first(nodes, k, unwanted) == (k < count) }
  decreases nodes.size
  claim is_sorting_of(nodes[..count], nodes, unwanted)

  if nodes.size > 0 {
    last = nodes.size - 1

    firsts_are_sorting(nodes[..last], unwanted, min(count, last))
  }
}

proof fn sorting_keeps_nodes(before: [Node], after: [Node]) {
  require is_permutation(after, before) and every i in 1..after.size { after[i - 1] <= after[i] }
  claim never_falls(after)
  claim every node: Int { has_node(after, node) == has_node(before, node) }
}

spec fn exchanged(lanes: [Node], flip: masks.Lane16, top_bit: masks.Lane16) -> [Node] {
  range_list(0, width).map(k => {
    (own, partner) = (lanes.get(k) else 0, lanes.get(k ^ flip) else 0)
    if k & top_bit == 0 { min(own, partner) } else { max(own, partner) }
  })
}

// Each run of this many lanes is in order.
spec fn has_runs(lanes: [Node], size: masks.Lane32) -> Bool {
  size > 0
    and lanes.size == width
    and every k in 1..width { k % size == 0 or lanes[k - 1] <= lanes[k] }
}

proof fn fours_are_sorted(lanes: [Node]) {
  require lanes.size == width
  claim has_runs(exchanged(exchanged(exchanged(lanes, 1, 1), 3, 2), 1, 1), 4)
}

proof fn fours_merge(lanes: [Node]) {
  require has_runs(lanes, 4)
  claim has_runs(exchanged(exchanged(exchanged(lanes, 7, 4), 2, 2), 1, 1), 8)
}

proof fn eights_merge(lanes: [Node]) {
  require has_runs(lanes, 8)
  claim has_runs(exchanged(exchanged(exchanged(exchanged(lanes, 15, 8), 4, 4), 2, 2), 1, 1), 16)
}
