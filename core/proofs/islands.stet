// Why the two ends of a link get the same label.
part of islands

spec fn is_forest(labels: [Node]) -> Bool {
  every node, own in labels { own <= node }
}

spec fn root_of(labels: [Node], node: Int) -> Int {
  decreases max(node, 0)

  if labels.get(node) is some(parent) and parent < node { root_of(labels, parent) } else { node }
}

spec fn has_same_roots(labels: [Node], before: [Node]) -> Bool {
  is_forest(labels)
    and labels.size == before.size
    and every node in 0..labels.size { root_of(labels, node) == root_of(before, node) }
}

// Some trees may have been joined, and none has been split.
spec fn is_coarser(labels: [Node], before: [Node]) -> Bool {
  is_forest(labels) and labels.size == before.size and every a in 0..labels.size {
    every b in 0..labels.size {
      if root_of(before, a) == root_of(before, b) { root_of(labels, a) == root_of(labels, b) }
    }
  }
}

spec fn is_batch(links: Rows, labels: [Node], start: Int, end: Int) -> Bool {
  is_graph(links) and labels.size == links.row_count() and 0 <= start < end <= labels.size
}

spec fn are_in(seams: [Link], labels: [Node]) -> Bool {
  every seam in seams { seam.from < labels.size and seam.to < labels.size }
}

spec fn are_joined(labels: [Node], seams: [Link]) -> Bool {
  every seam in seams {
    seam.from < labels.size
      and seam.to < labels.size
      and root_of(labels, seam.from) == root_of(labels, seam.to)
  }
}

spec fn has_seam(seams: [Link], labels: [Node], from: Int, to: Int) -> Bool {
  labels.get(from) is some(near)
    and labels.get(to) is some(far)
    and (near == far or any seam in seams { seam.from == near and seam.to == far })
}

spec fn has_seams_of(seams: [Link], links: Rows, labels: [Node], from: Int) -> Bool {
  every to in links.listed(from) { has_seam(seams, labels, from, to) }
}

proof fn root_is_a_root(labels: [Node], node: Int) {
  require is_forest(labels) and 0 <= node < labels.size
  decreases node
  claim 0 <= root_of(labels, node) <= node
    and labels[root_of(labels, node)] == root_of(labels, node)

  if labels[node] < node { root_is_a_root(labels, labels[node]) }
}

proof fn shortcuts_keep_roots(before: [Node], after: [Node]) {
  require is_forest(before) and after.size == before.size
  require every node, own in after { own == before[node] or own == before[before[node]] }
  claim has_same_roots(after, before)

  prove every node in 0..after.size { root_of(after, node) == root_of(before, node) }
}

proof fn roots_merge(before: [Node], after: [Node], high: Node, low: Node) {
  require is_forest(before)
    and low <= high < before.size
    and before[high] == high
    and before[low] == low
  require after == before.with_item_at(high, low)
  claim every node in 0..after.size {
    root_of(after, node)
      == if root_of(before, node) == high { Int(low) } else { root_of(before, node) }
  }
}

proof fn links_are_joined(links: Rows, before: [Node], seams: [List<Link>], after: [Node]) {
  require is_forest(before) and is_coarser(after, before)
  require every from in 0..before.size {
    any batch in seams { has_seams_of(batch, links, before, from) }
  }

  require every batch in seams { are_joined(after, batch) }
  claim every from in 0..after.size {
    every to in 0..after.size {
      if links.leads(from, to) { root_of(after, from) == root_of(after, to) }
    }
  }
}
