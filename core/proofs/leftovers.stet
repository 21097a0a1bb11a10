// Why a group that's found in a renumbered part of a graph is a group of the whole.
part of leftovers

// The nodes are whole groups, and each group's are in order.
spec fn are_whole_groups(links: Rows, nodes: [Node]) -> Bool {
  (every node in nodes {
    every other: Int {
      if are_together(links, node, other) { has_node(nodes, other) }
    }
  })
    and every j in 0..nodes.size {
      every i in 0..j {
        if are_together(links, nodes[i], nodes[j]) { nodes[i] < nodes[j] }
      }
    }
}

proof fn path_carries_over(small: Rows, links: Rows, nodes: [Node], a: Int, b: Int) {
  require is_graph(small)
    and is_restriction(small, links, nodes)
    and 0 <= a < nodes.size
    and reaches(small, a, b)
  claim 0 <= b < nodes.size and reaches(links, nodes[a], nodes[b])

  paths.paths_join(links)
  paths.holds_along(small, a, b, k => nodes.get(k) is some(node) and reaches(links, nodes[a], node))
}

proof fn group_carries_back(small: Rows, links: Rows, nodes: [Node], a: Int, b: Int) {
  require is_restriction(small, links, nodes) and are_whole_groups(links, nodes)
  require 0 <= a < nodes.size and 0 <= b < nodes.size and are_together(links, nodes[a], nodes[b])
  claim reaches(small, a, b)

  paths.paths_join(small)
  paths.holds_in_group(links, nodes[a], nodes[b], node => is_reached_as(small, nodes, a, node))
}

spec fn is_reached_as(small: Rows, nodes: [Node], from: Int, node: Int) -> Bool {
  any k, own in nodes { own == node and reaches(small, from, k) }
}

proof fn names_carry_over(small: Rows, links: Rows, nodes: [Node], names: [Node]) {
  require is_graph(small)
    and is_restriction(small, links, nodes)
    and are_whole_groups(links, nodes)
    and are_group_names(small, names)
  claim every k, name in names {
    name < nodes.size and is_name_of(links, nodes[k], nodes[name])
  } by {
    path_carries_over(small, links, nodes, name, k)
    paths.paths_join(links)
    prove every j, other in nodes {
      if are_together(links, nodes[k], other) { nodes[name] <= other }
    } by {
      group_carries_back(small, links, nodes, k, j)
      group_carries_back(small, links, nodes, j, k)
      prove name <= j and are_together(links, nodes[name], other)
    }
  }
}

spec fn are_positions(keys: [u32]) -> Bool {
  keys.size <= max_nodes and every key in keys { key < keys.size }
}

// The order has each position in `keys` once, by its key and then by itself.
spec fn is_order_of(order: [u32], keys: [u32]) -> Bool {
  order.size == keys.size
    and (every at in order { at < keys.size })
    and (every at in 0..keys.size { has_node(order, at) })
    and every j in 0..order.size {
      every i in 0..j {
        keys[order[i]] < keys[order[j]]
          or (keys[order[i]] == keys[order[j]] and order[i] < order[j])
      }
    }
}

// Each item is in the row of its key.
spec fn are_keyed(rows: Rows, keys: [u32]) -> Bool {
  every k, at in rows.items {
    keys.get(at) is some(key)
      and key < keys.size
      and rows.starts.value(key) <= k < rows.starts.value(key + 1)
  }
}

// No key is on both sides of the cut.
spec fn is_cut(cut: Int, order: [u32], keys: [u32]) -> Bool {
  0 <= cut <= order.size and every i in 0..cut {
    every j in cut..order.size { keys.get(order[i]) != keys.get(order[j]) }
  }
}

spec fn are_cuts(bounds: [Int], order: [u32], keys: [u32]) -> Bool {
  bounds.first() == 0
    and bounds.last() == order.size
    and every bound in bounds { is_cut(bound, order, keys) }
}

proof fn rows_are_an_order(sorted: Rows, pairs: [Link], keys: [u32]) {
  require pairs.size == keys.size and every at, pair in pairs {
    pair.from == keys[at] and pair.to == at and pair.from < keys.size
  }

  require are_rows_of(sorted, pairs, :from, keys.size)
  claim is_order_of(sorted.items, keys) and are_keyed(sorted, keys)
  claim every key in 0..keys.size + 1 { is_cut(sorted.starts.value(key), sorted.items, keys) }

  prove every key in 0..keys.size {
    is_rising(sorted.listed(key)) and every at: Int {
      sorted.leads(key, at) == (keys.get(at) is some(own) and own == key)
    }
  } by {
    link_sort.rows_keep_order(pairs, key)
  }

  prove every later in 0..keys.size + 1 {
    every key in 0..later { sorted.starts.value(key + 1) <= sorted.starts.value(later) }
  } by {
    rows.rows_are_together(sorted, key, later)
  }

  prove every key in 0..keys.size {
    every k in sorted.starts.value(key)..sorted.starts.value(key + 1) {
      sorted.listed(key)[k - sorted.starts.value(key)] == sorted.items[k]
        and keys.get(sorted.items[k]) is some(own)
        and own == key
    }
  } by {
    prove sorted.leads(key, sorted.listed(key)[k - sorted.starts.value(key)])
  }

  prove every k, at in sorted.items {
    keys.get(at) is some(key)
      and key < keys.size
      and sorted.starts.value(key) <= k < sorted.starts.value(key + 1)
  } by {
    rows.item_has_row(sorted, k, keys.size)
  }

  prove every at, key in keys { has_node(sorted.items, at) } by { prove sorted.leads(key, at) }
}

proof fn positions_undo_order(keys: [u32], order: [u32], positions: [u32]) {
  require is_order_of(order, keys) and is_order_of(positions, order)
  claim every at, position in positions { order[position] == at }
}

// The task's nodes are whole groups, with no link to any other node, and `positions` finds them.
spec fn is_task(links: Rows, nodes: [Node], positions: [u32], first: Int) -> Bool {
  nodes.size <= max_nodes
    and links.has_rows(nodes)
    and are_whole_groups(links, nodes)
    and (every k, node in nodes {
      positions.get(node) is some(position) and position == first + k
    })
    and every node in nodes {
      every to: Int {
        if links.leads(node, to) { has_node(nodes, to) }
      }
    }
}

proof fn groups_share_labels(links: Rows, labels: [Node]) {
  require is_graph(links) and labels_agree(links, labels)
  claim every from, own in labels {
    every to: Int {
      if reaches(links, from, to) { labels.get(to) == own }
    }
  } by {
    if reaches(links, from, to) {
      paths.holds_along(links, from, to, node => labels.get(node) == own)
    }
  }
}

proof fn task_stands_alone(
  links: Rows,
  labels: [Node],
  order: [Node],
  positions: [u32],
  start: Int,
  end: Int,
) {
  require is_graph(links)
    and labels_agree(links, labels)
    and is_order_of(order, labels)
    and positions.size == order.size
  require every at, position in positions { position < order.size and order[position] == at }
  require is_cut(start, order, labels) and is_cut(end, order, labels) and start <= end
  claim is_task(links, order[start..end], positions, start)

  groups_share_labels(links, labels)
}

proof fn tasks_stand_alone(
  links: Rows,
  labels: [Node],
  order: [Node],
  positions: [u32],
  bounds: [Int],
) {
  require is_graph(links)
    and labels_agree(links, labels)
    and is_order_of(order, labels)
    and positions.size == order.size
  require every at, position in positions { position < order.size and order[position] == at }
  require are_cuts(bounds, order, labels)
  claim every task in 0..bounds.size - 1 {
    if bounds[task] <= bounds[task + 1] {
      is_task(links, order[bounds[task]..bounds[task + 1]], positions, bounds[task])
    }
  } by {
    task_stands_alone(links, labels, order, positions, bounds[task], bounds[task + 1])
  }
}
