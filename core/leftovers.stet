// Names the groups of the nodes that the earlier steps left, by sharing their islands among
// threads.
import parallel
import ./batches
import ./digraph { Graph, Link, Node, max_nodes }
import ./islands { labels_agree }
import ./link_sort
import ./node_set { NodeSet, has_node, is_rising }
import ./paths {
  are_group_names, are_together, is_graph, is_name_of, is_progress, is_restriction, reaches,
}
import ./rows { RowBatch, Rows }
import ./spool { are_rows_of, values_at }
import ./tarjan

part proofs/leftovers

pub fn name_groups(graph: Graph, living: NodeSet, edit names: [Node]) {
  proved require is_progress(graph.forward, living, names)
  claim never panics
  claim are_group_names(graph.forward, names)

  listed = living.list()
  if listed.is_empty() { return }

  small = graph.restricted_to(living, listed)
  lowest = lowest_in_group(small)
  proof names_carry_over(small.forward, graph.forward, listed, lowest)
  living.assign(edit names, parallel.map(lowest, node => listed[node]))
}

fn lowest_in_group(graph: Graph) -> List<Node> {
  claim never panics
  claim are_group_names(graph.forward, result)

  labels = islands.label(graph)
  (nodes, bounds) = plan_tasks(labels)
  positions = order_by(nodes).items
  proof positions_undo_order(labels, nodes, positions)
  proof tasks_stand_alone(graph.forward, labels, nodes, positions, bounds)

  var found = List.filled(nodes.size, u32(0))
  parallel.parts(edit found, bounds, (task, edit own) => {
    invariant every at in 0..bounds[task] { is_name_of(graph.forward, nodes[at], found[at]) }

    own_nodes = nodes[bounds[task]..bounds[task + 1]]
    run_task(graph.forward, own_nodes, positions, u32(bounds[task]), edit own)
  })

  parallel.map(positions, position => found[position])
}

// Names the groups of a task whose nodes are at the positions from `first` on. The task numbers
// them from 0, so that its search stays in the cache.
fn run_task(links: Rows, nodes: [Node], positions: [u32], first: u32, edit names: [Node]) {
  proved require is_task(links, nodes, positions, first) and names.size == nodes.size
  claim never panics
  claim every k, node in nodes { is_name_of(links, node, names[k]) }

  built =
    batches.map(nodes.size, (start, end) => task_batch(links, nodes, positions, first, start, end))
  small = Rows.join(nodes.size, built)
  prove is_graph(small) and is_restriction(small, links, nodes)
  lowest = tarjan.lowest_in_group(small)
  proof names_carry_over(small, links, nodes, lowest)
  for row, own in lowest { names[row] = nodes[own] }
}

fn task_batch(
  links: Rows,
  nodes: [Node],
  positions: [u32],
  first: u32,
  start: Size,
  end: Size,
) -> RowBatch {
  proved require is_task(links, nodes, positions, first) and start <= end <= nodes.size
  claim result.spans(start, end)
  claim every row in start..end {
    paths.is_restricted_row(result.listed(row), links, nodes, nodes[row])
  }

  var batch = RowBatch { first: start }
  batch.ends.reserve(end - start)
  for row in start..end {
    invariant batch.spans(start, row)
    invariant every done in start..row {
      paths.is_restricted_row(batch.listed(done), links, nodes, nodes[done])
    }

    links.prefetch_ahead(nodes, row)
    links.prefetch_entries(nodes, row, positions)
    prove every to in links.listed(nodes[row]) {
      links.leads(nodes[row], to) and has_node(nodes, to)
    }

    add_positions(links.row(nodes[row]), positions, first, edit batch.items)
    batch.end_row()
  }

  batch
}

inline fn add_positions(nodes: [Node], positions: [u32], first: u32, edit items: List<u32>) {
  proved require every node in nodes { positions.get(node) is some(position) and position >= first }
  claim items.size == old items.size + nodes.size and (old items).is_prefix_of(items)
  claim every k, node in nodes {
    node < positions.size and items[old items.size + k] == positions[node] - first
  }

  for node in nodes { items.push(positions[node] - first) }
}

// Lists the nodes island by island, and says where each task's nodes start. A task has whole
// islands. An island's nodes stay in order, so a task's numbers agree on which of them is lowest.
fn plan_tasks(labels: [Node]) -> (List<Node>, List<Int>) {
  proved require are_positions(labels)
  claim is_order_of(result.0, labels) and are_cuts(result.1, result.0, labels)
  claim every k in 1..result.1.size { result.1[k - 1] < result.1[k] }

  by_label = order_by(labels)
  ends = batches.map(labels.size, (_, end) => {
    by_label.starts.at(Int(labels[by_label.items[end - 1]]) + 1)
  })

  var bounds: List<Int> = [0]
  for end in ends {
    invariant every bound in bounds { is_cut(bound, by_label.items, labels) }

    if bounds[bounds.size - 1] < end { bounds.push(end) }
  }

  (by_label.items, bounds)
}

// Row k has the positions in `keys` that hold k. Each key is a position too.
fn order_by(keys: [u32]) -> Rows {
  proved require are_positions(keys)
  claim result.row_count() == keys.size
    and is_order_of(result.items, keys)
    and are_keyed(result, keys)
  claim every key in 0..keys.size + 1 { is_cut(result.starts.value(key), result.items, keys) }

  pairs = parallel.filled_by(keys.size, at => Link { from: keys[at], to: u32(at) })
  sorted = link_sort.by_from(pairs, keys.size, keys.size)
  proof rows_are_an_order(sorted, pairs, keys)
  sorted
}
