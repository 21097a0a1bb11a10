// Names the groups of the nodes that the earlier steps left, by sharing their islands among
// threads.
import parallel
import ./batches
import ./digraph { Graph, Link, Node }
import ./islands
import ./link_sort
import ./node_set { NodeSet }
import ./rows { RowBatch, Rows }
import ./tarjan

// `living` has to be made of whole groups.
pub fn name_groups(graph: Graph, living: NodeSet, edit names: [Node]) {
  proved require living.is_over(graph.node_count())

  listed = living.list()
  if listed.is_empty() { return }

  lowest = lowest_in_group(graph.restricted_to(living, listed))
  found = parallel.map(lowest, node => listed[node])
  living.assign(edit names, found)
}

fn lowest_in_group(graph: Graph) -> List<Node> {
  (nodes, bounds) = plan_tasks(islands.label(graph))
  positions = order_by(nodes).items

  var found = List.filled(nodes.size, u32(0))
  parallel.parts(edit found, bounds, (task, edit own) => {
    own_nodes = nodes[bounds[task]..bounds[task + 1]]
    links = task_links(graph.forward, own_nodes, positions, u32(bounds[task]))
    for row, lowest in tarjan.lowest_in_group(links) { own[row] = own_nodes[lowest] }
  })

  parallel.map(positions, position => found[position])
}

// The links of a task whose nodes are at the positions from `first` on. The task numbers them from
// 0, so that its search stays in the cache.
fn task_links(links: Rows, own_nodes: [Node], positions: [u32], first: u32) -> Rows {
  Rows.build(
    own_nodes.size,
    (start, end) => task_batch(links, own_nodes, positions, first, start, end),
  )
}

fn task_batch(
  links: Rows,
  own_nodes: [Node],
  positions: [u32],
  first: u32,
  start: Size,
  end: Size,
) -> RowBatch {
  require start <= end <= own_nodes.size
  claim result.spans(start, end)

  var batch = RowBatch { first: start }
  batch.ends.reserve(end - start)
  for row in start..end {
    invariant batch.spans(start, row)

    spec before = batch
    links.prefetch_ahead(own_nodes, row)
    links.prefetch_entries(own_nodes, row, positions)
    add_positions(links.row(own_nodes[row]), positions, first, edit batch.items)
    batch.end_row()
    proof rows.row_is_added(before, batch)
  }

  batch
}

inline fn add_positions(nodes: [Node], positions: [u32], first: u32, edit items: List<u32>) {
  claim items.size == old items.size + nodes.size and (old items).is_prefix_of(items)
  claim every k, node in nodes {
    node < positions.size and items[old items.size + k] == positions[node] - first
  }

  for node in nodes { items.push(positions[node] - first) }
}

// Lists the nodes island by island, and says where each task's nodes start. A task has whole
// islands. An island's nodes stay in order, so a task's numbers agree on which of them is lowest.
fn plan_tasks(labels: [Node]) -> (List<Node>, List<Int>) {
  by_label = order_by(labels)

  var bounds: List<Int> = [0]
  bounds.append(batches.map(labels.size, (_, end) => {
    by_label.starts.at(Int(labels[by_label.items[end - 1]]) + 1)
  }))

  bounds.dedup()
  (by_label.items, bounds)
}

// Row k has the positions in `keys` that hold k. Each key is a position too.
fn order_by(keys: [u32]) -> Rows {
  pairs = parallel.filled_by(keys.size, at => Link { from: keys[at], to: u32(at) })
  link_sort.by_from(pairs, keys.size, keys.size)
}
