// Names the groups of the nodes that the earlier steps left, by sharing their islands among
// threads.
import parallel
import ./batches
import ./digraph { Graph, Node }
import ./islands
import ./node_set { NodeSet, Numbering }
import ./rows { Rows }
import ./scatter { Pair }
import ./tarjan

// `living` has to be made of whole groups.
pub fn name_groups(graph: Graph, living: NodeSet, edit names: [Node]) {
  listed = living.list()
  lowest = lowest_in_group(graph.restricted_to(living, listed))
  found = parallel.map(lowest, node => listed[node])
  numbering = Numbering(living)
  living.assign(edit names, node => found[numbering.of(node)])
}

fn lowest_in_group(graph: Graph) -> List<Node> {
  (nodes, bounds) = plan_tasks(islands.label(graph))
  positions = scatter.positions_of(graph.node_count(), nodes)

  var found = List.filled(nodes.size, u32(0))
  parallel.parts(edit found, bounds, (task, edit own) => {
    own_nodes = nodes[bounds[task]..bounds[task + 1]]
    links = task_links(graph.forward, own_nodes, positions, u32(bounds[task]))
    for row, lowest in tarjan.lowest_in_group(links) { own[row] = own_nodes[lowest] }
  })

  parallel.map(positions, position => found[position])
}

// The links of a task whose nodes are at the positions from `first` on. The task numbers them from
// 0, so that its search stays in the cache.
fn task_links(links: Rows, own_nodes: [Node], positions: [u32], first: u32) -> Rows {
  Rows.build(own_nodes.size, (row, edit items) => {
    links.prefetch_ahead(own_nodes, row)
    links.prefetch_entries(own_nodes, row, positions)
    for target in links.row(own_nodes[row]) { items.push(positions[target] - first) }
  })
}

// Lists the nodes island by island, and says where each task's nodes start. A task has whole
// islands. An island's nodes stay in order, so a task's numbers agree on which of them is lowest.
fn plan_tasks(labels: [Node]) -> (List<Node>, List<Int>) {
  var sorted = parallel.filled_by(labels.size, node => Pair { key: labels[node], value: u32(node) })
  parallel.sort_by_int(edit sorted, pair => Int(pair.key))

  var bounds: List<Int> = [0]
  bounds.append(batches.map(sorted.size, (_, end) => {
    sorted.partition_point(pair => pair.key <= sorted[end - 1].key)
  }))

  bounds.dedup()
  (parallel.map(sorted, pair => pair.value), bounds)
}
