// Names the groups of the nodes that the earlier steps left, by sharing their islands among
// threads.
import parallel
import ./batches
import ./digraph { Graph, Node }
import ./islands
import ./node_set { NodeSet }
import ./rows { Rows }
import ./scatter { Pair }
import ./tarjan

// `living` has to be made of whole groups.
pub fn name_groups(graph: Graph, living: NodeSet, edit names: [Node]) {
  if living.first() is none { return }

  (nodes, bounds) = plan_tasks(living, islands.label(graph, living))
  positions = scatter.positions_of(graph.node_count(), nodes)

  // Each task numbers its own nodes from 0, so that its search stays in the cache.
  var found = List.filled(nodes.size, u32(0))
  parallel.parts(edit found, bounds, (task, edit own) => {
    first = u32(bounds[task])
    own_nodes = nodes[bounds[task]..bounds[task + 1]]
    links = Rows.build(own_nodes.size, (row, edit items) => {
      graph.forward.prefetch_ahead(own_nodes, row)
      for target in graph.targets(own_nodes[row]) {
        if living.has(target) { items.push(positions[target] - first) }
      }
    })

    for row, lowest in tarjan.lowest_in_group(links) { own[row] = own_nodes[lowest] }
  })

  living.assign(edit names, node => found[positions[node]])
}

// Lists the living nodes island by island, and says where each task's nodes start. A task has whole
// islands. An island's nodes stay in order, so a task's numbers agree on which of them is lowest.
fn plan_tasks(living: NodeSet, labels: [Node]) -> (List<Node>, List<Int>) {
  var sorted = parallel.map(living.list(), node => Pair { key: labels[node], value: node })
  parallel.sort_by_int(edit sorted, pair => Int(pair.key))

  var bounds: List<Int> = [0]
  bounds.append(batches.map(sorted.size, (_, end) => {
    sorted.partition_point(pair => pair.key <= sorted[end - 1].key)
  }))

  bounds.dedup()
  (parallel.map(sorted, pair => pair.value), bounds)
}
