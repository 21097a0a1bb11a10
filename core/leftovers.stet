// Names the groups of the nodes that the earlier steps left.
import ./digraph { Graph, Node }
import ./node_set { NodeSet }
import ./rows { Rows }
import ./scatter
import ./tarjan

// `living` has to be made of whole groups.
pub fn name_groups(graph: Graph, living: NodeSet, edit names: [Node]) {
  nodes = living.list()
  positions = scatter.positions_of(graph.node_count(), nodes)
  links = Rows.build(nodes.size, (row, edit items) => {
    graph.forward.prefetch_ahead(nodes, row)
    for target in graph.targets(nodes[row]) {
      if living.has(target) { items.push(positions[target]) }
    }
  })

  lowest = tarjan.lowest_in_group(links)
  living.assign(edit names, node => nodes[lowest[positions[node]]])
}
