// Trims the nodes that have no way in or no way out. Each of those is a group by itself.
import ./digraph { Graph, Node }
import ./node_set { NodeSet }

// A round has to trim one part in this many of what's left to earn another.
const least_share = 32

// Removes such nodes from `living`, in parallel rounds, since trimming one can strand another.
//
// It stops once a round gains little, and leaves the rest to later steps. Otherwise a long path
// would take a round for every two nodes. As it is, the rounds shrink geometrically, so their total
// cost is linear.
pub fn trim(graph: Graph, edit living: NodeSet) {
  var weight = graph.weight(living)
  while weight > 0 {
    stranded = living.select(node => {
      not (has_other(graph.targets(node), node, living)
        and has_other(graph.sources(node), node, living))
    })

    living.remove_all(stranded)
    gain = graph.weight(stranded)
    if gain * least_share < weight { return }
    weight -= gain
  }
}

inline fn has_other(neighbors: [Node], node: Node, living: NodeSet) -> Bool {
  neighbors.any(other => other != node and living.has(other))
}
