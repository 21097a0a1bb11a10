// Extracts giant knots. A pivot's group is the nodes that it reaches and that also reach it.
import ./digraph { Graph, Node }
import ./node_set { NodeSet }
import ./reach { reach }
import ./trim { trim }

// A knot is giant if it has at least one part in this many of the living nodes and links.
const least_share = 8

// A pivot outside the giant knot wastes a search, so only this many are tried.
const most_misses = 2

// Names the groups of some pivots, and removes them from `living`. It goes on while they're giant,
// since a second giant would otherwise be left to one thread.
pub fn extract(graph: Graph, edit living: NodeSet, edit names: [Node]) {
  var misses = 0
  while misses < most_misses and choose_pivot(graph, living, misses) is some(pivot) {
    group = group_of(graph, living, pivot) else {
      misses += 1
      continue
    }

    name = group.first() else panic("a group has its pivot")
    group.assign(edit names, _ => name)

    is_giant = graph.weight(group) * least_share >= graph.weight(living)
    living.remove_all(group)
    if is_giant { trim(graph, edit living) } else { misses += 1 }
  }
}

// Returns none if either search is too thin to be worth finishing.
fn group_of(graph: Graph, living: NodeSet, pivot: Node) -> NodeSet? {
  ahead = try reach(graph.forward, graph.backward, living, pivot)

  // A path from a node of the group back to the pivot never leaves what the pivot reaches.
  reach(graph.backward, graph.forward, ahead, pivot)
}

// A node with many links both in and out is likely to be in the giant knot. Where that has misled,
// so may the next such node. But the middle node is as likely to be in a knot as the knot is large.
fn choose_pivot(graph: Graph, living: NodeSet, misses: Int) -> Node? {
  if misses > 0 {
    return living.best(node => -(Int(node) - graph.node_count() / 2).abs())
  }

  living.best(node => min(graph.forward.size_of(node), graph.backward.size_of(node)))
}
