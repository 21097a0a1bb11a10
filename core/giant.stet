// Extracts giant knots. A pivot's group is the nodes that it reaches and that also reach it.
import ./digraph { Graph, Node }
import ./node_set { NodeSet }
import ./reach { reach }

// A knot is giant if it has at least one part in this many of the living nodes.
const giant_share = 8

// It isn't worth looking for one among less than one part in this many of the graph.
const least_living_share = 16

// A pivot outside the giant knot wastes a search, so only this many are tried.
const most_misses = 2

// Names the groups of some pivots, and removes them from `living`. It goes on while they're giant,
// since a second giant would otherwise be left to one thread.
pub fn extract(graph: Graph, edit living: NodeSet, edit names: [Node]) {
  var misses = 0
  while misses < most_misses and living.count() * least_living_share > graph.node_count() {
    pivot = choose_pivot(graph, living, misses) else break
    group = group_of(graph, living, pivot) else {
      misses += 1
      continue
    }

    name = group.first() else panic("a group has its pivot")
    group.fill(edit names, name)

    if group.count() * giant_share < living.count() { misses += 1 }
    living.remove_all(group)
  }
}

// Returns none if either search is too thin to be worth finishing.
fn group_of(graph: Graph, living: NodeSet, pivot: Node) -> NodeSet? {
  ahead = try reach(graph.forward, graph.backward, living, pivot)

  // A path from a node of the group back to the pivot never leaves what the pivot reaches.
  reach(graph.backward, graph.forward, ahead, pivot)
}

// A node with many links both in and out is likely to be in the giant knot. Where that has misled,
// so may the next such node. But the middle node is as likely to be in a knot as the knot is large.
// A search from the middle also reaches all of the lanes soonest.
fn choose_pivot(graph: Graph, living: NodeSet, misses: Int) -> Node? {
  var pivot: Node? = none, best = (0, 0)
  living.each_sampled(node => {
    links = if misses > 0 {
      0
    } else {
      min(graph.forward.size_of(node), graph.backward.size_of(node))
    }

    score = (links, -(Int(node) - graph.node_count() / 2).abs())
    if pivot is none or score > best { (pivot, best) = (node, score) }
  })

  pivot else living.first()
}
