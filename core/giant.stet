// Extracts giant knots. A pivot's group is the nodes that it reaches and that also reach it.
import ./digraph { Graph, Node }
import ./node_set { NodeSet, count_of }
import ./paths { are_together, is_progress, is_whole }
import ./reach { reach }

// A knot is giant if it has at least one part in this many of the living nodes.
const giant_share = 8

// It isn't worth looking for one among less than one part in this many of the graph.
const least_living_share = 16

// A pivot outside the giant knot wastes a search, so only this many are tried.
const most_misses = 2

// Names the groups of some pivots, and removes them from `living`. It goes on while they're giant,
// since a second giant would otherwise be left to one thread.
pub fn extract(graph: Graph, edit living: NodeSet, edit names: [Node]) {
  proved require is_progress(graph.forward, living, names)
  claim never panics
  claim is_progress(graph.forward, living, names)

  proof paths.paths_join(graph.forward)
  var misses = 0
  while misses < most_misses and living.count() * least_living_share > graph.node_count() {
    invariant is_progress(graph.forward, living, names)
    decreases most_misses - misses + count_of(living.words)

    pivot = choose_pivot(graph, living, misses) else break
    group = group_of(graph, living, pivot) else {
      misses += 1
      continue
    }

    name = group.first() else panic("a group has its pivot")
    group.fill(edit names, name)

    if group.count() * giant_share < living.count() { misses += 1 }
    spec before = living
    living.remove_all(group)
    proof node_set.parts_are_smaller(living.words, group.words, before.words)
  }
}

// Returns none if either search is too thin to be worth finishing.
fn group_of(graph: Graph, living: NodeSet, pivot: Node) -> NodeSet? {
  proved require living.is_over(graph.forward.row_count())
    and is_whole(graph.forward, living)
    and living.holds(pivot)
  claim if result is some(group) {
    group.is_over(graph.forward.row_count()) and every node: Int {
      group.holds(node) == are_together(graph.forward, pivot, node)
    }
  }

  ahead = try reach(graph.forward, graph.backward, living, pivot)

  // A path from the pivot to a node of its group stays in the group, so it stays among the living.
  prove every node: Int {
    if are_together(graph.forward, pivot, node) { ahead.holds(node) }
  } by {
    paths.holds_in_group(graph.forward, pivot, node, member => ahead.holds(member))
  }

  // A path from a node of the group back to the pivot never leaves what the pivot reaches.
  group = try reach(graph.backward, graph.forward, ahead, pivot)
  proof paths.paths_turn_round(graph.forward, graph.backward)
  prove every node: Int {
    if are_together(graph.backward, pivot, node) { group.holds(node) }
  } by {
    paths.holds_in_group(graph.backward, pivot, node, member => group.holds(member))
  }

  group
}

// A node with many links both in and out is likely to be in the giant knot. Where that has misled,
// so may the next such node. But the middle node is as likely to be in a knot as the knot is large.
// A search from the middle also reaches all of the lanes soonest.
fn choose_pivot(graph: Graph, living: NodeSet, misses: Int) -> Node? {
  proved require living.is_over(graph.forward.row_count())
  claim if result is some(node) { living.holds(node) }

  var pivot: Node? = none, best = (0, 0)
  living.each_sampled(node => {
    invariant if pivot is some(chosen) { living.holds(chosen) }

    links = if misses > 0 {
      0
    } else {
      min(graph.forward.size_of(node), graph.backward.size_of(node))
    }

    score = (links, -(Int(node) - graph.node_count() / 2).abs())
    if pivot is none or score > best { (pivot, best) = (node, score) }
  })

  pivot else living.first()
}
