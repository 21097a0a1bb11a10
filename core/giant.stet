// Extracts giant knots. A pivot's group is the nodes that it reaches and that also reach it.
import ./digraph { Graph, Node }
import ./node_set { NodeSet }
import ./paths { are_together, is_progress, is_whole }
import ./reach { reach }

// To a pivot, a knot is giant if it has at least one part in this many of the living nodes. Once
// all the groups are known, partition.stet picks its own `Giant`s, by their share of the whole
// graph. A knot can be either kind of giant without being the other.
const giant_share_of_living = 8

// It isn't worth looking for one among less than one part in this many of the graph. A node costs
// one thread about as much to search as a hundred trimmed ones cost in all.
const least_living_share = 256

// The search for one giant can read every link that's left, so a limit keeps the total linear.
const most_giants = 16

// How many pivots are tried for one giant. It's only a few once most nodes are in known giants.
const many_pivots = 16
const few_pivots = 2

// Names the groups of some pivots, and removes them from `living`. It goes on while they're giant,
// since a second giant would otherwise be left to one thread.
pub fn extract(graph: Graph, edit living: NodeSet, edit names: [Node]) {
  proved require is_progress(graph.forward, living, names)
  claim never panics
  claim is_progress(graph.forward, living, names)

  at_first = living.count()
  for _ in 0..most_giants {
    left = living.count()
    if left * least_living_share <= graph.node_count() { return }

    pivot_count = if 2 * left > at_first { many_pivots } else { few_pivots }
    if not extract_one(graph, pivot_count, edit living, edit names) { return }
  }
}

// Extracts pivots' groups until one is giant, and returns whether one was.
//
// A pool is a set of whole groups that's large enough to hide a giant. A pivot that misses splits
// its pool into what it reaches and the rest, so later searches have less to cover.
fn extract_one(graph: Graph, pivot_count: Size, edit living: NodeSet, edit names: [Node]) -> Bool {
  proved require is_progress(graph.forward, living, names) and pivot_count <= many_pivots
  claim is_progress(graph.forward, living, names)

  proof paths.paths_join(graph.forward)
  giant_size = living.count().ceil_div(giant_share_of_living)
  var pools: List<NodeSet> = [copy living]
  for misses in 0..pivot_count {
    invariant is_progress(graph.forward, living, names)
    invariant every pool in pools { is_pool(graph, pool) }

    if pools.is_empty() { break }
    pool = pools.remove(0)
    pivot = choose_pivot(graph, pool, misses) else break
    (ahead, group) = search_from(graph, pool, pivot, giant_size) else {
      pools.push(pool)
      continue
    }

    name = group.first() else panic("a group has its pivot")
    group.fill(edit names, name)
    living.remove_all(group)
    if group.count() >= giant_size { return true }

    pools.push(ahead.without(group))
    pools.push(pool.without(ahead))
    pools.retain(kept => kept.count() >= giant_size)
  }

  false
}

spec fn is_pool(graph: Graph, nodes: NodeSet) -> Bool {
  nodes.is_over(graph.forward.row_count()) and is_whole(graph.forward, nodes)
}

// Returns what the pivot reaches in its pool, and its group. It's none if the search is too thin to
// be worth finishing.
fn search_from(graph: Graph, pool: NodeSet, pivot: Node, giant_size: Size) -> (NodeSet, NodeSet)? {
  proved require is_pool(graph, pool) and pool.holds(pivot)
  claim if result is some((ahead, group)) {
    is_pool(graph, ahead) and group.is_over(graph.forward.row_count()) and every node: Int {
      group.holds(node) == are_together(graph.forward, pivot, node)
    }
  }

  ahead = try reach(graph.forward, graph.backward, pool, pivot, giant_size)

  // A path between two nodes of a group stays in the group, so it stays in the pool.
  prove every a: Int {
    every b: Int {
      if ahead.holds(a) and are_together(graph.forward, a, b) { ahead.holds(b) }
    }
  }

  // A path from a node of the group back to the pivot never leaves what the pivot reaches. This
  // search finds only members, so it's worth finishing however thin it is.
  group = reach(graph.backward, graph.forward, ahead, pivot, 0) else panic("it never gives up")
  proof paths.paths_turn_round(graph.forward, graph.backward)
  prove every node: Int {
    if are_together(graph.backward, pivot, node) { group.holds(node) }
  } by {
    paths.holds_in_group(graph.backward, pivot, node, member => group.holds(member))
  }

  (ahead, group)
}

// A node with many links both in and out is likely to be in the giant knot. Where that has misled,
// so may the next such node. But any other is as likely to be in a knot as the knot is large.
fn choose_pivot(graph: Graph, pool: NodeSet, misses: Size) -> Node? {
  proved require pool.is_over(graph.forward.row_count()) and misses < many_pivots
  claim if result is some(node) { pool.holds(node) }

  var sample = List<Node>()
  pool.each_sampled(node => {
    invariant every sampled in sample { pool.holds(sampled) }

    sample.push(node)
  })

  if sample.is_empty() { return pool.first() }
  if misses == 0 { return try sample.max_by(node => promise_of(graph, node)) }

  // From the middle on, steps of the golden ratio keep landing in the widest gaps.
  thousandths = (500 + 618 * (misses - 1)) % 1000
  sample[sample.size * thousandths / 1000]
}

// Among equally busy nodes, a search from the middle reaches all of the lanes soonest.
fn promise_of(graph: Graph, node: Node) -> (Int, Int) {
  proved require node < graph.forward.row_count()

  links = min(graph.forward.size_of(node), graph.backward.size_of(node))
  (links, -(Int(node) - graph.node_count() / 2).abs())
}
