// Finds all that one node reaches, in the cheapest way for the width of the search's frontier: on
// one thread, in lanes, or a whole level at a time.
import ./digraph { Node }
import ./frontier { Frontier, is_search }
import ./lanes
import ./wide_search
import ./node_set { NodeSet }
import ./paths { is_graph, is_reverse, reaches }
import ./rows { Rows }

// A frontier is shared among lanes once it has this many nodes, and until it has a quarter of that.
const least_shared = 256

// A frontier is wide if it has one part in this many of the graph's nodes, or links to match.
const wide_share = 256
const least_wide = 1024
const links_per_node = 8

// A search is thin if it has taken this many steps, and found fewer nodes than this for each.
const thin_depth = 1024
const thin_width = 16

// All that's found is reached from the start, and no link leads from it to the rest of `within`.
pub spec fn is_reach(along: Rows, within: NodeSet, start: Int, found: NodeSet) -> Bool {
  found.is_over(along.row_count()) and found.holds(start) and every node: Int {
    if found.holds(node) {
      within.holds(node) and reaches(along, start, node) and every next: Int {
        if along.leads(node, next) and within.holds(next) { found.holds(next) }
      }
    }
  }
}

// The nodes of `within` that `start` reaches without leaving it. The search follows the links in
// `along`, and `against` has the same links turned round.
//
// It gives up on a thin search, and returns none. No other thread could help with one, and Tarjan's
// search does in one pass what a pivot needs two for. But once it has found `enough` nodes it goes
// on, since the thin part may only be a path that leads out of a giant.
pub simd fn reach(
  along: Rows,
  against: Rows,
  within: NodeSet,
  start: Node,
  enough: Size,
) -> NodeSet? {
  proved require is_graph(along) and is_graph(against) and is_reverse(along, against)
  proved require within.is_over(along.row_count()) and within.holds(start)
  claim never panics
  claim if result is some(found) { is_reach(along, within, start, found) } else { enough > 0 }

  var unseen = copy within, frontier = Frontier.of([start]), no_mail = List<List<Node>>(), depth = 0
  unseen.remove(start)
  proof paths.reaches_itself(along, start)
  origin: ProofOnly<Node> = proof_only(start)

  wide = max(along.count() / wide_share, least_wide)
  limits = lanes.Limits {
    least: least_shared / 4,
    most: 2 * wide,
    most_links: wide * links_per_node,
  }

  proof node_set.count_fits_words(unseen.words)
  while not frontier.nodes().is_empty() {
    invariant is_search(along, start, within.words, unseen.words, frontier.nodes())
    invariant unseen.node_count == along.row_count() and no_mail.is_empty()
    invariant 0 <= depth and depth + frontier.work_left(unseen.words) <= 1 << 33
    decreases frontier.work_left(unseen.words)

    nodes = frontier.nodes()
    if nodes.size >= wide or has_more_links(along, nodes, limits.most_links) {
      frontier =
        Frontier.of(wide_search.search(along, against, within, nodes, edit unseen, wide, origin))
    } else if nodes.size >= least_shared {
      frontier =
        Frontier.of(lanes.search(along, nodes, edit unseen, limits, origin, proof_only(within)))
    } else {
      _ = frontier.step(along, 0, edit unseen.words[..], 1, edit no_mail[..], origin)
      depth += 1
      if depth >= thin_depth and depth.is_power_of_two() {
        if within.without(unseen).count() < min(depth * thin_width, enough) { return none }
      }
    }
  }

  within.without(unseen)
}

// Whether these nodes have more than this many links in all.
inline fn has_more_links(along: Rows, nodes: [Node], most: Size) -> Bool {
  proved require along.has_rows(nodes)
  claim result or every node in nodes { along.listed(node).size <= most }

  var left: Int = most
  for k, node in nodes {
    invariant 0 <= left <= most and every j in 0..k { along.listed(nodes[j]).size <= most }

    left -= along.size_of(node)
    if left < 0 { return true }
  }

  false
}
