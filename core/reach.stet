// Finds all that one node reaches, in the cheapest way for the width of the search's frontier: on
// one thread, in lanes, or a whole level at a time.
import ./digraph { Node }
import ./frontier { Frontier }
import ./lanes
import ./levels
import ./node_set { NodeSet }
import ./rows { Rows }

// A frontier is shared among lanes once it has this many nodes, and until it has a quarter of that.
const least_shared = 256

// A frontier is wide if it has one part in this many of the graph's nodes, or links to match.
const wide_share = 256
const least_wide = 1024
const links_per_node = 8

// A search is thin if it has taken this many steps, and found fewer nodes than this for each.
const thin_depth = 1024
const thin_width = 16

// The nodes of `within` that `start` reaches without leaving it. The search follows the links in
// `along`, and `against` has the same links turned round.
//
// It gives up on a thin search, and returns none. No other thread could help with one, and Tarjan's
// search does in one pass what a pivot needs two for.
pub simd fn reach(along: Rows, against: Rows, within: NodeSet, start: Node) -> NodeSet? {
  var unseen = copy within, frontier = Frontier.of([start]), depth = 0
  unseen.remove(start)

  wide = max(along.count() / wide_share, least_wide)
  limits = lanes.Limits {
    least: least_shared / 4,
    most: 2 * wide,
    most_links: wide * links_per_node,
  }

  while not frontier.nodes().is_empty() {
    nodes = frontier.nodes()
    if nodes.size >= wide or nodes.sum(node => along.size_of(node)) > limits.most_links {
      frontier = Frontier.of(levels.search(along, against, within, nodes, edit unseen, wide))
    } else if nodes.size >= least_shared {
      frontier = Frontier.of(lanes.search(along, nodes, edit unseen, limits))
    } else {
      _ = frontier.step(along, 0, edit unseen.words, _ => panic("a set has a bit for each node"))
      depth += 1
      if depth >= thin_depth and depth.is_power_of_two() {
        if within.count() - unseen.count() < depth * thin_width { return none }
      }
    }
  }

  within.without(unseen)
}
