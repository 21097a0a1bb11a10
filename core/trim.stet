// Trims the nodes that have no way in or no way out. Each of those is a group by itself.
import ./digraph { Graph }
import ./node_set { NodeSet }
import ./paths { is_alone, is_trimmed, is_whole }
import ./probe
import ./rows { Rows }

// A round has to trim one part in this many of what's left to earn another.
const least_share = 32

// A round can read every link that's left, so a limit keeps their total cost linear.
const most_rounds = 64

// The nodes that have links both in and out. This first round only looks at how many there are.
pub fn linked_nodes(graph: Graph) -> NodeSet {
  claim never panics
  claim result.is_over(graph.forward.row_count())
  claim every node in 0..graph.forward.row_count() {
    result.holds(node) or is_alone(graph.forward, node)
  }

  var living = graph.forward.starts.filled_rows()
  living.keep_only(graph.backward.starts.filled_rows())
  prove every node in 0..graph.forward.row_count() {
    living.holds(node) or is_alone(graph.forward, node)
  } by {
    paths.paths_turn_round(graph.forward, graph.backward)
    if graph.forward.listed(node).size == 0 { paths.has_way_on(graph.forward, node) }
    if graph.backward.listed(node).size == 0 { paths.has_way_on(graph.backward, node) }
  }

  living
}

// Removes such nodes from `living`, in parallel rounds, since trimming one can strand another.
//
// It stops once a round gains little, and leaves the rest to later steps. Otherwise a long path
// would take a round for every two nodes.
pub fn trim(graph: Graph, edit living: NodeSet) {
  proved require living.is_over(graph.forward.row_count()) and is_whole(graph.forward, living)
  claim never panics
  claim is_trimmed(graph.forward, old living, living)

  proof paths.paths_turn_round(graph.forward, graph.backward)
  for _ in 0..most_rounds {
    invariant is_trimmed(graph.forward, old living, living) and is_whole(graph.forward, living)

    before = living.count()
    proof unlinked_are_alone(graph.forward, living)
    proof unlinked_are_alone(graph.backward, living)
    with_way_out = probe.linked_to(graph.forward, living, living)
    living = probe.linked_to(graph.backward, living, with_way_out)
    if (before - living.count()) * least_share <= before { return }
  }
}

proof fn unlinked_are_alone(links: Rows, living: NodeSet) {
  require is_whole(links, living)
  claim every node: Int {
    if living.holds(node) and not probe.is_linked(links, node, living.words) {
      is_alone(links, node)
    }
  } by {
    paths.has_way_on(links, node)
  }
}
