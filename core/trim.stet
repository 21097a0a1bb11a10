// Trims the nodes that have no way in or no way out. Each of those is a group by itself.
import ./digraph { Graph }
import ./node_set { NodeSet }
import ./probe

// A round has to trim one part in this many of what's left to earn another.
const least_share = 32

// A round can read every link that's left, so a limit keeps their total cost linear.
const most_rounds = 64

// The nodes that have links both in and out. This first round only looks at how many there are.
pub fn linked_nodes(graph: Graph) -> NodeSet {
  var living = graph.forward.starts.filled_rows()
  living.keep_only(graph.backward.starts.filled_rows())
  living
}

// Removes such nodes from `living`, in parallel rounds, since trimming one can strand another.
//
// It stops once a round gains little, and leaves the rest to later steps. Otherwise a long path
// would take a round for every two nodes.
pub fn trim(graph: Graph, edit living: NodeSet) {
  for _ in 0..most_rounds {
    before = living.count()
    with_way_out = probe.linked_to(graph.forward, living, living)
    living = probe.linked_to(graph.backward, living, with_way_out)
    if (before - living.count()) * least_share <= before { return }
  }
}
