// Works out which group each node is in. Each step takes whole groups out of the living nodes.
import parallel
import ./digraph { Graph, Node, max_nodes }
import ./giant
import ./leftovers
import ./nearby
import ./paths
import ./trim

// Returns the lowest node of each node's group.
pub fn group_names(graph: Graph) -> List<Node> {
  claim never panics
  claim paths.are_group_names(graph.forward, result)

  // A node that's trimmed keeps its own number as its name.
  var names = parallel.filled_by(graph.node_count(), node => u32(node))
  var living = trim.linked_nodes(graph)
  proof paths.paths_join(graph.forward)
  proof paths.groups_are_in_graph(graph.forward)
  nearby.trim_in_order(graph, edit living, edit names)
  giant.extract(graph, edit living, edit names)
  nearby.trim_enclosed(graph, edit living, edit names)
  spec untrimmed = living
  trim.trim(graph, edit living)
  proof paths.trimming_is_progress(graph.forward, untrimmed, living, names)
  leftovers.name_groups(graph, living, edit names)
  names
}
