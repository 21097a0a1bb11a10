// The answer for a graph, and the steps that find it.
import ./digraph { Graph, Node }
import ./naming

// A graph's strongly connected groups. Each is named by its lowest node.
pub type Groups { name_of: List<Node> }

// Finds the groups of nodes that can all reach each other.
pub fn Groups.of(graph: Graph) -> Groups { Groups { name_of: naming.group_names(graph) } }

// The name of a node's group, which is the lowest node in it.
pub fn Groups.group_of(self, node: Node) -> Node { @name_of[node] }
