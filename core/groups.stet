// The answer for a graph, and the ways to read it.
import ./digraph { Graph, Node }
import ./naming
import ./partition { Partition }

// A graph's strongly connected groups. Each is named by its lowest node.
//
// A method that takes a node answers for that node's group, so it takes a group's name or any other
// member. Like an index into a list, a node that isn't in the graph causes a panic.
pub type Groups { partition: Partition }

// Finds the groups of nodes that can all reach each other, on all cores.
pub fn Groups.of(graph: Graph) -> Groups {
  partition = Partition(naming.group_names(graph))
  Groups { partition }
}

// Every group's name, lowest first.
pub fn Groups.names(self) -> [Node] { @partition.names }

// The name of a node's group, which is the lowest node in it.
pub fn Groups.group_of(self, node: Node) -> Node { @partition.name_of[node] }

// The position of a node's group in `names()`, for a table with an entry for each group.
pub fn Groups.index_of(self, node: Node) -> Size { @partition.index_of(node) }

// The nodes of a node's group, lowest first.
pub fn Groups.members(self, node: Node) -> [Node] { @partition.members.row(@index_of(node)) }
