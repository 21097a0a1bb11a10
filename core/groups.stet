// The answer for a graph, and the ways to read it.
import ./between { GroupLinks }
import ./cycles
import ./digraph { Graph, Node }
import ./naming
import ./partition { Partition }
import ./paths
import ./rows { Rows }

// A graph's strongly connected groups. Each is named by its lowest node.
//
// A method that takes a node answers for that node's group, so it takes a group's name or any other
// member. Like an index into a list, a node that isn't in the graph causes a panic.
pub type Groups { partition: Partition, cycles: Rows, knots: List<Node>, links: GroupLinks }

// Finds the groups of nodes that can all reach each other, on all cores.
pub fn Groups.of(graph: Graph) -> Groups {
  names = naming.group_names(graph)
  proof paths.names_are_groups(graph.forward, names)
  partition = Partition(names)
  links = GroupLinks.of(graph, partition)
  knots = links.self_linked.union(partition.tangles.set).list()
  Groups { cycles: cycles.example_cycles(graph, partition), partition, knots, links }
}

// Every group's name, lowest first.
pub fn Groups.names(self) -> [Node] { @partition.names }

// The name of a node's group, which is the lowest node in it.
pub fn Groups.group_of(self, node: Node) -> Node { @partition.name_of[node] }

// The position of a node's group in `names()`, for a table with an entry for each group.
pub fn Groups.index_of(self, node: Node) -> Size { @partition.name_numbers.of(@group_of(node)) }

// The nodes of a node's group, lowest first.
pub fn Groups.members(self, node: Node) -> [Node] { @partition.members(@group_of(node)) }

// The names of the groups that have a cycle, lowest first. Those are the groups of several nodes,
// and the lone nodes that link to themselves.
pub fn Groups.knots(self) -> [Node] { @knots }

// An example cycle in a node's group, which is empty if the group isn't a knot. Each of its nodes
// links to the next, and the last links to the first.
//
// It starts at the group's name, and is a shortest cycle through that node. A link from that node
// to itself only counts in a group of one, since it wouldn't show what ties a larger one together.
pub fn Groups.cycle(self, node: Node) -> [Node] {
  name = @group_of(node)
  if @partition.tangles.set.has(name) { return @cycles.row(@partition.tangles.of(name)) }
  if @links.self_linked.has(name) { @partition.alone(name) } else { [] }
}

// The graph between groups: the names of the other groups that a node's group links to, lowest
// first and each once. Following these never leads back to the same group.
pub fn Groups.targets(self, node: Node) -> [Node] {
  // Most callers pass a name. With a branch, the row's load needn't wait for the name's.
  if @group_of(node) == node { return @links.targets(node) }
  @links.targets(@group_of(node))
}

// The number of links in the graph between groups.
pub fn Groups.link_count(self) -> Size { @links.count }
