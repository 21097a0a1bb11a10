// The order to work through a graph's groups in, and what to redo after a change.
import ./between { GroupLinks }
import ./digraph { Graph, Node }
import ./groups { Groups }

// A plan for working through a graph's groups, where a link from a to b means that a needs b. It
// keeps all that it needs, so it can outlive the graph and its groups.
//
// A method that takes a node answers for that node's group, so it takes a group's name or any other
// member. Like an index into a list, a node or a level that doesn't exist causes a panic.
pub type Plan { name_of: List<Node>, backward: GroupLinks }

// Makes the plan for a graph. `groups` has to be that graph's own.
pub fn Plan.of(graph: Graph, groups: Groups) -> Plan {
  partition = groups.partition
  if partition.name_of.size != graph.node_count() { panic("these groups are another graph's") }

  backward = GroupLinks.of(graph.backward, graph.forward, partition)
  Plan { name_of: partition.name_of, backward }
}

// The names of the other groups that link to a node's group, lowest first and each once.
pub fn Plan.sources(self, node: Node) -> [Node] { @backward.targets(@name_of[node]) }
