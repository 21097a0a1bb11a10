// The answer for a graph, and the ways to read it.
import ./between { GroupLinks }
import ./cycles
import ./digraph { Graph, Node, Walk }
import ./groupings { Grouping }
import ./naming
import ./node_set { has_node, is_rising }
import ./partition { Partition, is_named, is_tangle }
import ./paths { are_group_names, reaches, reaches_in }
import ./rows { Rows }

part proofs/groups

// A graph's strongly connected groups. Each is named by its lowest node.
//
// A method that takes a node answers for that node's group, so it takes a group's name or any other
// member. Like an index into a list, a node that isn't in the graph causes a panic.
pub type Groups {
  internal readonly partition: Partition,
  cycles: Rows,
  knots: List<Node>,
  internal readonly links: GroupLinks,
}

spec fn Groups.answers_for(self, node: Node) -> Bool {
  @group_of(node) returns _
    and @index_of(node) returns _
    and @members(node) returns _
    and @cycle(node) returns _
    and @targets(node) returns _
}

// Finds the groups of nodes that can all reach each other, on all cores.
pub fn Groups.of(graph: Graph) -> Groups {
  spec nodes = all_nodes(graph)

  claim never panics
  claim terminates

  // A plan only needs groups that fit, but says more of those that are its graph's own.
  claim result.is_answer_for(graph)

  // Each of its methods answers for every node of the graph.
  claim every node in nodes { result.answers_for(node) }

  // Two nodes share a group exactly when each can reach the other.
  claim every a in nodes {
    every b in nodes {
      (result.group_of(a) == result.group_of(b)) == (graph.reaches(a, b) and graph.reaches(b, a))
    }
  }

  // A group's name is in the group, and no member is lower.
  claim every node in nodes {
    name = result.group_of(node)
    name <= node and result.group_of(name) == name
  }

  // The names and each group's members are all listed, lowest first.
  claim is_rising(result.names()) and every node: Node {
    has_node(result.names(), node) == (node < graph.node_count() and result.group_of(node) == node)
  }

  claim every node in nodes {
    result.names().get(result.index_of(node)) == result.group_of(node)
  }

  claim every node in nodes {
    is_rising(result.members(node)) and every other: Node {
      has_node(result.members(node), other)
        == (other < graph.node_count() and result.group_of(other) == result.group_of(node))
    }
  }

  // The knots are the groups that have several nodes, or one that links to itself.
  claim is_rising(result.knots()) and every name: Node {
    has_node(result.knots(), name)
      == (has_node(result.names(), name)
        and (result.members(name).size > 1 or graph.has_link(name, name)))
  }

  // Each knot has a cycle, and no other group does. It can be walked, and stays in the group.
  claim every node in nodes {
    (name, cycle) = (result.group_of(node), result.cycle(node))
    (cycle.size > 0) == has_node(result.knots(), name) and every k, from in cycle {
      graph.has_link(from, cycle.get(k + 1) else cycle[0])
        and (from == name) == (k == 0)
        and result.group_of(from) == name
    }
  }

  // It's only a link to itself in a group of one, and no other way out and back is shorter.
  claim every node in nodes {
    result.members(node).size == 1 or result.cycle(node).size > 1
  }

  claim every node in nodes {
    name = result.group_of(node)
    every walk: Walk {
      every last: Int {
        if graph.has_walk(walk, name, last) and last != name and graph.has_link(last, name) {
          result.cycle(node).size <= walk.nodes.size
        }
      }
    }
  }

  // A group's targets are the other groups that its members link to, lowest first and each once.
  claim every node in nodes {
    name = result.group_of(node)
    is_rising(result.targets(node)) and every target: Node {
      has_node(result.targets(node), target)
        == (target != name and any from in nodes {
          any to in nodes {
            result.group_of(from) == name
              and graph.has_link(from, to)
              and result.group_of(to) == target
          }
        })
    }
  }

  claim result.link_count() == result.names().sum(name => result.targets(name).size)

  // There's never a way back from a target, so the links between groups have no cycles.
  claim every node in nodes {
    every target in result.targets(node) {
      graph.reaches(node, target) and not graph.reaches(target, node)
    }
  }

  names = naming.group_names(graph)
  proof paths.names_are_groups(graph.forward, names)
  partition = Partition(names, graph.all_sources())
  links = GroupLinks.of(graph.forward, graph.backward, partition)
  knots = links.self_linked.union(partition.tangles.set).list()
  groups = Groups { cycles: cycles.example_cycles(graph, partition), partition, knots, links }
  prove groups.is_answer_for(graph)
  prove every node in nodes { groups.answers_for(node) } by { methods_return(graph, groups, node) }
  prove every name in groups.names() { groups.targets(name) returns _ } by {
    prove has_node(groups.names(), name)
    methods_return(graph, groups, name)
  }

  prove every name: Node {
    every target: Node {
      groups.grouping(graph).joins(name, target) == any from in nodes {
        any to in nodes {
          groups.group_of(from) == name
            and graph.has_link(from, to)
            and groups.group_of(to) == target
        }
      }
    }
  } by {
    joins_are_links(graph, groups, name, target)
  }

  proof links_are_counted(graph, groups)
  proof groups_are_right(graph, groups)
  proof lists_are_right(graph, groups)
  proof knots_are_right(graph, groups)
  proof cycles_are_right(graph, groups)
  proof cycles_are_shortest(graph, groups)
  proof targets_are_right(graph, groups)
  proof targets_never_lead_back(graph, groups)
  groups
}

// Every group's name, lowest first.
pub fn Groups.names(self) -> [Node] { @partition.names }

// The name of a node's group, which is the lowest node in it.
pub fn Groups.group_of(self, node: Node) -> Node { @partition.name_of[node] }

// The position of a node's group in `names()`, for a table with an entry for each group.
pub fn Groups.index_of(self, node: Node) -> Size { @partition.name_numbers.of(@group_of(node)) }

// The nodes of a node's group, lowest first.
pub fn Groups.members(self, node: Node) -> [Node] { @partition.members(@group_of(node)) }

// The names of the groups that have a cycle, lowest first. Those are the groups of several nodes,
// and the lone nodes that link to themselves.
pub fn Groups.knots(self) -> [Node] { @knots }

// An example cycle in a node's group, which is empty if the group isn't a knot. Each of its nodes
// links to the next, and the last links to the first.
//
// It starts at the group's name, and is a shortest cycle through that node. A link from that node
// to itself only counts in a group of one, since it wouldn't show what ties a larger one together.
pub fn Groups.cycle(self, node: Node) -> [Node] {
  name = @group_of(node)
  if @partition.tangles.set.has(name) { return @cycles.row(@partition.tangles.of(name)) }
  if @links.self_linked.has(name) { @partition.alone(name) } else { [] }
}

// The graph between groups: the names of the other groups that a node's group links to, lowest
// first and each once. Following these never leads back to the same group.
pub fn Groups.targets(self, node: Node) -> [Node] {
  // Most callers pass a name. With a branch, the row's load needn't wait for the name's.
  if @group_of(node) == node { return @links.row(node) }
  @links.row(@group_of(node))
}

// The number of links in the graph between groups.
pub fn Groups.link_count(self) -> Size { @links.count }
