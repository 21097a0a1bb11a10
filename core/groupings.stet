// What it means for one group to link to another. These words and lemmas are only for claims.
import ./digraph { Node }
import ./node_set { has_node, is_rising }
import ./partition { Partition, is_naming, is_tangle }
import ./paths { is_graph, is_reverse }
import ./rows { Rows }

// The links of a graph of this many nodes, in one direction and in the other.
pub spec fn are_both_ways(along: Rows, against: Rows, node_count: Int) -> Bool {
  is_graph(along)
    and is_graph(against)
    and is_reverse(along, against)
    and along.row_count() == node_count
}

// A graph's links in one direction, and the name of each node's group.
pub spec data Grouping { links: Rows, name_of: List<Node> }

pub spec fn Grouping.of(links: Rows, partition: Partition) -> Grouping {
  Grouping { links, name_of: partition.name_of }
}

// A member of the group links to a node.
pub spec fn Grouping.leads(self, name: Int, node: Int) -> Bool {
  any member, own in @name_of { own == name and @links.leads(member, node) }
}

// A member of one group links to a member of another, or of the same one.
pub spec fn Grouping.joins(self, name: Int, other: Int) -> Bool {
  any node, own in @name_of { own == other and @leads(name, node) }
}

pub spec fn Grouping.targets(self, name: Int) -> [Node] {
  opaque
  node_set.nodes_where(0, @name_of.size, other => other != name and @joins(name, other))
}

pub spec fn Grouping.is_lone_knot(self, name: Int) -> Bool {
  @joins(name, name) and not is_tangle(@name_of, name)
}

pub spec fn Grouping.rows_of(self, names: [Node]) -> [Node] {
  names.flat_map(name => @targets(name))
}

pub proof fn targets_are_known(grouping: Grouping, name: Int, row: [Node]) {
  require is_naming(grouping.name_of) and is_rising(row)
  require every other: Int {
    has_node(row, other) == (other != name and grouping.joins(name, other))
  }

  claim row == grouping.targets(name)

  node_set.rising_list_is_known(
    row,
    0,
    grouping.name_of.size,
    other => other != name and grouping.joins(name, other),
  )
}

pub proof fn targets_are_rising(grouping: Grouping, name: Int) {
  require is_naming(grouping.name_of)
  claim is_rising(grouping.targets(name))
  claim every other: Int {
    has_node(grouping.targets(name), other) == (other != name and grouping.joins(name, other))
  }

  node_set.nodes_are_rising(
    0,
    grouping.name_of.size,
    other => other != name and grouping.joins(name, other),
  )
}

pub proof fn targets_are_few(grouping: Grouping, name: Int) {
  require is_naming(grouping.name_of)
  claim grouping.targets(name).size <= grouping.name_of.size

  targets_are_rising(grouping, name)
  node_set.rising_list_is_short(grouping.targets(name), grouping.name_of.size)
}
