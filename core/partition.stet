// Which nodes are in which group, arranged for lookups in both directions.
//
// Most groups are lone nodes, which need no list of members. A group of several is a *tangle*.
import parallel
import ./digraph { Link, Node, max_nodes }
import ./link_sort
import ./node_set { NodeSet, Numbering, count_of, has_node, is_rising, rank }
import ./rows { Rows }

// A tangle with more than about one part in this many of all the nodes, or of all the links, is a
// `Giant`, whichever step found it. The giants that giant.stet looks for are a share of just the
// nodes that are still living, and nothing here depends on those.
const giant_share_of_graph = 8
const sample_size = 256

// A giant is too much work for one thread, so it's handled as a set.
pub data Giant { name: Node, nodes: NodeSet, members: List<Node> }

pub type Partition {
  pub readonly name_of: List<Node>,
  pub readonly names: List<Node>,
  pub readonly name_numbers: Numbering,

  // The tangles' names. A tangle's number is its row in `tangle_members`, which is empty for a
  // giant.
  pub readonly tangles: Numbering,
  pub readonly tangle_members: Rows,
  pub readonly giants: List<Giant>,

  // The nodes that aren't their group's name, apart from those in giants.
  pub readonly renamed: NodeSet,
}
  claim is_naming(@name_of) and are_giants(@giants, @name_of)
  claim is_set_of_names(@name_numbers.set, @name_of) and @name_numbers.set.is_listed_in(@names)
  claim are_tangles(@tangles.set, @name_of) and are_renamed(@renamed, @giants, @name_of)
  claim are_tangle_members(@tangle_members, @tangles.set, @giants, @name_of)
  claim is_table(@tangle_members, count_of(@tangles.set.words), @name_of.size)

pub spec fn is_named(name_of: [Node], node: Int, name: Int) -> Bool {
  name_of.get(node) is some(own) and own == name
}

// Each node's name is no higher than it, and is its own name.
pub spec fn is_naming(name_of: [Node]) -> Bool {
  name_of.size <= max_nodes
    and every node, name in name_of { name <= node and name_of[name] == name }
}

pub spec fn is_tangle(name_of: [Node], name: Int) -> Bool {
  any node, own in name_of { own == name and node != name }
}

pub spec fn are_members(members: [Node], name_of: [Node], name: Int) -> Bool {
  is_rising(members)
    and every node: Int { has_node(members, node) == is_named(name_of, node, name) }
}

pub spec fn is_set_of(members: NodeSet, name_of: [Node], name: Int) -> Bool {
  members.is_over(name_of.size)
    and every node: Int { members.holds(node) == is_named(name_of, node, name) }
}

pub spec fn is_giant(giants: [Giant], name: Int) -> Bool {
  any giant in giants { giant.name == name }
}

pub spec fn are_giants(giants: [Giant], name_of: [Node]) -> Bool {
  every giant in giants {
    is_tangle(name_of, giant.name)
      and are_members(giant.members, name_of, giant.name)
      and is_set_of(giant.nodes, name_of, giant.name)
  }
}

// It has just the nodes that are their own names.
pub spec fn is_set_of_names(set: NodeSet, name_of: [Node]) -> Bool {
  set.is_over(name_of.size) and every node, name in name_of { set.holds(node) == (name == node) }
}

pub spec fn are_tangles(set: NodeSet, name_of: [Node]) -> Bool {
  set.is_over(name_of.size) and every name: Int { set.holds(name) == is_tangle(name_of, name) }
}

pub spec fn are_renamed(set: NodeSet, giants: [Giant], name_of: [Node]) -> Bool {
  set.is_over(name_of.size) and every node, name in name_of {
    set.holds(node) == (name != node and not is_giant(giants, name))
  }
}

pub spec fn are_tangle_members(
  members: Rows,
  tangles: NodeSet,
  giants: [Giant],
  name_of: [Node],
) -> Bool {
  every name in 0..name_of.size {
    listed = members.listed(rank(tangles.words, name))
    if tangles.holds(name) {
      members.has_row(rank(tangles.words, name))
        and if is_giant(giants, name) {
          listed.size == 0
        } else {
          are_members(listed, name_of, name)
        }
    }
  }
}

// It has this many rows, and only nodes in them.
pub spec fn is_table(members: Rows, row_count: Int, node_count: Int) -> Bool {
  members.row_count() == row_count
    and members.starts.value(0) == 0
    and (every row in 0..row_count { members.has_row(row) })
    and every member in members.items { member < node_count }
}

// `name_of` has the lowest node of each node's group, and `sources` has the node that each link
// leaves.
pub fn Partition.new(take name_of: List<Node>, sources: [Node]) -> Partition {
  proved require is_naming(name_of) and every source in sources { source < name_of.size }
  claim never panics
  claim result.name_of == name_of

  named = NodeSet.matching(name_of, (node, name) => name == node)
  giants = find_giants(name_of, sources)
  renamed = find_renamed(name_of, named, giants)

  var tangled = renamed.image(name_of)
  listed = renamed.union(tangled).list()
  for k, giant in giants {
    invariant tangled.node_count == name_of.size and tangled.words.size == renamed.words.size
    invariant every name: Int {
      tangled.holds(name)
        == (renamed.has_entry(name_of, name, 0, name_of.size) or is_giant(giants[..k], name))
    }

    tangled.add(giant.name)
  }

  prove are_tangles(tangled, name_of)
  tangles = Numbering(tangled)
  tangle_members = list_members(name_of, tangles, listed, proof_only(giants))
  Partition {
    names: named.list(),
    name_numbers: Numbering(named),
    name_of,
    tangles,
    tangle_members,
    giants,
    renamed,
  }
}

fn find_giants(name_of: [Node], sources: [Node]) -> List<Giant> {
  proved require is_naming(name_of) and every source in sources { source < name_of.size }
  claim are_giants(result, name_of)

  var giants = List<Giant>()
  for giant in large_groups(name_of, sources) {
    nodes = NodeSet.matching(name_of, (_, name) => name == giant)
    members = nodes.list()
    if members.size > 1 {
      prove has_node(members, members[0]) and has_node(members, members[1])
      giants.push(Giant { name: giant, nodes, members })
    }
  }

  giants
}

fn find_renamed(name_of: [Node], named: NodeSet, giants: [Giant]) -> NodeSet {
  proved require is_set_of_names(named, name_of) and are_giants(giants, name_of)
  claim are_renamed(result, giants, name_of)

  var renamed = NodeSet.full(name_of.size).without(named)
  for k, giant in giants {
    invariant are_renamed(renamed, giants[..k], name_of)

    renamed.remove_all(giant.nodes)
  }

  renamed
}

// `listed` has the members of all the tangles but the giants.
fn list_members(
  name_of: [Node],
  tangles: Numbering,
  listed: [Node],
  giants: ProofOnly<List<Giant>>,
) -> Rows {
  proved require is_naming(name_of) and are_tangles(tangles.set, name_of) and is_rising(listed)
  proved require every node: Int {
    has_node(listed, node)
      == (name_of.get(node) is some(name)
        and tangles.set.holds(name)
        and not is_giant(giants, name))
  }

  claim are_tangle_members(result, tangles.set, giants, name_of)
  claim is_table(result, count_of(tangles.set.words), name_of.size)

  prove every node in listed { has_node(listed, node) }
  proof node_set.ranks_differ(tangles.set.words)
  proof node_set.count_is_last_rank(tangles.set)
  places = parallel.map(listed, node => Link { from: tangles.of(name_of[node]), to: node })
  members = link_sort.by_from(places, tangles.count(), name_of.size)
  proof link_sort.items_are_values(members, places, tangles.count(), name_of.size)
  prove every name in 0..name_of.size {
    row = members.listed(rank(tangles.set.words, name))
    if tangles.set.holds(name) {
      is_rising(row) and every node: Int {
        has_node(row, node) == (is_named(name_of, node, name) and not is_giant(giants, name))
      }
    }
  } by {
    link_sort.rows_keep_order(places, rank(tangles.set.words, name))
  }

  prove every row in 0..members.row_count() {
    members.listed(row).size == 0 or members.leads(row, members.listed(row)[0])
  }

  members
}

// Goes by samples. Which tangles count as giants changes the time that it takes, and no answer.
fn large_groups(name_of: [Node], sources: [Node]) -> List<Node> {
  proved require every source in sources { source < name_of.size }

  var names = common_names(name_of.size, node => name_of[node])
  for name in common_names(sources.size, link => name_of[sources[link]]) { names.push_unique(name) }
  names
}

// The names that make up a giant's share of `name_at(0)` to `name_at(size - 1)`.
inline fn common_names(size: Size, name_at: fn(Int) -> Node) -> List<Node> {
  count = min(size, sample_size)
  sample = List.filled_by(count, k => name_at(k * size / count)).sorted()
  sample
    .chunks_by(name => name)
    .filter(run => run.size > max(count / giant_share_of_graph, 1))
    .map(run => run[0])
}

// The members of the group with this name, lowest first.
pub fn Partition.members(self, name: Node) -> [Node] {
  proved require name < @name_of.size
  claim never panics
  claim if is_named(@name_of, name, name) { are_members(result, @name_of, name) }

  if not @tangles.set.has(name) { return @alone(name) }
  if @giants.first_where(giant => giant.name == name) is some(giant) { return giant.members }
  @tangle_members.row(@tangles.of(name))
}

// A list of just this name.
pub fn Partition.alone(self, name: Node) -> [Node] { @name_of[name..Int(name) + 1] }
