// Which nodes are in which group, arranged for lookups in both directions.
//
// Most groups are lone nodes, which need no list of members. A group of several is a *tangle*.
import parallel
import ./digraph { Link, Node }
import ./link_sort
import ./node_set { NodeSet, Numbering }
import ./rows { Rows }

// A tangle with more than about one part in this many of the nodes is a giant.
const giant_share = 8
const sample_size = 256

// A giant is too much work for one thread, so it's handled as a set.
pub data Giant { name: Node, nodes: NodeSet, members: List<Node> }

pub data Partition {
  name_of: List<Node>,
  names: List<Node>,
  name_numbers: Numbering,

  // The tangles' names. A tangle's number is its row in `tangle_members`, which is empty for a
  // giant.
  tangles: Numbering,
  tangle_members: Rows,
  giants: List<Giant>,

  // The nodes that aren't their group's name, apart from those in giants.
  renamed: NodeSet,
}

// `name_of` has the lowest node of each node's group.
pub fn Partition.new(take name_of: List<Node>) -> Partition {
  node_count = name_of.size
  named = NodeSet.matching(name_of, (node, name) => name == node)
  giants = giant_names(name_of).map(giant => {
    nodes = NodeSet.matching(name_of, (_, name) => name == giant)
    Giant { name: giant, nodes, members: nodes.list() }
  })

  var renamed = NodeSet.full(node_count).without(named)
  for giant in giants { renamed.remove_all(giant.nodes) }

  var tangled = renamed.image(name_of)
  listed = renamed.union(tangled).list()
  for giant in giants { tangled.add(giant.name) }

  tangles = Numbering(tangled)
  places = parallel.map(listed, node => Link { from: tangles.of(name_of[node]), to: node })
  tangle_members = link_sort.by_from(places, tangles.count(), node_count)
  Partition {
    names: named.list(),
    name_numbers: Numbering(named),
    name_of,
    tangles,
    tangle_members,
    giants,
    renamed,
  }
}

// Goes by a sample. Which tangles count as giants changes the time that it takes, and no answer.
fn giant_names(name_of: [Node]) -> List<Node> {
  count = min(name_of.size, sample_size)
  sample = List.filled_by(count, k => name_of[k * name_of.size / count]).sorted()
  sample
    .chunks_by(name => name)
    .filter(run => run.size > max(count / giant_share, 1))
    .map(run => run[0])
}

// The members of the group with this name, lowest first.
pub fn Partition.members(self, name: Node) -> [Node] {
  if not @tangles.set.has(name) { return @alone(name) }
  if @giants.first_where(giant => giant.name == name) is some(giant) { return giant.members }
  @tangle_members.row(@tangles.of(name))
}

// A list of just this name.
pub fn Partition.alone(self, name: Node) -> [Node] { @name_of[name..Int(name) + 1] }
