// Finds the lowest of the graph's own links behind each link between groups.
//
// Between two lone nodes there's no choice, and most groups are lone nodes. So this only keeps the
// links that lead into or out of a tangle.
import parallel
import ./batches
import ./digraph { Graph, Link, Node }
import ./node_set { NodeSet }
import ./partition { Partition }

// A link from the group named `source` to another, named `target`.
data Crossing { source: Node, target: Node, link: Link }

// There's a list for each batch of `1 << batch_bits` nodes, which has the crossings whose sources
// are in that batch. It's sorted by source and then target, and has one for each such pair.
pub type Crossings {
  // All the members of the tangles.
  tangled: NodeSet,
  lists: List<List<Crossing>>,
  batch_bits: Int where 0 <= it <= 48,
}

pub fn Crossings.of(graph: Graph, partition: Partition) -> Crossings {
  tangled = NodeSet.matching(partition.name_of, (_, name) => partition.tangles.set.has(name))
  lists = batches.map(
    graph.node_count(),
    (start, end) => list_batch(graph, partition, tangled, start, end),
  )
  Crossings { tangled, lists, batch_bits: batches.bits_for(graph.node_count()) }
}

// Whether any links between these nodes' groups are kept here.
pub inline fn Crossings.covers(self, from: Node, to: Node) -> Bool {
  @tangled.has(from) or @tangled.has(to)
}

// The lowest link from one group to another, if they're covered and there is one.
pub fn Crossings.lowest(self, source: Node, target: Node) -> Link? {
  list = @lists[Int(source) >> @batch_bits]
  found = try list.get(
    list.partition_point(crossing => (crossing.source, crossing.target) < (source, target))
  )
  if found.source == source and found.target == target { found.link } else { none }
}

fn list_batch(
  graph: Graph,
  partition: Partition,
  tangled: NodeSet,
  start: Size,
  end: Size,
) -> List<Crossing> {
  var list = List<Crossing>(), own = List<Crossing>()
  for name in partition.name_numbers.set.list_in(start, end) {
    // The sets fit in the cache, so they rule out most links before a name has to be loaded.
    if not tangled.has(name) {
      gather(graph, partition, name, to => tangled.has(to), edit own)
    } else if partition.giants.first_where(giant => giant.name == name) is some(giant) {
      gather(graph, partition, name, to => not giant.nodes.has(to), edit own)
    } else {
      gather(graph, partition, name, _ => true, edit own)
    }

    parallel.sort_by_int(edit own, crossing => crossing.target)
    add_lowest(own, edit list)
  }

  list
}

// Lists the links that leave a group, and whose far ends are wanted.
inline fn gather(
  graph: Graph,
  partition: Partition,
  source: Node,
  is_wanted: fn(Node) -> Bool,
  edit found: List<Crossing>,
) {
  found.clear()
  for from in partition.members(source) {
    for to in graph.targets(from) {
      if not is_wanted(to) { continue }
      target = partition.name_of[to]
      if target != source {
        found.push(Crossing { source, target, link: Link { from, to } })
      }
    }
  }
}

// Adds the lowest of each run of crossings that have the same target.
inline fn add_lowest(found: [Crossing], edit list: List<Crossing>) {
  for k, crossing in found {
    if k == 0 or crossing.target != found[k - 1].target {
      list.push(crossing)
    } else if is_lower(crossing.link, list[list.size - 1].link) {
      list[list.size - 1] = crossing
    }
  }
}

inline fn is_lower(link: Link, other: Link) -> Bool {
  (link.from, link.to) < (other.from, other.to)
}
