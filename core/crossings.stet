// Finds the lowest of the graph's own links behind each link between groups.
//
// Between two lone nodes there's no choice, and most groups are lone nodes. So this only keeps the
// links that lead into or out of a tangle.
import parallel
import ./batches
import ./digraph { Graph, Link, Node }
import ./groupings { Grouping }
import ./node_set { NodeSet, has_node }
import ./partition { Partition, is_named, is_tangle }

part proofs/crossings

// A link from the group named `source` to another, named `target`.
data Crossing { source: Node, target: Node, link: Link }

// There's a list for each batch of `1 << batch_bits` nodes, which has the crossings whose sources
// are in that batch. It's sorted by source and then target, and has one for each such pair.
pub type Crossings {
  // All the members of the tangles.
  tangled: NodeSet,
  lists: List<List<Crossing>>,
  batch_bits: Int where 0 <= it <= 48,
}

// The link is in the graph, and leads from one group to the other.
pub spec fn is_behind(grouping: Grouping, link: Link, source: Int, target: Int) -> Bool {
  source != target
    and grouping.links.leads(link.from, link.to)
    and is_named(grouping.name_of, link.from, source)
    and is_named(grouping.name_of, link.to, target)
}

pub spec fn is_no_higher(link: Link, other: Link) -> Bool {
  link.from < other.from or (link.from == other.from and link.to <= other.to)
}

// The answer is the lowest link from one group to the other, or none if there's no such link.
pub spec fn is_lowest(answer: Link?, grouping: Grouping, source: Int, target: Int) -> Bool {
  (if answer is some(found) { is_behind(grouping, found, source, target) } else { true })
    and every other: Link {
      if is_behind(grouping, other, source, target) {
        answer is some(link) and is_no_higher(link, other)
      }
    }
}

pub spec fn Crossings.holds(self, grouping: Grouping) -> Bool {
  size = 1 << @batch_bits
  are_tangled(@tangled, grouping.name_of)
    and @lists.size == grouping.name_of.size.ceil_div(size)
    and every k, list in @lists {
      is_list_for(list, grouping, k * size, min(k * size + size, grouping.name_of.size))
    }
}

pub fn Crossings.of(graph: Graph, partition: Partition) -> Crossings {
  proved require partition.name_of.size == graph.forward.row_count()
  claim result.holds(Grouping.of(graph.forward, partition))

  tangled = NodeSet.matching(partition.name_of, (_, name) => partition.tangles.set.has(name))
  lists = batches.map(
    graph.node_count(),
    (start, end) => list_batch(graph, partition, tangled, start, end),
  )
  Crossings { tangled, lists, batch_bits: batches.bits_for(graph.node_count()) }
}

// Whether any links between these nodes' groups are kept here.
pub inline fn Crossings.covers(self, from: Node, to: Node) -> Bool {
  @tangled.has(from) or @tangled.has(to)
}

// The lowest link from one group to another, if they're covered and there is one.
pub fn Crossings.lowest(self, source: Node, target: Node, grouping: ProofOnly<Grouping>) -> Link? {
  proved require @holds(grouping) and source < grouping.name_of.size
  proved require is_tangle(grouping.name_of, source) or is_tangle(grouping.name_of, target)
  claim never panics
  claim is_lowest(result, grouping, source, target)

  proof batch_is_found(self, grouping, source)
  list = @lists[Int(source) >> @batch_bits]
  found = try list.get(
    list.partition_point(crossing => (crossing.source, crossing.target) < (source, target))
  )
  if found.source == source and found.target == target { found.link } else { none }
}

fn list_batch(
  graph: Graph,
  partition: Partition,
  tangled: NodeSet,
  start: Size,
  end: Size,
) -> List<Crossing> {
  spec grouping = Grouping.of(graph.forward, partition)

  proved require partition.name_of.size == graph.forward.row_count()
    and are_tangled(tangled, partition.name_of)
  proved require start <= end and start % 64 == 0 and tangled.is_batch_end(end)
  claim is_list_for(result, grouping, start, end)

  var list = List<Crossing>(), own = List<Crossing>()
  names = partition.name_numbers.set.list_in(start, end)
  for k, name in names {
    invariant are_sorted(list) and are_real(list, grouping)
    invariant every done in names[..k] { has_lowest(list, grouping, done) }

    prove has_node(names, name) and is_named(partition.name_of, name, name)

    // The sets fit in the cache, so they rule out most links before a name has to be loaded.
    if not tangled.has(name) {
      gather(graph, partition, name, to => tangled.has(to), edit own)
    } else if partition.giants.first_where(giant => giant.name == name) is some(giant) {
      gather(graph, partition, name, to => not giant.nodes.has(to), edit own)
    } else {
      gather(graph, partition, name, _ => true, edit own)
    }

    spec gathered = own
    spec before = list
    parallel.sort_by_int(edit own, crossing => crossing.target)
    add_lowest(own, edit list)
    proof group_is_added(before, list, gathered, own, grouping, name)
  }

  list
}

// Lists the links that leave a group, and whose far ends are wanted.
inline fn gather(
  graph: Graph,
  partition: Partition,
  source: Node,
  is_wanted: pure fn(Node) -> Bool,
  edit found: List<Crossing>,
) {
  spec grouping = Grouping.of(graph.forward, partition)

  proved require partition.name_of.size == graph.forward.row_count()
    and is_named(partition.name_of, source, source)
  claim are_real(found, grouping) and every crossing in found { crossing.source == source }
  claim every link: Link {
    every target: Int {
      if is_behind(grouping, link, source, target) and is_wanted(link.to) { has_link(found, link) }
    }
  }

  found.clear()
  members = partition.members(source)
  for k, from in members {
    invariant are_real(found, grouping) and every crossing in found { crossing.source == source }
    invariant every link: Link {
      every target: Int {
        if is_behind(grouping, link, source, target)
            and has_node(members[..k], link.from)
            and is_wanted(link.to) {
          has_link(found, link)
        }
      }
    }

    prove has_node(members, from)
    spec before = found
    targets = graph.targets(from)
    for j, to in targets {
      invariant before.is_prefix_of(found)
      invariant are_real(found, grouping) and every crossing in found { crossing.source == source }
      invariant every done in targets[..j] {
        if is_wanted(done) and not is_named(partition.name_of, done, source) {
          has_link(found, Link { from, to: done })
        }
      }

      if not is_wanted(to) { continue }
      target = partition.name_of[to]
      if target != source {
        found.push(Crossing { source, target, link: Link { from, to } })
      }
    }
  }
}

// Adds the lowest of each run of crossings that have the same target.
inline fn add_lowest(found: [Crossing], edit list: List<Crossing>) {
  proved require found.sorted((a, b) => a.target < b.target)
  claim has_lowest_of(list, old list, found)

  for k, crossing in found {
    if k == 0 or crossing.target != found[k - 1].target {
      list.push(crossing)
    } else if is_lower(crossing.link, list[list.size - 1].link) {
      list[list.size - 1] = crossing
    }
  }
}

inline fn is_lower(link: Link, other: Link) -> Bool {
  (link.from, link.to) < (other.from, other.to)
}
