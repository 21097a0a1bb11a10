// Trims whole groups that lie within one batch of nearby nodes. Each batch is a task of its own.
//
// Nodes are often numbered in a way that keeps small knots together, such as by site or by age. So
// this usually leaves little for the islands, which cost far more to find.
import masks
import parallel
import ./batches
import ./digraph { Graph, Node }
import ./node_set { NodeSet }
import ./rows { Rows }
import ./tarjan { Search }

// Trims the groups that have no way out of their batch, and then those that have no way in.
pub fn trim_enclosed(graph: Graph, edit living: NodeSet, edit names: [Node]) {
  trim_batches(graph.forward, edit living, edit names, _ => none)
  trim_batches(graph.backward, edit living, edit names, _ => none)
}

// Links mostly fall if at most one rises to a later batch for this many that fall to an earlier
// one.
const falling_share = 8

// Finding the rising links reads them all, which isn't worth it for less than this share of nodes.
const least_living_share = 16

// If links mostly lead to older nodes, or mostly to newer ones, this trims the groups that have no
// way back into their batch. In a graph of dependencies, that's nearly all of them.
pub fn trim_in_order(graph: Graph, edit living: NodeSet, edit names: [Node]) {
  trim_falling(graph.forward, edit living, edit names)
  trim_falling(graph.backward, edit living, edit names)
}

fn trim_falling(links: Rows, edit living: NodeSet, edit names: [Node]) {
  if living.count() * least_living_share <= links.count() or not mostly_falls(links, living) {
    return
  }

  size = batches.size_for(links.count())
  rises = batches.map(links.count(), (start, end) => rising_from(links, start, end, size))
  trim_batches(links, edit living, edit names, k => {
    if k == 0 { return [] }

    // A link from further back could land in this batch, or leap over it.
    if rises[..k].any(rise => rise.highest >= k * size and rise.highest >= rise.next_end) {
      return none
    }

    rises[k - 1].entries[..]
  })
}

fn mostly_falls(links: Rows, living: NodeSet) -> Bool {
  size = batches.size_for(links.count())
  var rising = 0, falling = 0
  living.each_sampled(node => {
    start = Int(node) & ~(size - 1)
    for target in links.row(node).first_items(16) {
      rising += Int(target >= start + size)
      falling += Int(target < start)
    }
  })

  // Where hardly any links leave their batches, the sample says nothing, and it's worth a try.
  (rising - falling_share) * falling_share <= falling
}

// A batch's links to later ones. `entries` are their targets in the next, which ends at `next_end`.
type Rise { entries: List<Node>, highest: Node, next_end: Int }

simd fn rising_from(links: Rows, start: Int, end: Int, size: Size) -> Rise {
  var rise = Rise { entries: [], highest: 0, next_end: end + size }
  for targets in links.items[links.starts.at(start)..links.starts.at(end)].chunks(256) {
    var highest: Node = 0
    for target in targets { highest = max(highest, target) }
    if highest < end { continue }

    rise.highest = max(rise.highest, highest)
    for target in targets {
      if end <= target < rise.next_end { rise.entries.push(target) }
    }
  }

  rise
}

// `entries_of(k)` has all of batch k's nodes that an earlier batch links to. It's none if they
// aren't known, or if a link leaps over the batch.
inline fn trim_batches(
  links: Rows,
  edit living: NodeSet,
  edit names: [Node],
  entries_of: pure fn(Int) -> [Node]?,
) {
  size = batches.size_for(names.size)
  var left = NodeSet.empty(names.size)
  edit words = left.words[..]
  parallel.each_index(names.size.ceil_div(size), k => {
    trim_batch(
      links,
      living,
      u32(k * size),
      entries_of(k),
      edit names.chunk_up_to(k, size),
      edit words.chunk_up_to(k, size / 64),
    )
  })

  living = left
}

// `names` and `left` are the batch's own, and `left` gets a bit for each node that's still living.
fn trim_batch(
  links: Rows,
  living: NodeSet,
  first: Node,
  entries: [Node]?,
  edit names: [Node],
  edit left: [u64],
) {
  proved require first % 64 == 0

  var nodes = living.list_in(first, Int(first) + names.size)
  if nodes.is_empty() { return }

  var search = Search(first, names.size, nodes)
  if entries is some(known)
      and reached_from(links, living, first, names.size, known) is some(entered) {
    for node in entered {
      search.skip(node)
      node_set.mark(edit left, node - first)
    }

    search_falling(links, living, first, nodes, edit search, edit names)
  } else {
    search_enclosed(links, living, nodes, edit search, edit names)
  }

  for node in search.unnamed() { node_set.mark(edit left, node - first) }
}

// The living nodes that the entries reach within their batch. It's none if they also reach a later
// batch, which is as good as a link that leaps over this one.
fn reached_from(
  links: Rows,
  living: NodeSet,
  first: Node,
  size: Size,
  entries: [Node],
) -> List<Node>? {
  var seen = NodeSet.empty(size), reached = List<Node>(), targets = entries, done = 0
  loop {
    for target in targets {
      if target < first or not living.has(target) { continue }
      if target - first >= size { return none }
      if not seen.has(target - first) {
        seen.add(target - first)
        reached.push(target)
      }
    }

    targets = links.row(reached.get(done) else return reached)
    done += 1
  }
}

simd fn search_enclosed(
  links: Rows,
  living: NodeSet,
  nodes: [Node],
  edit search: Search,
  edit names: [Node],
) {
  for k, root in nodes {
    links.prefetch_ahead(nodes, k)
    if not search.has_seen(root) {
      search.run(links, root, 0, edit names, target => living.has(target))
    }
  }
}

// A cycle that falls out of the batch can only come back by an entry. So for the nodes that no
// entry reaches, only a link to a later batch is a way out.
simd fn search_falling(
  links: Rows,
  living: NodeSet,
  first: Node,
  nodes: [Node],
  edit search: Search,
  edit names: [Node],
) {
  for root in nodes {
    if search.has_seen(root) { continue }

    // Until the search gives up on one, all the nodes below the root are closed.
    floor = if search.unnamed().is_empty() { root } else { first }
    if floor == root and only_falls(links, root) {
      search.skip(root)
    } else {
      search.run(links, root, floor, edit names, target => living.has(target))
    }
  }
}

inline fn only_falls(links: Rows, node: Node) -> Bool {
  start = links.starts.at(node)
  size = links.starts.at(Int(node) + 1) - start
  if not 0 <= size <= 16 or start + 16 > links.items.size {
    return links.row(node).all(target => target <= node)
  }

  // This reads on into the next rows, to be spared a loop whose end can't be predicted.
  targets = links.items[start..start + 16]
  u32(masks.bitmask_x16(k => targets[k] > node)) & ((u32(1) << size) - 1) == 0
}
