// Trims whole groups that lie within one batch of nearby nodes. Each batch is a task of its own.
//
// Nodes are often numbered in a way that keeps small knots together, such as by site or by age. So
// this usually leaves little for the islands, which cost far more to find.
import masks
import parallel
import ./batches
import ./digraph { Graph, Node }
import ./node_set { NodeSet, count_of, has_node, is_in }
import ./paths { are_together, is_alone, is_graph, is_name_of, is_progress, is_whole }
import ./rows { Rows }
import ./tarjan { Search }

part proofs/nearby

// Trims the groups that have no way out of their batch, and then those that have no way in.
pub fn trim_enclosed(graph: Graph, edit living: NodeSet, edit names: [Node]) {
  proved require is_progress(graph.forward, living, names)
  claim never panics
  claim is_progress(graph.forward, living, names)

  proof paths.paths_turn_round(graph.forward, graph.backward)
  trim_batches(graph.forward, [], edit living, edit names)
  trim_batches(graph.backward, [], edit living, edit names)
}

// Links mostly fall if at most one rises to a later batch for this many that fall to an earlier
// one.
const falling_share = 8

// Finding the rising links reads them all, which isn't worth it for less than this share of nodes.
const least_living_share = 256

// If links mostly lead to older nodes, or mostly to newer ones, this trims the groups that have no
// way back into their batch. In a graph of dependencies, that's nearly all of them.
pub fn trim_in_order(graph: Graph, edit living: NodeSet, edit names: [Node]) {
  proved require is_progress(graph.forward, living, names)
  claim never panics
  claim is_progress(graph.forward, living, names)

  proof paths.paths_turn_round(graph.forward, graph.backward)
  trim_falling(graph.forward, edit living, edit names)
  trim_falling(graph.backward, edit living, edit names)
}

fn trim_falling(links: Rows, edit living: NodeSet, edit names: [Node]) {
  proved require is_graph(links) and is_progress(links, living, names)
  claim is_progress(links, living, names)

  if living.count() * least_living_share <= links.count() or not mostly_falls(links, living) {
    return
  }

  size = batches.size_for(links.count())
  rises = batches.map(links.count(), (start, end) => rising_from(links, start, end, size))
  trim_batches(links, rises, edit living, edit names)
}

// All of batch k's nodes that an earlier batch links to. It's none if they aren't known, or if a
// link leaps over the batch.
fn entries_of(rises: [Rise], k: Size, size: Size) -> [Node]? {
  proved require (rises.is_empty() or k <= rises.size) and k * size <= 1 << 32
  claim if result is some(entries) {
    rises.size > 0
      and (k == 0 or (is_never_leapt(rises, k, size) and entries == rises[k - 1].entries))
  }

  if rises.is_empty() { return none }
  if k == 0 { return [] }

  // A link from further back could land in this batch, or leap over it.
  if rises[..k].any(rise => rise.highest >= k * size and rise.highest >= rise.next_end) {
    return none
  }

  rises[k - 1].entries[..]
}

fn mostly_falls(links: Rows, living: NodeSet) -> Bool {
  proved require is_graph(links) and living.is_over(links.row_count())

  size = batches.size_for(links.count())
  var rising: u32 = 0, falling: u32 = 0
  living.each_sampled(node => {
    start = Int(node) & ~(size - 1)
    for target in links.row(node).first_items(16) {
      rising = rising.saturating_add(u32(target >= start + size))
      falling = falling.saturating_add(u32(target < start))
    }
  })

  // Where hardly any links leave their batches, the sample says nothing, and it's worth a try.
  (Int(rising) - falling_share) * falling_share <= falling
}

// A batch's links to later ones. `entries` are their targets in the next, which ends at `next_end`.
type Rise { entries: List<Node>, highest: Node, next_end: Int }

simd fn rising_from(links: Rows, start: Size, end: Size, size: Size) -> Rise {
  proved require is_graph(links) and start < end <= links.row_count()
  claim result.next_end == end + size and result.describes(links, start, end)

  proof paths.rows_hold_nodes(links, start, end)
  var rise = Rise { entries: [], highest: 0, next_end: end + size }
  all = links.items[links.starts.at(start)..links.starts.at(end)]
  for number in 0..all.size.ceil_div(256) {
    invariant rise.next_end == end + size
      and every i in 0..min(256 * number, all.size) { rise.notes(all[i], end) }
    invariant every entry in rise.entries { entry < links.row_count() }

    targets = all.chunk_up_to(number, 256)
    var highest: Node = 0
    for target in targets { highest = max(highest, target) }
    prove every target in targets { target <= highest }
    if highest < end { continue }

    rise.highest = max(rise.highest, highest)
    for target in targets {
      if end <= target < rise.next_end { rise.entries.push(target) }
    }
  }

  rise
}

// `rises` has one for each batch, or else is empty.
fn trim_batches(links: Rows, rises: [Rise], edit living: NodeSet, edit names: [Node]) {
  proved require is_graph(links) and is_progress(links, living, names)
  proved require rises.is_empty()
    or (rises.size == names.size.ceil_div(batches.size_for(names.size))
      and are_rises(rises, links, batches.size_for(names.size)))
  claim is_progress(links, living, names)

  size = batches.size_for(names.size)
  batch_words = size / 64
  var left = NodeSet.empty(names.size)
  edit words = left.words[..]
  parallel.each_index(names.size.ceil_div(size), k => {
    invariant is_trimmed_up_to(links, living, old names, names, words, min(k * size, names.size))

    spec old_names = names
    spec old_words = words
    proof if rises.size > 0 and k > 0 and is_never_leapt(rises, k, size) {
      only_last_batch_enters(rises, links, size, k)
    }

    prove k * size == 64 * (k * batch_words)
    trim_batch(
      links,
      living,
      u32(k * size),
      entries_of(rises, k, size),
      edit names.chunk_up_to(k, size),
      edit words.chunk_up_to(k, batch_words),
    )
    proof batch_is_added(
      links,
      living,
      old names,
      old_names,
      old_words,
      names,
      words,
      k * batch_words,
      batch_words,
    )
  })

  proof paths.paths_join(links)
  living = left
}

// `names` and `left` are the batch's own, and `left` gets a bit for each node that's still living.
fn trim_batch(
  links: Rows,
  living: NodeSet,
  first: Node,
  entries: [Node]?,
  edit names: [Node],
  edit left: [u64],
) {
  proved require is_graph(links) and living.is_over(links.row_count()) and is_whole(links, living)
  proved require first % 64 == 0 and living.is_batch_end(first + names.size)
  proved require names.size <= 64 * left.size
  proved require if entries is some(known) { are_entries(known, links, first) }
  claim is_batch_trimmed(links, living, first, old names, names, left)

  left.fill(0)
  nodes = living.list_in(first, Int(first) + names.size)
  if nodes.is_empty() { return }

  prove every node in nodes { has_node(nodes, node) }
  var search = Search(first, names.size, nodes)
  if entries is some(known)
      and reached_from(links, living, first, names.size, known) is some(entered) {
    set_aside(entered, edit search, edit left)
    proof fence_holds_groups(links, living, first, names.size, entered)
    spec start = search
    search_falling(links, living, nodes, edit search, edit names)
    spec aside = left
    mark_left(search.unnamed(), first, edit left)
    proof batch_is_trimmed(links, living, start, search, old names, names, aside, left)
  } else {
    spec start = search
    search_enclosed(links, living, nodes, edit search, edit names)
    spec aside = left
    mark_left(search.unnamed(), first, edit left)
    proof batch_is_trimmed(links, living, start, search, old names, names, aside, left)
  }
}

// Takes these nodes out of a search that has yet to start, and leaves them living.
fn set_aside(nodes: [Node], edit search: Search, edit left: [u64]) {
  proved require search.is_at_rest() and search.unnamed().is_empty()
  proved require search.ranks.size <= 64 * left.size and every node in nodes { search.covers(node) }
  claim search.is_at_rest()
    and search.first == old search.first
    and search.ranks.size == old search.ranks.size
  claim every node: Int {
    search.is_closed(node) == ((old search).is_closed(node) or has_node(nodes, node))
  }

  claim every k: Int {
    is_in(left, k) == (is_in(old left, k) or has_node(nodes, search.first + k))
  }

  for node in nodes { search.skip(node) }

  mark_left(nodes, search.first, edit left)
}

fn mark_left(nodes: [Node], first: Node, edit left: [u64]) {
  proved require every node in nodes { first <= node < first + 64 * left.size }
  claim every k: Int {
    is_in(left, k) == (is_in(old left, k) or has_node(nodes, first + k))
  }

  for node in nodes { node_set.mark(edit left, node - first) }
}

// The living nodes that the entries reach within their batch. It's none if they also reach a later
// batch, which is as good as a link that leaps over this one.
fn reached_from(
  links: Rows,
  living: NodeSet,
  first: Node,
  size: Size,
  entries: [Node],
) -> List<Node>? {
  proved require is_graph(links)
    and living.is_over(links.row_count())
    and are_entries(entries, links, first)
  claim if result is some(entered) { is_fenced(links, living, first, size, entered) }

  var seen = NodeSet.empty(size), reached = List<Node>(), done: Size = 0
  if not add_unseen(entries, living, first, size, edit seen, edit reached) { return none }
  while done < reached.size {
    invariant is_list_of(reached, seen, living, first, size)
      and has_all(reached, entries, living, first)
    invariant every k in 0..min(done, reached.size) {
      has_all(reached, links.listed(reached[k]), living, first)
    }

    invariant reached.size == count_of(seen.words) and seen.words.size == size.ceil_div(64)
    decreases 64 * seen.words.size - done

    proof node_set.count_fits_words(seen.words)
    prove every target in links.listed(reached[done]) { links.leads(reached[done], target) }
    if not add_unseen(links.row(reached[done]), living, first, size, edit seen, edit reached) {
      return none
    }

    done += 1
  }

  reached
}

// Adds the living targets in the batch, unless there's one beyond it.
inline fn add_unseen(
  targets: [Node],
  living: NodeSet,
  first: Node,
  size: Size,
  edit seen: NodeSet,
  edit reached: List<Node>,
) -> Bool {
  proved require is_list_of(reached, seen, living, first, size)
  proved require node_set.covers(living.words, targets) and size <= 64 * seen.words.size
  claim is_list_of(reached, seen, living, first, size) and (old reached).is_prefix_of(reached)
  claim if result { has_all(reached, targets, living, first) }
  claim reached.size - count_of(seen.words) == old reached.size - count_of(old seen.words)
  claim seen.words.size == old seen.words.size

  for target in targets {
    if target < first or not living.has(target) { continue }
    if target - first >= size { return false }
    if not seen.has(target - first) {
      seen.add(target - first)
      reached.push(target)
    }
  }

  true
}

simd fn search_enclosed(
  links: Rows,
  living: NodeSet,
  nodes: [Node],
  edit search: Search,
  edit names: [Node],
) {
  proved require is_graph(links) and search.is_at_rest() and names.size == search.ranks.size
  proved require living.is_over(links.row_count())
    and search.first + names.size <= links.row_count()
  proved require every node in nodes { search.covers(node) }
  proved require search.can_see(links, 0, living.words)
  claim search.is_at_rest() and search.has_named(old search, links, old names, names)
  claim every node in nodes { not search.is_unseen(node) }

  for k, root in nodes {
    invariant search.is_at_rest() and search.has_named(old search, links, old names, names)

    links.prefetch_ahead(nodes, k)
    if search.has_seen(root) { continue }

    search.run(links, root, 0, edit names, living.words)
  }
}

// A cycle that falls out of the batch can only come back by an entry. So for the nodes that no
// entry reaches, only a link to a later batch is a way out.
simd fn search_falling(
  links: Rows,
  living: NodeSet,
  nodes: [Node],
  edit search: Search,
  edit names: [Node],
) {
  proved require is_graph(links) and search.is_at_rest() and names.size == search.ranks.size
  proved require living.is_over(links.row_count())
    and search.first + names.size <= links.row_count()
  proved require every node in nodes { search.covers(node) }
  proved require search.can_see(links, search.first, living.words)
  proved require node_set.is_rising(nodes)
  proved require every node: Int {
    if search.covers(node) and not search.is_closed(node) { has_node(nodes, node) }
  }

  claim search.is_at_rest() and search.has_named(old search, links, old names, names)
  claim every node in nodes { not search.is_unseen(node) }

  for k, root in nodes {
    invariant search.is_at_rest() and search.has_named(old search, links, old names, names)
    invariant every j in 0..k { not search.is_unseen(nodes[j]) }

    proof sight_is_kept(old search, search, links, search.first, living.words, old names, names)
    if search.has_seen(root) { continue }

    // Until the search gives up on one, all the nodes below the root are closed.
    floor = if search.unnamed().is_empty() { root } else { search.first }
    prove every node in search.first..floor { search.is_closed(node) }
    prove search.can_see(links, floor, living.words)
    if floor == root and only_falls(links, root) {
      proof paths.has_way_on(links, root)
      search.skip(root)
    } else {
      search.run(links, root, floor, edit names, living.words)
    }
  }
}

inline fn only_falls(links: Rows, node: Node) -> Bool {
  proved require links.has_row(node)
  claim if result {
    every target in links.listed(node) { target <= node }
  }

  start = links.starts.at(node)
  size = links.starts.at(Int(node) + 1) - start
  if not 0 <= size <= 16 or start + 16 > links.items.size {
    return links.row(node).all(target => target <= node)
  }

  // This reads on into the next rows, to be spared a loop whose end can't be predicted.
  targets = links.items[start..start + 16]
  u32(masks.bitmask_x16(k => targets[k] > node)) & ((u32(1) << size) - 1) == 0
}
