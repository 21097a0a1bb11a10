// Asks of many nodes at once whether they have a link to a set, on all cores.
import masks
import ./batches
import ./digraph { Node }
import ./node_set { NodeSet, has_node, is_in }
import ./paths { is_graph }
import ./rows { Rows }

// A row has an item in the set, other than its own number.
pub spec fn is_linked(rows: Rows, row: Int, wanted: [u64]) -> Bool {
  any item in rows.listed(row) { item != row and is_in(wanted, item) }
}

// The rows in `among` that have an item in `wanted`, other than their own number.
pub fn linked_to(rows: Rows, wanted: NodeSet, among: NodeSet) -> NodeSet {
  proved require is_graph(rows) and among.is_over(rows.row_count())
  proved require wanted.words.size == among.words.size
  claim never panics
  claim result.is_over(rows.row_count())
  claim every row: Int {
    result.holds(row) == (among.holds(row) and is_linked(rows, row, wanted.words))
  }

  var found = NodeSet.empty(rows.count())
  found.words.parallel_chunks(batches.size_for(rows.count()) / 64, (first, edit own) => {
    invariant are_found(found.words, min(first, found.words.size), 0, rows, wanted.words, among)

    find_linked(rows, wanted, among, first, edit own)
  })

  found
}

// The first `count` of these words, which are those from `first` on, have their answers.
spec fn are_found(
  words: [u64],
  count: Int,
  first: Int,
  rows: Rows,
  wanted: [u64],
  among: NodeSet,
) -> Bool {
  count <= words.size and every i in 0..count { is_found(words[i], first + i, rows, wanted, among) }
}

spec fn is_found(word: u64, number: Int, rows: Rows, wanted: [u64], among: NodeSet) -> Bool {
  every row in 64 * number..64 * number + 64 {
    node_set.is_set(word, row - 64 * number) == (among.holds(row) and is_linked(rows, row, wanted))
  }
}

// Most rows are settled by their first few items, so those are tried a round at a time.
const probes = 4

// Few enough rows that they stay in the cache from one round to the next.
const probed_words = 32
const probed_rows = 64 * probed_words

// A row that's yet to be settled. Its items from `next` up to `end` haven't been tried.
data Probe { row: u32, item: u32, next: Int, end: Int }

simd fn find_linked(rows: Rows, wanted: NodeSet, among: NodeSet, first: Size, edit found: [u64]) {
  proved require is_graph(rows) and among.is_over(rows.row_count())
  proved require wanted.words.size == among.words.size and first + found.size <= among.words.size
  claim are_found(found, found.size, first, rows, wanted.words, among)

  var unsure = List<Probe>()
  for number in 0..found.size.ceil_div(probed_words) {
    start = number * probed_words
    edit own = found[start..].first_items(probed_words)
    base = u32((first + start) * 64)
    nodes = among.list_in(base, Int(base) + own.size * 64)
    unsure.grow_to(nodes.size, Probe { row: 0, item: 0, next: 0, end: 0 })
    var hits = [u8(0); probed_rows]
    prove every node in nodes { has_node(nodes, node) }
    probe_all(rows, wanted.words, nodes, base, edit unsure, edit hits)
    for i, edit word in own {
      invariant are_found(own, i, first + start, rows, wanted.words, among)

      word = masks.bitmask_x64(k => hits[i * 64 + k] != 0)
    }
  }
}

// Sets `hits[node - base]` for each of the nodes that's linked. `unsure` is scratch space.
inline fn probe_all(
  rows: Rows,
  wanted: [u64],
  nodes: [Node],
  base: Node,
  edit unsure: [Probe],
  edit hits: [u8; probed_rows],
) {
  proved require is_graph(rows)
    and rows.row_count() <= 64 * wanted.size
    and nodes.size <= unsure.size
  proved require every node in nodes { rows.has_row(node) and base <= node < base + probed_rows }
  proved require every hit in hits { hit == 0 }
  claim every k, hit in hits {
    (hit != 0) == (has_node(nodes, base + k) and is_linked(rows, base + k, wanted))
  }

  items = rows.items[..]
  proof paths.targets_are_nodes(rows)
  var count = start_probes(rows, nodes, edit unsure)
  for _ in 0..probes {
    invariant count <= unsure.size and are_probes(unsure[..count], rows, nodes)
    invariant are_hits(hits, base, rows, wanted, nodes)
    invariant every node in nodes {
      if is_linked(rows, node, wanted) {
        is_hit(hits, base, node) or will_hit(unsure[..count], node, items, wanted)
      }
    }

    count = probe_once(items, wanted, base, edit unsure[..count], edit hits)
  }

  for k, probe in unsure[..count] {
    invariant are_hits(hits, base, rows, wanted, nodes)
    invariant every node in nodes {
      if is_linked(rows, node, wanted) {
        is_hit(hits, base, node) or will_hit(unsure[k..count], node, items, wanted)
      }
    }

    is_found = items[probe.next..probe.end].any(
      item => node_set.is_marked(wanted, item) and item != probe.row
    )
    hits[probe.row - base] |= u8(is_found)
  }
}

// Each probe is of one of the nodes, and has some of that row still to try.
spec fn are_probes(unsure: [Probe], rows: Rows, nodes: [Node]) -> Bool {
  every probe in unsure {
    has_node(nodes, probe.row)
      and rows.starts.value(probe.row) <= probe.next < probe.end
      and probe.end == rows.starts.value(probe.row + 1)
  }
}

spec fn is_hit(hits: [u8], base: Int, node: Int) -> Bool { (hits.get(node - base) else 0) != 0 }

spec fn are_hits(hits: [u8], base: Int, rows: Rows, wanted: [u64], nodes: [Node]) -> Bool {
  every k, hit in hits {
    if hit != 0 {
      has_node(nodes, base + k) and is_linked(rows, base + k, wanted)
    }
  }
}

spec fn is_wanted(items: [u32], at: Int, row: Int, wanted: [u64]) -> Bool {
  items.get(at) is some(item) and item != row and is_in(wanted, item)
}

spec fn will_hit(unsure: [Probe], node: Int, items: [u32], wanted: [u64]) -> Bool {
  any probe in unsure {
    probe.row == node and any at in probe.next..probe.end { is_wanted(items, at, node, wanted) }
  }
}

// Makes a probe for each row that isn't empty, and returns how many that is.
inline fn start_probes(rows: Rows, nodes: [Node], edit unsure: [Probe]) -> Size {
  proved require rows.has_rows(nodes) and nodes.size <= unsure.size
  claim result <= unsure.size and are_probes(unsure[..result], rows, nodes)
  claim every node in nodes { has_probe(unsure[..result], rows, node) }

  var count: Size = 0
  for k, row in nodes {
    if nodes.get(k + 24) is some(later) { rows.starts.prefetch(later) }
    (next, end) = (rows.starts.at(row), rows.starts.at(Int(row) + 1))
    rows.items.prefetch(next)
    unsure[count] = Probe { row, item: 0, next, end }
    count += Int(next < end)
  }

  count
}

spec fn has_probe(unsure: [Probe], rows: Rows, node: Int) -> Bool {
  (start, end) = (rows.starts.value(node), rows.starts.value(node + 1))
  start >= end or any probe in unsure {
    probe.row == node and probe.next == start and probe.end == end
  }
}

// The later probe is the earlier one, with one more item tried.
spec fn follows(later: Probe, earlier: Probe) -> Bool {
  later.row == earlier.row
    and later.end == earlier.end
    and later.next == earlier.next + 1
    and later.next < later.end
}

// The first `tried` probes have each had a turn, and `kept` are those of them that are still
// unsure.
spec fn is_round(
  probed: [Probe],
  tried: Int,
  kept: [Probe],
  old_hits: [u8],
  hits: [u8],
  base: Int,
  items: [u32],
  wanted: [u64],
) -> Bool {
  tried <= probed.size
    and (every later in kept {
      any k in 0..tried { follows(later, probed[k]) }
    })
    and (every k in 0..tried {
      probe = probed[k]
      is_wanted(items, probe.next, probe.row, wanted)
        or probe.next + 1 >= probe.end
        or any later in kept { follows(later, probe) }
    })
    and (every k in 0..tried {
      if is_wanted(items, probed[k].next, probed[k].row, wanted) {
        is_hit(hits, base, probed[k].row)
      }
    })
    and hits.size == old_hits.size
    and every i, hit in hits {
      if hit == 0 {
        old_hits[i] == 0
      } else {
        old_hits[i] != 0 or any k in 0..tried {
          probed[k].row == base + i and is_wanted(items, probed[k].next, base + i, wanted)
        }
      }
    }
}

// Tries each probe's next item. Those that are still unsure move to the front, with no branches.
inline fn probe_once(
  items: [u32],
  wanted: [u64],
  base: Node,
  edit unsure: [Probe],
  edit hits: [u8; probed_rows],
) -> Size {
  proved require every probe in unsure {
    base <= probe.row < base + probed_rows
      and items.get(probe.next) is some(item)
      and item < 64 * wanted.size
  }

  claim result <= unsure.size
  claim is_round(old unsure, unsure.size, unsure[..result], old hits, hits, base, items, wanted)

  for k, edit probe in unsure {
    invariant every j in 0..k {
      items.get((old unsure)[j].next) is some(item)
        and unsure[j] == Probe { ..(old unsure)[j], item }
    }

    invariant every j in k..unsure.size { unsure[j] == (old unsure)[j] }

    probe.item = items[probe.next]
  }

  var count: Size = 0
  for k in 0..unsure.size {
    invariant count <= k
      and is_round(old unsure, k, unsure[..count], old hits, hits, base, items, wanted)
    invariant every j in k..unsure.size {
      items.get((old unsure)[j].next) is some(item)
        and unsure[j] == Probe { ..(old unsure)[j], item }
    }

    spec before = unsure[..count]
    probe = Probe { ..unsure[k], next: unsure[k].next + 1 }
    is_found = node_set.is_marked(wanted, probe.item) & (probe.item != probe.row)
    hits[probe.row - base] |= u8(is_found)
    unsure[count] = probe
    count += Int((not is_found) & (probe.next < probe.end))
    prove unsure[..count]
      == before + if not is_found and probe.next < probe.end { [probe] } else { [] }
  }

  count
}
