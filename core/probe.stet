// Asks of many nodes at once whether they have a link to a set, on all cores.
import masks
import ./batches
import ./node_set { NodeSet }
import ./rows { Rows }
import ./sieve { keep_if }

// The rows in `among` that have an item in `wanted`, other than their own number.
pub fn linked_to(rows: Rows, wanted: NodeSet, among: NodeSet) -> NodeSet {
  var found = NodeSet.empty(rows.count())
  found.words.parallel_chunks(batches.size_for(rows.count()) / 64, (first, edit own) => {
    find_linked(rows, wanted, among, first, edit own)
  })

  found
}

// Most rows are settled by their first few items, so those are tried a round at a time.
const probes = 4

// Few enough rows that they stay in the cache from one round to the next.
const probed_words = 32

// A row that's yet to be settled. Its items from `next` up to `end` haven't been tried.
data Probe { row: u32, item: u32, next: Int, end: Int }

simd fn find_linked(rows: Rows, wanted: NodeSet, among: NodeSet, first: Size, edit found: [u64]) {
  (items, marks) = (rows.items[..], wanted.words[..])
  var unsure = List<Probe>()
  for start in 0..found.size by probed_words {
    edit own = found[start..].first_items(probed_words)
    base = u32((first + start) * 64)
    nodes = among.list_in(base, Int(base) + own.size * 64)
    unsure.grow_to(nodes.size, Probe { row: 0, item: 0, next: 0, end: 0 })
    var count: Size = 0
    for k, row in nodes {
      if nodes.get(k + 24) is some(later) { rows.starts.prefetch(later) }
      (next, end) = (rows.starts.at(row), rows.starts.at(Int(row) + 1))
      items.prefetch(next)
      unsure[count] = Probe { row, item: 0, next, end }
      count += Int(next < end)
    }

    var hits = [u8(0); probed_words * 64]
    for _ in 0..probes {
      for edit probe in unsure[..count] {
        probe.item = items[probe.next]
        probe.next += 1
      }

      count = keep_if(edit unsure[..count], probe => {
        is_hit = node_set.is_marked(marks, probe.item) & (probe.item != probe.row)
        hits[probe.row - base] = u8(is_hit)
        (not is_hit) & (probe.next < probe.end)
      })
    }

    for probe in unsure[..count] {
      hits[probe.row - base] = u8(
        items[probe.next..probe.end].any(
          item => node_set.is_marked(marks, item) and item != probe.row
        )
      )
    }

    for i, edit word in own { word = masks.bitmask_x64(k => hits[i * 64 + k] != 0) }
  }
}
