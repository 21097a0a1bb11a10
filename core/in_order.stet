// Builds rows from links that are already listed row by row, as they often are. They only have to
// be copied.
import parallel
import ./batches
import ./digraph { Link }
import ./rows { Rows }
import ./spool { Side, key_bounds, key_of, keys_below, value_of }
import ./starts { Start }

// How many links are checked at a time, on vectors.
const block_size = 512

// A few blocks are checked before any memory is taken.
const sampled_blocks = 16

// Returns none, usually at once, unless the keys never fall and are all below `row_count`.
pub fn rows_of<S: Start + Plain>(links: [Link], side: Side, row_count: Size) -> Rows? {
  claim if result is not none { keys_below(links, side, row_count) }

  for start in 0..links.size by max(links.size / sampled_blocks, block_size) {
    if not is_sorted(links[start..].first_items(block_size), side) { return none }
  }

  var items = List.filled(links.size, u32(0))
  size = batches.size_for(links.size)
  var is_copied = List.filled(links.size.ceil_div(size), false)
  parallel.each_index(is_copied.size, k => {
    invariant every j in 0..k {
      not is_copied[j] or keys_below(links.chunk_up_to(j, size), side, row_count)
    }

    is_copied[k] = (k == 0 or key_of(links[k * size - 1], side) <= key_of(links[k * size], side))
      and copy_values(links.chunk_up_to(k, size), side, row_count, edit items.chunk_up_to(k, size))
  })

  proof spool.keys_below_in_chunks(links, size, side, row_count)
  if is_copied.has(false) { return none }

  var firsts = List.filled(row_count + 1, S.from_int(0))
  firsts[1..].parallel_chunks(batches.size_for(row_count), (first_row, edit ends) => {
    start = links.partition_point(link => key_of(link, side) < first_row)
    end = links.partition_point(link => key_of(link, side) < first_row + ends.size)
    find_ends(links[start..end], side, start, first_row, edit ends)
  })

  Rows { starts: S.pack(firsts), items }
}

// Returns false if the keys fall, or aren't all below `row_count`.
simd fn copy_values(links: [Link], side: Side, row_count: Size, edit values: [u32]) -> Bool {
  claim if result { keys_below(links, side, row_count) }

  for number in 0..links.size.ceil_div(block_size) {
    start = number * block_size
    block = links[start..].first_items(block_size + 1)
    if not is_sorted(block, side) or key_bounds(block, side).1 >= row_count { return false }
    edit own = values[start..].first_items(block_size)
    for i, link in block[..own.size] { own[i] = value_of(link, side) }
  }

  true
}

inline fn is_sorted(links: [Link], side: Side) -> Bool {
  var falls: u32 = 0
  for i in 1..links.size {
    falls |= u32(key_of(links[i], side) < key_of(links[i - 1], side))
  }

  falls == 0
}

// `links` are those of the rows from `first_row` on, and the first of them is at `start`.
simd fn find_ends<S: Start + Plain>(
  links: [Link],
  side: Side,
  start: Size,
  first_row: Size,
  edit ends: [S],
) {
  for i, link in links {
    links.prefetch(i + 256)
    ends[key_of(link, side) - first_row] = S.from_int(start + i + 1)
  }

  // An empty row ends where the one before it does.
  var latest = start
  for edit end in ends {
    latest = max(latest, end.to_int())
    end = S.from_int(latest)
  }
}
