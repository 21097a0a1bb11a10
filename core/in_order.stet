// Builds rows from links that are already listed row by row, as they often are. They only have to
// be copied.
import parallel
import ./batches
import ./digraph { Link }
import ./lemmas
import ./rows { Rows }
import ./spool { Side, are_rows_of, key_bounds, key_of, keys_below, value_of, values_at }
import ./starts { Start }

// How many links are checked at a time, on vectors.
const block_size = 512

// A few blocks are checked before any memory is taken.
const sampled_blocks = 16

// Returns none, usually at once, unless the keys never fall and are all below `row_count`.
pub fn rows_of<S: Start + Plain>(links: [Link], side: Side, row_count: Size) -> Rows? {
  proved require links.size <= S.highest()
  claim if result is some(rows) {
    keys_below(links, side, row_count) and are_rows_of(rows, links, side, row_count)
  }

  for start in 0..links.size by max(links.size / sampled_blocks, block_size) {
    if not is_sorted(links[start..].first_items(block_size), side) { return none }
  }

  items = try values_in_order(links, side, row_count)
  rows = Rows { starts: S.pack(row_starts<S>(links, side, row_count)), items }
  proof rows_are_stretches(rows, links, side, row_count)
  rows
}

spec fn never_fall(links: [Link], side: Side) -> Bool {
  every i in 1..links.size { key_of(links[i - 1], side) <= key_of(links[i], side) }
}

// The links from `start` up to `end` are in order and in range, and `values` has their values.
spec fn are_copied(
  links: [Link],
  side: Side,
  row_count: Int,
  values: [u32],
  start: Int,
  end: Int,
) -> Bool {
  0 <= start and end <= min(links.size, values.size) and every i in start..end {
    values[i] == value_of(links[i], side)
      and key_of(links[i], side) < row_count
      and (i == 0 or key_of(links[i - 1], side) <= key_of(links[i], side))
  }
}

// The links before `start` are those whose keys are below `row`.
spec fn is_start(links: [Link], side: Side, row: Int, start: Int) -> Bool {
  0 <= start <= links.size and every i, link in links { (i < start) == (key_of(link, side) < row) }
}

fn values_in_order(links: [Link], side: Side, row_count: Size) -> List<u32>? {
  claim if result is some(items) {
    items.size == links.size and are_copied(links, side, row_count, items, 0, links.size)
  }

  var items = List.filled(links.size, u32(0))
  size = batches.size_for(links.size)
  var is_copied = List.filled(links.size.ceil_div(size), false)
  parallel.each_index(is_copied.size, k => {
    invariant if every j in 0..k { is_copied[j] } {
      are_copied(links, side, row_count, items, 0, min(k * size, links.size))
    }

    is_copied[k] = (k == 0 or key_of(links[k * size - 1], side) <= key_of(links[k * size], side))
      and copy_values(links.chunk_up_to(k, size), side, row_count, edit items.chunk_up_to(k, size))
  })

  if is_copied.has(false) { none } else { items }
}

fn row_starts<S: Start + Plain>(links: [Link], side: Side, row_count: Size) -> List<S> {
  proved require never_fall(links, side) and links.size <= S.highest()
  claim result.size == row_count + 1
  claim every row, start in result { is_start(links, side, row, start.to_int()) }

  proof keys_rise(links, side)
  var firsts = List.filled(row_count + 1, S.from_int(0))
  firsts[1..].parallel_chunks(batches.size_for(row_count), (first_row, edit ends) => {
    invariant every row in 0..min(first_row, row_count) + 1 {
      is_start(links, side, row, firsts[row].to_int())
    }

    invariant every row in first_row + 1..row_count + 1 { firsts[row].to_int() == 0 }

    start = links.partition_point(link => key_of(link, side) < first_row)
    end = links.partition_point(link => key_of(link, side) < first_row + ends.size)
    prove is_start(links, side, first_row, start)
    prove is_start(links, side, first_row + ends.size, end)

    // No earlier pass has written to this chunk.
    prove every k in 0..ends.size { ends[k].to_int() == 0 }
    find_ends(links[start..end], side, start, first_row, edit ends)
    prove every k, found in ends { is_start(links, side, first_row + k + 1, found.to_int()) }
  })

  firsts
}

spec fn keys_in_order(links: [Link], side: Side) -> Bool {
  every j in 0..links.size {
    every i in 0..j { key_of(links[i], side) <= key_of(links[j], side) }
  }
}

proof fn keys_rise(links: [Link], side: Side) {
  require never_fall(links, side)
  claim keys_in_order(links, side)
}

proof fn rows_are_stretches(rows: Rows, links: [Link], side: Side, row_count: Int) {
  require rows.starts.count() == row_count + 1 and rows.items.size == links.size
  require row_count >= 0 and keys_below(links, side, row_count)
  require every i, link in links { rows.items[i] == value_of(link, side) }
  require every row in 0..row_count + 1 { is_start(links, side, row, rows.starts.value(row)) }
  claim are_rows_of(rows, links, side, row_count)

  prove every row in 0..row_count {
    rows.has_row(row) and rows.listed(row) == values_at(links, side, row)
  } by {
    (start, end) = (rows.starts.value(row), rows.starts.value(row + 1))

    lemmas.filter_is_stretch(links, start, end, link => key_of(link, side) == row)
  }
}

// Returns false if the keys fall, or aren't all below `row_count`.
simd fn copy_values(links: [Link], side: Side, row_count: Size, edit values: [u32]) -> Bool {
  proved require values.size == links.size
  claim if result { are_copied(links, side, row_count, values, 0, links.size) }

  for number in 0..links.size.ceil_div(block_size) {
    invariant if 0 < number * block_size < links.size {
      key_of(links[number * block_size - 1], side) <= key_of(links[number * block_size], side)
    }

    start = number * block_size
    block = links[start..].first_items(block_size + 1)
    if not is_sorted(block, side) or key_bounds(block, side).1 >= row_count { return false }
    edit own = values[start..].first_items(block_size)
    for i, link in block[..own.size] { own[i] = value_of(link, side) }
  }

  true
}

inline fn is_sorted(links: [Link], side: Side) -> Bool {
  claim if result { never_fall(links, side) }

  var falls: u32 = 0
  for i in 1..links.size {
    falls |= u32(key_of(links[i], side) < key_of(links[i - 1], side))
  }

  falls == 0
}

// `links` are those of the rows from `first_row` on, and the first of them is at `start`.
simd fn find_ends<S: Start + Plain>(
  links: [Link],
  side: Side,
  start: Size,
  first_row: Size,
  edit ends: [S],
) {
  proved require keys_in_order(links, side) and start + links.size <= min(S.highest(), 1 << 48)
  proved require every link in links { first_row <= key_of(link, side) < first_row + ends.size }
  proved require every end in ends { end.to_int() == 0 }
  claim every k, end in ends {
    is_start(links, side, first_row + k + 1, end.to_int() - start)
  }

  for i, link in links {
    invariant every j in 0..i {
      k = Int(key_of(links[j], side)) - first_row
      0 <= k < ends.size and ends[k].to_int() > start + j
    }

    invariant every k, end in ends {
      last = end.to_int() - start - 1
      end.to_int() == 0 or (0 <= last < i and key_of(links[last], side) == first_row + k)
    }

    links.prefetch(i + 256)
    ends[key_of(link, side) - first_row] = S.from_int(start + i + 1)
  }

  // An empty row ends where the one before it does.
  var latest = start
  for edit end in ends {
    latest = max(latest, end.to_int())
    end = S.from_int(latest)
  }
}
