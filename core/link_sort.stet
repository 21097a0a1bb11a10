// Sorts links into rows, on all cores.
import parallel
import ./batches
import ./digraph { Link, max_nodes }
import ./in_order
import ./node_set { has_node, is_rising }
import ./rows { Rows }
import ./spool {
  OutOfRange, Side, Spool, are_rows_of, have_room, key_of, keys_below, values_at, values_below,
}
import ./starts { Start }

part proofs/link_sort

// Puts each link's value in the row that its key names. Values keep their order within a row. It
// fails if a key isn't below `row_count`, and may fail if a value isn't below `value_count`.
pub fn rows_of(
  links: [Link],
  side: Side,
  row_count: Size,
  value_count: Size,
  edit spool: Spool,
) -> Rows fails OutOfRange {
  proved require row_count <= max_nodes and value_count <= max_nodes
  claim if succeeds {
    keys_below(links, side, row_count) and are_rows_of(result, links, side, row_count)
  } else {
    not (keys_below(links, side, row_count) and values_below(links, side, value_count))
  }

  if starts.is_narrow(links.size) {
    sort_links<u32>(links, side, row_count, value_count, edit spool)
  } else {
    sort_links<Int>(links, side, row_count, value_count, edit spool)
  }
}

// The same by `from`, for links that the package has made itself.
pub fn by_from(links: [Link], row_count: Size, value_count: Size) -> Rows {
  proved require row_count <= max_nodes and value_count <= max_nodes
  proved require keys_below(links, :from, row_count) and values_below(links, :from, value_count)
  claim are_rows_of(result, links, :from, row_count)

  var spool = Spool.new()
  rows_of(links, :from, row_count, value_count, edit spool) catch _ { panic("each link has a row") }
}

fn sort_links<S: Start + Plain>(
  links: [Link],
  side: Side,
  row_count: Size,
  value_count: Size,
  edit spool: Spool,
) -> Rows fails OutOfRange {
  proved require row_count <= max_nodes and value_count <= max_nodes and links.size <= S.highest()
  claim if succeeds {
    keys_below(links, side, row_count) and are_rows_of(result, links, side, row_count)
  } else {
    not (keys_below(links, side, row_count) and values_below(links, side, value_count))
  }

  in_order.rows_of<S>(links, side, row_count) else {
    spool.fill(links, side, row_count, value_count)
    return gather<S>(spool, links, side, row_count)
  }
}

// Counts each row's links, and then puts them in place.
fn gather<S: Start + Plain>(spool: Spool, links: [Link], side: Side, row_count: Size) -> Rows {
  proved require spool.is_ready(links, side, row_count) and links.size <= S.highest()
  claim are_rows_of(result, links, side, row_count)

  (firsts, bounds) = row_starts<S>(spool, links, side, row_count)
  items = place_values(spool, links, side, firsts, bounds)
  Rows { starts: S.pack(firsts), items }
}

// Returns where each row starts, and where each range of rows does.
fn row_starts<S: Start + Plain>(
  spool: Spool,
  links: [Link],
  side: Side,
  row_count: Size,
) -> (List<S>, List<Int>) {
  proved require spool.is_ready(links, side, row_count) and links.size <= S.highest()
  claim result.0.size == row_count + 1 and result.1.size == spool.range_count() + 1
  claim are_starts(result.0, links, side, 0, row_count + 1)
    and are_bounds(result.1, links, side, row_count, spool.range_size())

  size = spool.range_size()
  var firsts = List.filled(row_count + 1, S.from_int(0))
  totals = count_rows(spool, links, side, edit firsts[..row_count])
  proof rows_lie_end_to_end(links, side, row_count)
  bounds = batches.bounds_of(totals)
  proof totals_add_up(totals, bounds, links, side, row_count, size)
  firsts[..row_count].parallel_chunks(size, (first_row, edit own) => {
    invariant are_starts(firsts, links, side, 0, min(first_row, row_count))
      and are_sizes(firsts, links, side, first_row, row_count)

    spec sizes = own
    prove every k, count in own { count.to_int() == values_at(links, side, first_row + k).size }
    var at = bounds[first_row / size]
    for k, edit start in own {
      invariant every j in k..own.size { own[j].to_int() == sizes[j].to_int() }
      invariant at == links_below(links, side, first_row + k)
      invariant every j in 0..k { own[j].to_int() == links_below(links, side, first_row + j) }

      at += replace(edit start, S.from_int(at)).to_int()
    }
  })

  firsts[row_count] = S.from_int(links.size)
  (firsts, bounds)
}

// Counts each row's links, and returns each range's total.
fn count_rows<S: Start + Plain>(
  spool: Spool,
  links: [Link],
  side: Side,
  edit counts: [S],
) -> List<Int> {
  proved require spool.is_ready(links, side, counts.size) and links.size <= S.highest()
  claim are_sizes(counts, links, side, 0, counts.size) and result.size == spool.range_count()
  claim every range, total in result {
    size = spool.range_size()
    total == links_in(links, side, range * size, min(range * size + size, counts.size))
  }

  (size, row_count) = (spool.range_size(), counts.size)
  var totals = List.filled(spool.range_count(), 0)
  parallel.each_index(totals.size, range => {
    invariant are_sizes(counts, links, side, 0, min(range * size, row_count))

    edit own = counts.chunk_up_to(range, size)
    spool.count_range(range, links, side, edit own)
    proof sizes_add_up(own, links, side, range * size)
    totals[range] = total_of(own)
  })

  totals
}

simd fn total_of<S: Start + Plain>(counts: [S]) -> Int {
  proved require every count in counts { count.to_int() >= 0 }
  proved require counts.sum(count => count.to_int()) <= 1 << 48
  claim result == counts.sum(count => count.to_int())

  counts.sum(count => count.to_int())
}

fn place_values<S: Start + Plain>(
  spool: Spool,
  links: [Link],
  side: Side,
  firsts: [S],
  bounds: [Int],
) -> List<u32> {
  spec row_count = firsts.size - 1

  proved require spool.is_ready(links, side, row_count) and links.size <= S.highest()
  proved require are_starts(firsts, links, side, 0, firsts.size)
  proved require bounds.size == spool.range_count() + 1
    and are_bounds(bounds, links, side, row_count, spool.range_size())
  claim result.size == links.size and are_placed(result, links, side, row_count)

  size = spool.range_size()
  var items = List.filled(links.size, u32(0))
  proof rows_lie_end_to_end(links, side, row_count + 1)
  proof all_links_are_below(links, side, row_count)
  parallel.parts(edit items, bounds, (range, edit own) => {
    invariant are_placed(items, links, side, min(range * size, row_count))

    var next =
      firsts.chunk_up_to(range, size).map(start => S.from_int(start.to_int() - bounds[range]))
    spec places = next.map(place => place.to_int())
    spec sizes = range_list(0, next.size).map(k => values_at(links, side, range * size + k).size)
    prove every k, place in places {
      place == links_below(links, side, range * size + k) - bounds[range]
    }

    prove have_room(places, sizes, own.size)
    spool.place_range(range, links, side, edit next, edit own)
  })

  items
}
