// Sorts links into rows, on all cores.
import parallel
import ./batches
import ./digraph { Link }
import ./in_order
import ./node_set { has_node, is_rising }
import ./rows { Rows }
import ./spool {
  KeyOutOfRange, Side, Spool, are_rows_of, have_room, key_of, keys_below, values_at, values_below,
}
import ./starts { Start }

part proofs/link_sort

// Puts each link's value in the row that its key names. Values keep their order within a row, and
// have to be below `value_count`. It fails if a key isn't below `row_count`.
pub fn rows_of(
  links: [Link],
  side: Side,
  row_count: Size,
  value_count: Size,
  edit spool: Spool,
) -> Rows fails KeyOutOfRange {
  claim succeeds == keys_below(links, side, row_count)
  claim if succeeds and values_below(links, side, value_count) {
    are_rows_of(result, links, side, row_count)
  }

  if starts.is_narrow(links.size) {
    sort_links<u32>(links, side, row_count, value_count, edit spool)
  } else {
    sort_links<Int>(links, side, row_count, value_count, edit spool)
  }
}

// The same by `from`, for links that the package has made itself.
pub fn by_from(links: [Link], row_count: Size, value_count: Size) -> Rows {
  claim keys_below(links, :from, row_count)
  claim if values_below(links, :from, value_count) { are_rows_of(result, links, :from, row_count) }

  var spool = Spool.new()
  rows_of(links, :from, row_count, value_count, edit spool) catch _ { panic("each link has a row") }
}

fn sort_links<S: Start + Plain>(
  links: [Link],
  side: Side,
  row_count: Size,
  value_count: Size,
  edit spool: Spool,
) -> Rows fails KeyOutOfRange {
  claim succeeds == keys_below(links, side, row_count)
  claim if succeeds and values_below(links, side, value_count) {
    are_rows_of(result, links, side, row_count)
  }

  in_order.rows_of<S>(links, side, row_count) else {
    spool.fill(links, side, row_count, value_count)
    return gather<S>(spool, links, side, row_count)
  }
}

// Counts each row's links, and then puts them in place.
fn gather<S: Start + Plain>(spool: Spool, links: [Link], side: Side, row_count: Size) -> Rows {
  proved require keys_below(links, side, row_count)
  proved require spool.range_count() == row_count.ceil_div(spool.range_size())
  claim if spool.holds(links, side) { are_rows_of(result, links, side, row_count) }

  (firsts, bounds) = row_starts<S>(spool, links, side, row_count)
  items = place_values(spool, links, side, firsts, bounds)
  proof rows_lie_end_to_end(links, side, row_count)
  proof all_links_are_below(links, side, row_count)
  prove links_below(links, side, 0) == 0
  Rows { starts: S.pack(firsts), items }
}

// Returns where each row starts, and where each range of rows does.
fn row_starts<S: Start + Plain>(
  spool: Spool,
  links: [Link],
  side: Side,
  row_count: Size,
) -> (List<S>, List<Int>) {
  proved require keys_below(links, side, row_count)
  proved require spool.range_count() == row_count.ceil_div(spool.range_size())
  claim result.0.size == row_count + 1 and result.1.size == spool.range_count() + 1
  claim if spool.holds(links, side) {
    are_starts(result.0, links, side, 0, row_count + 1)
      and are_bounds(result.1, links, side, row_count, spool.range_size())
  }

  size = spool.range_size()
  var firsts = List.filled(row_count + 1, S.from_int(0))
  var totals = List.filled(spool.range_count(), 0)
  edit counts = firsts[..row_count]
  parallel.each_index(totals.size, range => {
    invariant if spool.holds(links, side) {
      are_sizes(counts, links, side, 0, min(range * size, row_count)) and every done in 0..range {
        totals[done] == links_in(links, side, done * size, min(done * size + size, row_count))
      }
    }

    totals[range] = spool.count_range(range, links, side, edit counts.chunk_up_to(range, size))
    proof if spool.holds(links, side) {
      sizes_add_up(counts.chunk_up_to(range, size), links, side, range * size)
    }
  })

  bounds = batches.bounds_of(totals)
  proof if spool.holds(links, side) { totals_add_up(totals, bounds, links, side, row_count, size) }
  firsts[..row_count].parallel_chunks(size, (first_row, edit own) => {
    invariant if spool.holds(links, side) {
      are_starts(firsts, links, side, 0, min(first_row, row_count))
        and are_sizes(firsts, links, side, first_row, row_count)
    }

    proof rows_lie_end_to_end(links, side, row_count)
    spec sizes = own
    var at = bounds[first_row / size]
    for k, edit start in own {
      invariant every j in k..own.size { own[j].to_int() == sizes[j].to_int() }
      invariant if spool.holds(links, side) {
        at == links_below(links, side, first_row + k)
          and every j in 0..k { own[j].to_int() == links_below(links, side, first_row + j) }
      }

      at += replace(edit start, S.from_int(at)).to_int()
    }
  })

  firsts[row_count] = S.from_int(links.size)
  proof all_links_are_below(links, side, row_count)
  (firsts, bounds)
}

fn place_values<S: Start + Plain>(
  spool: Spool,
  links: [Link],
  side: Side,
  firsts: [S],
  bounds: [Int],
) -> List<u32> {
  spec row_count = firsts.size - 1
  spec is_ready = spool.holds(links, side)
    and are_starts(firsts, links, side, 0, firsts.size)
    and are_bounds(bounds, links, side, row_count, spool.range_size())

  proved require row_count >= 0 and keys_below(links, side, row_count)
  proved require spool.range_count() == row_count.ceil_div(spool.range_size())
    and bounds.size == spool.range_count() + 1
  claim result.size == links.size
  claim if is_ready { are_placed(result, links, side, row_count) }

  size = spool.range_size()
  var items = List.filled(links.size, u32(0))
  parallel.parts(edit items, bounds, (range, edit own) => {
    invariant if is_ready { are_placed(items, links, side, min(range * size, row_count)) }

    var next =
      firsts.chunk_up_to(range, size).map(start => S.from_int(start.to_int() - bounds[range]))
    proof rows_lie_end_to_end(links, side, row_count + 1)
    proof all_links_are_below(links, side, row_count)
    spec places = next.map(place => place.to_int())
    spec sizes = range_list(0, next.size).map(k => values_at(links, side, range * size + k).size)
    prove if is_ready {
      every k, place in places {
        place == links_below(links, side, range * size + k) - bounds[range]
      }
    }

    prove if is_ready { have_room(places, sizes, own.size) }
    spool.place_range(range, links, side, edit next, edit own)
    prove if is_ready {
      every key in range * size..min(range * size + size, row_count) {
        start = links_below(links, side, key) - bounds[range]
        own[start..start + values_at(links, side, key).size] == values_at(links, side, key)
      }
    }
  })

  items
}
