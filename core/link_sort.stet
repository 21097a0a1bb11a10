// Sorts links into rows, on all cores.
import parallel
import ./batches
import ./digraph { Link }
import ./in_order
import ./rows { Rows }
import ./spool { KeyOutOfRange, Side, Spool, keys_below }
import ./starts { Start }

// Puts each link's value in the row that its key names. Values keep their order within a row, and
// have to be below `value_count`. It fails if a key isn't below `row_count`.
pub fn rows_of(
  links: [Link],
  side: Side,
  row_count: Size,
  value_count: Size,
  edit spool: Spool,
) -> Rows fails KeyOutOfRange {
  claim succeeds == keys_below(links, side, row_count)

  if starts.is_narrow(links.size) {
    sort_links<u32>(links, side, row_count, value_count, edit spool)
  } else {
    sort_links<Int>(links, side, row_count, value_count, edit spool)
  }
}

// The same by `from`, for links that the package has made itself.
pub fn by_from(links: [Link], row_count: Size, value_count: Size) -> Rows {
  var spool = Spool.new()
  rows_of(links, :from, row_count, value_count, edit spool) catch _ { panic("each link has a row") }
}

fn sort_links<S: Start + Plain>(
  links: [Link],
  side: Side,
  row_count: Size,
  value_count: Size,
  edit spool: Spool,
) -> Rows fails KeyOutOfRange {
  claim succeeds == keys_below(links, side, row_count)

  in_order.rows_of<S>(links, side, row_count) else {
    spool.fill(links, side, row_count, value_count)
    return gather<S>(spool, links, side, row_count)
  }
}

// Counts each row's links, and then puts them in place.
fn gather<S: Start + Plain>(spool: Spool, links: [Link], side: Side, row_count: Size) -> Rows {
  size = spool.range_size()
  var firsts = List.filled(row_count + 1, S.from_int(0))
  var totals = List.filled(spool.range_count(), 0)
  edit counts = firsts[..row_count]
  parallel.each_index(totals.size, range => {
    totals[range] = spool.count_range(range, links, side, edit counts.chunk_up_to(range, size))
  })

  bounds = batches.bounds_of(totals)
  firsts[..row_count].parallel_chunks(size, (first_row, edit own) => {
    var at = bounds[first_row / size]
    for edit start in own { at += replace(edit start, S.from_int(at)).to_int() }
  })

  firsts[row_count] = S.from_int(links.size)
  var items = List.filled(links.size, u32(0))
  parallel.parts(edit items, bounds, (range, edit own) => {
    var next =
      firsts.chunk_up_to(range, size).map(start => S.from_int(start.to_int() - bounds[range]))
    spool.place_range(range, links, side, edit next, edit own)
  })

  Rows { starts: S.pack(firsts), items }
}
