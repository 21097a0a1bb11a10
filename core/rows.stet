// Many short lists of numbers, packed end to end in one long list.
import parallel
import ./batches
import ./scatter { Scatter }

// Row r is `items[starts[r]..starts[r + 1]]`.
pub type Rows { pub readonly starts: List<Int>, pub readonly items: List<u32> }

pub fn Rows.count(self) -> Size { @starts.size - 1 }

pub inline fn Rows.row(self, row: Int) -> [u32] { @items[@starts[row]..@starts[row + 1]] }

pub inline fn Rows.size_of(self, row: Int) -> Int { @starts[row + 1] - @starts[row] }

// Call this while reading row `order[at]`, to start loading the rows that come soon after. A row
// takes two loads, of which the second needs the first, so they start at different distances.
pub inline fn Rows.prefetch_ahead(self, order: [u32], at: Int) {
  if order.get(at + 16) is some(row) { @starts.prefetch(row) }
  if order.get(at + 8) is some(row) { @items.prefetch(@starts[row]) }
}

// The third load, for a loop that also looks up each item in `table`. A long row needs only its
// first few, since the processor runs ahead by itself in a long loop.
pub inline fn Rows.prefetch_entries(self, order: [u32], at: Int, table: [u32]) {
  row = order.get(at + 4) else return
  for item in @row(row).first_items(16) { table.prefetch(item) }
}

// Puts each pair's value in the row that its key names. Values keep their order within a row.
pub fn Rows.of_pairs(row_count: Size, pairs: Scatter) -> Rows {
  bounds = batches.bounds_of(parallel.filled_by(pairs.range_count, range => pairs.count_in(range)))
  total = bounds[pairs.range_count]

  var starts = List.filled(row_count + 1, 0)
  starts[row_count] = total
  starts[..row_count].parallel_chunks(pairs.range_size, (first_row, edit own) => {
    range = first_row / pairs.range_size
    pairs.each_in(range, (row, _) => { own[row] += 1 })

    var at = bounds[range]
    for edit start in own { at += replace(edit start, at) }
  })

  var items = List.filled(total, u32(0))
  parallel.parts(edit items, bounds, (range, edit own) => {
    var next = starts.chunk_up_to(range, pairs.range_size).map(start => start - bounds[range])
    pairs.each_in(range, (row, value) => {
      own[next[row]] = value
      next[row] += 1
    })
  })

  Rows { starts, items }
}

// Builds the rows in parallel. `add_row(r, items)` pushes row r's items after those already there.
pub inline fn Rows.build(row_count: Size, add_row: pure fn(Int, edit List<u32>)) -> Rows {
  Rows.join(batches.map(row_count, (start, end) => {
    var starts = List.filled(end - start + 1, 0), items = List<u32>()
    for row in start..end {
      add_row(row, edit items)
      starts[row - start + 1] = items.size
    }

    Rows { starts, items }
  }))
}

fn Rows.join(pieces: [Rows]) -> Rows {
  row_bounds = batches.bounds_of(pieces.map(piece => piece.count()))
  item_bounds = batches.bounds_of(pieces.map(piece => piece.items.size))

  var starts = List.filled(row_bounds[pieces.size] + 1, 0)
  parallel.parts(edit starts[1..], row_bounds, (k, edit ends) => {
    for row, edit end in ends { end = item_bounds[k] + pieces[k].starts[row + 1] }
  })

  var items = List.filled(item_bounds[pieces.size], u32(0))
  parallel.parts(edit items, item_bounds, (k, edit own) => own.copy_from(pieces[k].items))
  Rows { starts, items }
}
