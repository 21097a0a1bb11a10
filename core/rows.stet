// Many short lists of numbers, packed end to end in one long list.
import parallel
import ./batches
import ./starts { Start, Starts }

// Row r is `items[starts[r]..starts[r + 1]]`.
pub data Rows { starts: Starts, items: List<u32> }

pub fn Rows.count(self) -> Size { @starts.count() - 1 }

// Whether a row can be read.
pub spec fn Rows.has_row(self, row: Int) -> Bool {
  0 <= row < @starts.count() - 1
    and 0 <= @starts.value(row) <= @starts.value(row + 1) <= @items.size
}

// A row's items, or none if it can't be read.
pub spec fn Rows.listed(self, row: Int) -> [u32] {
  if @has_row(row) { @items[@starts.value(row)..@starts.value(row + 1)] } else { [] }
}

pub inline fn Rows.row(self, row: Int) -> [u32] {
  claim @has_row(row) and result == @listed(row)

  @items[@starts.at(row)..@starts.at(row + 1)]
}

pub inline fn Rows.size_of(self, row: Int) -> Int { @starts.at(row + 1) - @starts.at(row) }

// Call this while reading row `order[at]`, to start loading the rows that come soon after. A row
// takes two loads, of which the second needs the first, so they start at different distances.
pub inline fn Rows.prefetch_ahead(self, order: [u32], at: Int) {
  if order.get(at + 32) is some(row) { @starts.prefetch(row) }
  if order.get(at + 16) is some(row) {
    @items.prefetch(@starts.at(row))
    @items.prefetch(@starts.at(row) + short_row - 1)
  }
}

// The third load, for a loop that also looks up each item in `table`. A long row needs only its
// first few, since the processor runs ahead by itself in a long loop.
pub inline fn Rows.prefetch_entries(self, order: [u32], at: Int, table: [u32]) {
  row = order.get(at + 4) else return
  for item in @row(row).first_items(16) { table.prefetch(item) }
}

// A row of up to this many items is copied with no loop.
const short_row = 16

// Copies these rows into `out`, end to end, while they fit. Returns the numbers of rows and items.
// A loop over the copy is faster than one for each row, whose end can't be predicted.
pub inline fn Rows.copy_some(self, rows: [u32], edit out: [u32]) -> (Size, Size) {
  items = @items[..]
  var count: Size = 0
  for k, row in rows {
    @prefetch_ahead(rows, k)
    start = @starts.at(row)
    size = Size(@starts.at(Int(row) + 1) - start)
    if count + size + short_row > out.size { return (k, count) }
    copy_items(items, start, size, edit out[count..])
    count += size
  }

  (rows.size, count)
}

// Copies a row into `out` from `at` on, and returns where it ends. `out` grows as it needs to, and
// always has some items to spare after that.
pub inline fn Rows.copy_row(self, row: u32, edit out: List<u32>, at: Size) -> Size {
  start = @starts.at(row)
  size = Size(@starts.at(Int(row) + 1) - start)
  if at + size + short_row > out.size { out.grow_to(2 * (at + size + short_row), 0) }
  copy_items(@items, start, size, edit out[at..])
  at + size
}

// It may write up to `short_row` items, whatever the size.
inline fn copy_items(items: [u32], start: Int, size: Size, edit out: [u32]) {
  if size <= short_row and start + short_row <= items.size {
    out[..short_row].copy_from(items[start..start + short_row])
  } else {
    out[..size].copy_from(items[start..start + size])
  }
}

// Some rows that one thread has built. A row's items are pushed, and then the row is ended.
pub data RowBatch { items: List<u32> = [], ends: List<Int> = [] }

pub inline fn RowBatch.end_row(edit self) { @ends.push(@items.size) }

// Builds the rows in parallel. `add_row(r, items)` pushes row r's items after those already there.
pub inline fn Rows.build(row_count: Size, add_row: pure fn(Int, edit List<u32>)) -> Rows {
  Rows.join(batches.map(row_count, (start, end) => {
    var batch = RowBatch {}
    batch.ends.reserve(end - start)
    for row in start..end {
      add_row(row, edit batch.items)
      batch.end_row()
    }

    batch
  }))
}

pub fn Rows.join(built: [RowBatch]) -> Rows {
  bounds = batches.bounds_of(built.map(batch => batch.items.size))
  var items = List.filled(bounds[built.size], u32(0))
  parallel.parts(edit items, bounds, (k, edit own) => own.copy_from(built[k].items))
  joined = if starts.is_narrow(items.size) {
    join_starts<u32>(built, bounds)
  } else {
    join_starts<Int>(built, bounds)
  }

  Rows { starts: joined, items }
}

fn join_starts<S: Start + Plain>(built: [RowBatch], item_bounds: [Int]) -> Starts {
  row_bounds = batches.bounds_of(built.map(batch => batch.ends.size))
  var firsts = List.filled(row_bounds[built.size] + 1, S.from_int(0))
  parallel.parts(edit firsts[1..], row_bounds, (k, edit ends) => {
    for row, edit end in ends { end = S.from_int(item_bounds[k] + built[k].ends[row]) }
  })

  S.pack(firsts)
}
