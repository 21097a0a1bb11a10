// Many short lists of numbers, packed end to end in one long list.
import parallel
import ./batches
import ./node_set { has_node }
import ./starts { Start, Starts }

// Row r is `items[starts[r]..starts[r + 1]]`.
pub data Rows { starts: Starts, items: List<u32> }

pub fn Rows.count(self) -> Size { @starts.count() - 1 }

pub spec fn Rows.row_count(self) -> Int { @starts.count() - 1 }

// Whether a row can be read.
pub spec fn Rows.has_row(self, row: Int) -> Bool {
  0 <= row < @row_count() and 0 <= @starts.value(row) <= @starts.value(row + 1) <= @items.size
}

// A row's items, or none if it can't be read.
pub spec fn Rows.listed(self, row: Int) -> [u32] {
  if @has_row(row) { @items[@starts.value(row)..@starts.value(row + 1)] } else { [] }
}

// In a graph's rows, whether there's a link from one node to another.
pub spec fn Rows.leads(self, from: Int, to: Int) -> Bool { has_node(@listed(from), to) }

pub spec fn Rows.has_rows(self, rows: [u32]) -> Bool {
  every row in rows { @has_row(row) }
}

pub spec fn Rows.total_size(self, rows: [u32]) -> Int { rows.sum(row => @listed(row).size) }

// Whether any of these nodes has a link to another.
pub spec fn Rows.any_leads(self, nodes: [u32], to: Int) -> Bool {
  any from in nodes { @leads(from, to) }
}

pub inline fn Rows.row(self, row: Int) -> [u32] {
  claim @has_row(row) and result == @listed(row)

  @items[@starts.at(row)..@starts.at(row + 1)]
}

pub inline fn Rows.size_of(self, row: Int) -> Int { @starts.at(row + 1) - @starts.at(row) }

// Call this while reading row `order[at]`, to start loading the rows that come soon after. A row
// takes two loads, of which the second needs the first, so they start at different distances.
pub inline fn Rows.prefetch_ahead(self, order: [u32], at: Int) {
  if order.get(at + 32) is some(row) { @starts.prefetch(row) }
  if order.get(at + 16) is some(row) {
    @items.prefetch(@starts.at(row))
    @items.prefetch(@starts.at(row) + short_row - 1)
  }
}

// The third load, for a loop that also looks up each item in `table`. A long row needs only its
// first few, since the processor runs ahead by itself in a long loop.
pub inline fn Rows.prefetch_entries(self, order: [u32], at: Int, table: [u32]) {
  row = order.get(at + 4) else return
  for item in @row(row).first_items(16) { table.prefetch(item) }
}

// A row of up to this many items is copied with no loop.
pub const short_row = 16

// Copies these rows into `out`, end to end, while they fit. Returns the numbers of rows and items.
// A loop over the copy is faster than one for each row, whose end can't be predicted.
pub inline fn Rows.copy_some(self, rows: [u32], edit out: [u32]) -> (Size, Size) {
  proved require @has_rows(rows)
  claim result.0 <= rows.size and result.1 <= out.size
  claim every item: Int {
    has_node(out[..result.1], item) == @any_leads(rows[..result.0], item)
  }

  items = @items[..]
  var count: Size = 0
  for k, row in rows {
    spec before = out[..count]
    @prefetch_ahead(rows, k)
    start = @starts.at(row)
    size = Size(@starts.at(Int(row) + 1) - start)
    if count + size + short_row > out.size { return (k, count) }
    copy_items(items, start, size, edit out[count..])
    count += size
    prove out[..count] == before + @listed(row)
  }

  (rows.size, count)
}

// Copies a row into `out` from `at` on, and returns where it ends. `out` grows as it needs to, and
// always has some items to spare after that.
pub inline fn Rows.copy_row(self, row: u32, edit out: List<u32>, at: Size) -> Size {
  proved require @has_row(row) and at <= out.size
  claim result + short_row <= out.size and out[..result] == (old out)[..at] + @listed(row)

  start = @starts.at(row)
  size = Size(@starts.at(Int(row) + 1) - start)
  if at + size + short_row > out.size { out.grow_to(2 * (at + size + short_row), 0) }
  copy_items(@items, start, size, edit out[at..])
  at + size
}

// It may write up to `short_row` items, whatever the size.
inline fn copy_items(items: [u32], start: Int, size: Size, edit out: [u32]) {
  proved require 0 <= start and start + size <= items.size and size + short_row <= out.size
  claim out[..size] == items[start..start + size]

  if size <= short_row and start + short_row <= items.size {
    out[..short_row].copy_from(items[start..start + short_row])
  } else {
    out[..size].copy_from(items[start..start + size])
  }
}

// The rows from `first` on that one thread has built. A row's items are pushed, and then it's
// ended.
pub data RowBatch { first: Int, items: List<u32> = [], ends: List<Int> = [] }

pub spec fn RowBatch.end(self) -> Int { @first + @ends.size }

// Where a row starts. The one after the last is still open.
pub spec fn RowBatch.start_of(self, row: Int) -> Int { @ends.get(row - @first - 1) else 0 }

pub spec fn RowBatch.listed(self, row: Int) -> [u32] {
  (start, end) = (@start_of(row), @start_of(row + 1))
  if 0 <= start <= end <= @items.size { @items[start..end] } else { [] }
}

// It has just the rows in `start..end`.
pub spec fn RowBatch.spans(self, start: Int, end: Int) -> Bool {
  @first == start
    and @end() == end
    and @start_of(end) == @items.size
    and every row in start..end { 0 <= @start_of(row) <= @start_of(row + 1) <= @items.size }
}

// It's the other batch, with one more row of these items.
pub spec fn RowBatch.extends(self, before: RowBatch, items: [u32]) -> Bool {
  @spans(before.first, before.end() + 1)
    and @listed(before.end()) == items
    and every row in before.first..before.end() { @listed(row) == before.listed(row) }
}

pub proof fn row_is_added(before: RowBatch, after: RowBatch) {
  require before.spans(before.first, before.end()) and before.items.is_prefix_of(after.items)
  require after.first == before.first and after.ends == before.ends + [after.items.size]
  claim after.extends(before, after.items[before.items.size..])
}

pub inline fn RowBatch.end_row(edit self) { @ends.push(@items.size) }

pub spec fn are_batches(built: [RowBatch], row_count: Size, size: Size) -> Bool {
  size > 0
    and built.size == row_count.ceil_div(size)
    and every k, batch in built { batch.spans(k * size, min(k * size + size, row_count)) }
}

// Joins the rows that `batches.map` has built.
pub fn Rows.join(row_count: Size, built: [RowBatch]) -> Rows {
  proved require are_batches(built, row_count, batches.size_for(row_count))
  claim never panics
  claim result.row_count() == row_count
  claim every row in 0..row_count {
    result.has_row(row) and any batch in built {
      batch.first <= row < batch.end() and result.listed(row) == batch.listed(row)
    }
  }

  size = batches.size_for(row_count)
  bounds = batches.bounds_of(built.map(batch => batch.items.size))
  items = join_items(built, bounds)
  joined = if starts.is_narrow(items.size) {
    join_starts<u32>(row_count, size, built, bounds)
  } else {
    join_starts<Int>(row_count, size, built, bounds)
  }

  rows = Rows { starts: joined, items }
  prove every batch in built {
    every row in batch.first..batch.end() {
      rows.has_row(row) and rows.listed(row) == batch.listed(row)
    }
  }

  prove every row in 0..row_count {
    0 <= row / size < built.size and built[row / size].first <= row < built[row / size].end()
  }

  rows
}

// Where each batch's items start once they're joined.
spec fn are_bounds(bounds: [Int], built: [RowBatch]) -> Bool {
  bounds.size == built.size + 1
    and bounds[0] == 0
    and (every bound in bounds { 0 <= bound <= bounds[built.size] })
    and every k, batch in built { bounds[k + 1] == bounds[k] + batch.items.size }
}

fn join_items(built: [RowBatch], bounds: [Int]) -> List<u32> {
  proved require are_bounds(bounds, built)
  claim result.size == bounds[built.size]
  claim every k, batch in built {
    0 <= bounds[k] <= bounds[k + 1] <= result.size
      and result[bounds[k]..bounds[k + 1]] == batch.items
  }

  var items = List.filled(bounds[built.size], u32(0))
  parallel.parts(edit items, bounds, (k, edit own) => own.copy_from(built[k].items))
  items
}

fn join_starts<S: Start + Plain>(
  row_count: Size,
  size: Size,
  built: [RowBatch],
  bounds: [Int],
) -> Starts {
  proved require are_batches(built, row_count, size) and are_bounds(bounds, built)
  proved require bounds[built.size] <= S.highest()
  claim result.count() == row_count + 1
  claim every k, batch in built {
    every row in batch.first..batch.end() + 1 {
      result.value(row) == bounds[k] + batch.start_of(row)
    }
  }

  var firsts = List.filled(row_count + 1, S.from_int(0))
  edit ends = firsts[1..]
  parallel.each_index(built.size, k => {
    invariant every j in 0..k {
      every row in built[j].first..built[j].end() {
        ends[row].to_int() == bounds[j] + built[j].start_of(row + 1)
      }
    }

    edit own = ends.chunk_up_to(k, size)

    for row, edit end in own { end = S.from_int(bounds[k] + built[k].ends[row]) }
  })

  S.pack(firsts)
}

// The items of some rows in a row are all in one stretch.
pub proof fn rows_are_together(rows: Rows, start: Int, end: Int) {
  require 0 <= start and every row in start..end { rows.has_row(row) }
  decreases end - start
  claim every row in start..end {
    rows.starts.value(start) <= rows.starts.value(row)
      and rows.starts.value(row + 1) <= rows.starts.value(end)
  }

  if start < end { rows_are_together(rows, start, end - 1) }
}

// The rows cover all the items between their starts.
pub proof fn item_has_row(rows: Rows, at: Int, end: Int) {
  require 0 <= end and rows.starts.value(0) <= at < rows.starts.value(end)
  decreases end
  claim any row in 0..end { rows.starts.value(row) <= at < rows.starts.value(row + 1) }

  if at < rows.starts.value(end - 1) and end > 0 { item_has_row(rows, at, end - 1) }
}
