pub fn lists_in(rows: Rows) -> List<List<u32>> {
  List.filled_by(rows.count(), row => rows.row(row).list())
}

fn batches_from(lists: [List<u32>]) -> List<RowBatch> {
  batches.map(lists.size, (start, end) => {
    var batch = RowBatch { first: start }
    for items in lists[start..end] {
      batch.items.extend(items)
      batch.end_row()
    }

    batch
  })
}

test "rows that are built in batches come out in order" {
  row_count = each(0, 1, 256, 257, 1000)
  expected = List.filled_by(row_count, row => List.filled(row % 4, u32(row)))
  expect lists_in(Rows.join(row_count, batches_from(expected))) == expected
}

test "the wide starts that over four billion items need give the same rows" {
  expected = List.filled_by(1000, row => List.filled(row % 4, u32(row)))
  built = batches_from(expected)
  bounds = batches.bounds_of(built.map(batch => batch.items.size))
  wide = Rows {
    starts: join_starts<Int>(1000, batches.size_for(1000), built, bounds),
    items: join_items(built, bounds),
  }

  expect lists_in(wide) == expected
  expect wide.starts.filled_rows().list() == Rows.join(1000, built).starts.filled_rows().list()
}
