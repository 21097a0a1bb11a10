fn Rows.lists(self) -> List<List<u32>> { List.filled_by(@count(), row => @row(row).list()) }

fn rows_from(lists: [List<u32>]) -> Rows {
  Rows.join(lists.size, batches.map(lists.size, (start, end) => {
    var batch = RowBatch { first: start }
    for items in lists[start..end] {
      batch.items.extend(items)
      batch.end_row()
    }

    batch
  }))
}

test "rows that are built in batches come out in order" {
  row_count = each(0, 1, 256, 257, 1000)
  expected = List.filled_by(row_count, row => List.filled(row % 4, u32(row)))
  expect rows_from(expected).lists() == expected
}
