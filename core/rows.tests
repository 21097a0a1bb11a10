fn Rows.lists(self) -> List<List<u32>> { List.filled_by(@count(), row => @row(row).list()) }

test "rows that are built in batches come out in order" {
  row_count = each(0, 1, 256, 257, 1000)
  expected = List.filled_by(row_count, row => List.filled(row % 4, u32(row)))
  rows = Rows.build(row_count, (row, edit items) => items.extend(expected[row]))
  expect rows.lists() == expected
}
