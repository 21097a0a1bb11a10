fn Rows.lists(self) -> List<List<u32>> { List.filled_by(@count(), row => @row(row).list()) }

test "rows that are built in batches come out in order" {
  row_count = each(0, 1, 256, 257, 1000)
  expected = List.filled_by(row_count, row => List.filled(row % 4, u32(row)))
  rows = Rows.build(row_count, (row, edit items) => items.extend(expected[row]))
  expect rows.lists() == expected
}

test "a wanted item is found at any depth in its row, unless it's the row's own number" {
  // Row r has r % 9 items, which count down to 0. Only row 12 is left out of the search.
  rows = Rows.build(3000, (row, edit items) => {
    for item in reverse 0..row % 9 { items.push(u32(item)) }
  })

  var wanted = NodeSet.empty(3000), among = NodeSet.full(3000)
  wanted.add(1)
  wanted.add(2)
  among.remove(12)
  expect rows.linked_to(wanted, among).list()
    == List.filled_by(3000, row => u32(row)).filter(row => row % 9 >= 2 and row != 12)

  own = Rows.build(3, (row, edit items) => items.extend(List.filled(7, u32(row))))
  expect own.linked_to(NodeSet.full(3), NodeSet.full(3)).count() == 0
}
