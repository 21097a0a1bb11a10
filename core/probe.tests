test "a wanted item is found at any depth in its row, unless it's the row's own number" {
  // Row r has r % 9 items, which count down to 0. Only row 12 is left out of the search.
  rows = Rows.build(3000, (row, edit items) => {
    for item in reverse 0..row % 9 { items.push(u32(item)) }
  })

  var wanted = NodeSet.empty(3000), among = NodeSet.full(3000)
  wanted.add(1)
  wanted.add(2)
  among.remove(12)
  expect linked_to(rows, wanted, among).list()
    == List.filled_by(3000, row => u32(row)).filter(row => row % 9 >= 2 and row != 12)

  own = Rows.build(3, (row, edit items) => items.extend(List.filled(7, u32(row))))
  expect linked_to(own, NodeSet.full(3), NodeSet.full(3)).count() == 0
}
