import ./digraph { Link }
import ./link_sort

fn rows_from(lists: [List<u32>]) -> Rows {
  var links = List<Link>()
  for from, items in lists { links.append(items.map(to => Link { from: u32(from), to })) }
  link_sort.by_from(links, lists.size, lists.size)
}

test "a wanted item is found at any depth in its row, unless it's the row's own number" {
  // Row r has r % 9 items, which count down to 0. Only row 12 is left out of the search.
  rows = rows_from(List.filled_by(3000, row => List.filled_by(row % 9, k => u32(k)).reversed()))

  var wanted = NodeSet.empty(3000), among = NodeSet.full(3000)
  wanted.add(1)
  wanted.add(2)
  among.remove(12)
  expect linked_to(rows, wanted, among).list()
    == List.filled_by(3000, row => u32(row)).filter(row => row % 9 >= 2 and row != 12)

  own = rows_from(List.filled_by(3, row => List.filled(7, u32(row))))
  expect linked_to(own, NodeSet.full(3), NodeSet.full(3)).count() == 0
}
