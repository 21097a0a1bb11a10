fn expect_sorted(nodes: [Node], unwanted: Node) {
  var out = List.filled(nodes.size + width, u32(0))
  (size, had_unwanted) =
    sort_distinct(nodes + List.filled(width, u32(1)), nodes.size, unwanted, edit out)
  expect out[..size] == Set.of(nodes.filter(node => node != unwanted)).keys().sorted()
  expect had_unwanted == nodes.has(unwanted)
}

test "any list is sorted, and loses its repeats" (nodes: List<u8>, unwanted: u8, spread: u8) {
  expect_sorted(nodes.map(node => u32(node % max(spread, 1))), unwanted % max(spread, 1))
}

test "every size works, with the highest nodes too" {
  size = each(0..=3 * width)
  expect_sorted(List.filled_by(size, k => u32(0xffff_fffe - k * 29 % 53)), 0xffff_fffd)
  expect_sorted(List.filled(size, u32(7)), each(7, 8))
}
