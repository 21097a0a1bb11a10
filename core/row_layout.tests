test "wide starts are the same as narrow ones" {
  names = NodeSet.full(300)
  written = [256, 44].map(count => Written {
    sizes: List.filled(count, 2),
    total: 2 * count,
    self_linked: [],
  })

  narrow = row_starts<u32>(names, 256, [0, 600, 700], written)
  wide = row_starts<Int>(names, 256, [0, 1 << 32, 1 << 33], written)
  expect narrow.at(256) == 512 and narrow.at(257) == 600 and narrow.at(301) == 688
  expect wide.at(256) == 512 and wide.at(257) == 1 << 32 and wide.at(301) == (1 << 32) + 88
}
