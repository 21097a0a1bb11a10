test "a group is found once, before, at and after the change to bits" (runs: List<List<u8>>) {
  var found = Found { names: [], marks: :few(Set()), node_count: 20 * bits_share }
  var expected = Set<Node>()
  for run in runs + [List.filled(21, u8(7))] + runs.reversed() + [[0, 255, 0]] {
    names = run.map(byte => u32(byte) * 40)
    found.add_all(names)
    expected.extend(names)
    expect found.names == expected.keys()
    expect names.all(name => found.has(name) and not found.has(name + 1))
  }

  expect found.marks is :many(_)
}
