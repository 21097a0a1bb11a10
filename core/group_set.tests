test "a group is added once, before, at and after the change to bits" (runs: List<List<u8>>) {
  var set = GroupSet.of([], 20 * bits_share), added = List<Node>()
  var expected = Set<Node>()
  for run in runs + [List.filled(21, u8(7))] + runs.reversed() + [[0, 255, 0]] {
    names = run.map(byte => u32(byte) * 40)
    set.add_all(names, edit added)
    expected.extend(names)
    expect added == expected.keys()
    expect names.all(name => set.has(name) and not set.has(name + 1))
  }

  expect set.marks is :many(_)
}

test "a set has the names that it's made from, whether they're few or many" {
  names = List.filled_by(each(20, 21), k => u32(2 * k))
  set = GroupSet.of(names, 20 * bits_share)
  expect (set.marks is :many(_)) == (names.size > 20)
  expect names.all(name => set.has(name) and not set.has(name + 1))
}
