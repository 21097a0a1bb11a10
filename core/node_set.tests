test "a set agrees with a list, on both sides of a word's end and a batch's" {
  node_count = each(0, 1, 63, 64, 65, 256, 257, 1000, 9000)
  nodes = List.filled_by(node_count, node => u32(node))
  var set = NodeSet.full(node_count)
  expect set.list() == nodes and set.without(set).list().is_empty()

  set.remove_all(NodeSet.matching(nodes, (node, _) => node % 3 == 0))
  kept = nodes.filter(node => node % 3 != 0)
  expect set.list() == kept and nodes.filter(node => set.has(node)) == kept
  expect set.count() == kept.size
  expect set.list_in(0, node_count) == kept

  var table = copy nodes
  set.fill(edit table, 7)
  expect table == nodes.map(node => if node % 3 == 0 { node } else { 7 })

  numbering = Numbering(set)
  expect kept.map(node => numbering.of(node)) == nodes[..kept.size]
  expect set.estimate(node => Int(node)) == kept.sum(node => Int(node))
}

test "a set can be made from a table, or as the image of another" {
  node_count = each(0, 1, 64, 65, 1000, 5000)
  table = List.filled_by(node_count, node => u32(node * 7 % node_count))
  set = NodeSet.matching(table, (node, entry) => entry < node)
  expect set.list()
    == List.filled_by(node_count, node => u32(node)).filter(node => table[node] < node)
  expect set.image(table.map(entry => entry / 2)).list()
    == Set.of(set.list().map(node => table[node] / 2)).keys().sorted()
}
