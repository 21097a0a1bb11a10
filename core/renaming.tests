test "the picks whose nodes are marked come first, in order" (nodes: List<u8>, marks: [u64; 4]) {
  all = List.filled_by(nodes.size, at => u32(at))
  var picked = copy all
  count = keep_marked(marks, nodes.map(node => u32(node)), edit picked)
  expect picked[..count] == all.filter(at => node_set.is_marked(marks, nodes[at]))
}
