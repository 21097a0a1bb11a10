import ../test/support/shapes

test "either way of checking accepts a graph's own groups, whatever its shape" {
  graph = Graph.new(600, each(shapes.light).shuffled_links(600, 1))
  groups = Groups.of(graph)
  source_rows = GroupLinks.of(graph.backward, graph.forward, groups.partition)
  expect are_ticked_off(groups.links, source_rows, groups.partition, proof_only(graph.forward))
  expect are_found_again(groups.links, graph, groups.partition)
}
