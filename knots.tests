fn graph_of(node_count: Int, pairs: [(Node, Node)]) -> Graph {
  Graph.new(node_count, pairs.map(((from, to)) => Link { from, to }))
}

test "a graph keeps its links in both directions, with repeats and in order" {
  graph = graph_of(4, [(0, 2), (1, 1), (0, 1), (0, 2)])
  expect graph.node_count() == 4 and graph.link_count() == 4
  expect graph.targets(0) == [2, 1, 2] and graph.sources(0).is_empty()
  expect graph.targets(1) == [1] and graph.sources(1) == [1, 0]
  expect graph.targets(3).is_empty() and graph.sources(3).is_empty()
}

test "the first link to or from a node that doesn't exist is refused" {
  expect graph_of(2, [(0, 1), (1, 2), (7, 0)]) fails :unknown_node(UnknownNode {
    position: 1,
    node: 2,
  })

  expect graph_of(2, [(0xffff_ffff, 0)]) fails :unknown_node(UnknownNode {
    position: 0,
    node: 0xffff_ffff,
  })

  expect graph_of(0, [(0, 0)]) fails :unknown_node(UnknownNode { position: 0, node: 0 })
}

test "a node count that's out of range is refused" {
  expect graph_of(-1, []) fails :bad_node_count(-1)
  expect graph_of(max_nodes + 1, []) fails :bad_node_count(0x1_0000_0000)
}

test "a refusal says what was wrong" {
  unknown = GraphError.unknown_node(UnknownNode { position: 3, node: 9 })
  expect "{unknown}" == "link 3 names node 9, which isn't in the graph"
  expect "{GraphError.bad_node_count(-1)}" == "a graph has from 0 to 4294967295 nodes, and not -1"
}
