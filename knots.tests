import ./test/support/drawing { graph_of, link, ring }
import ./test/support/panics { panics }

test "a graph keeps its links in both directions, with repeats and in order" {
  graph = graph_of(4, [(0, 2), (1, 1), (0, 1), (0, 2)])
  expect graph.node_count() == 4 and graph.link_count() == 4
  expect graph.targets(0) == [2, 1, 2] and graph.sources(0).is_empty()
  expect graph.targets(1) == [1] and graph.sources(1) == [1, 0]
  expect graph.targets(3).is_empty() and graph.sources(3).is_empty()
}

test "the first link to or from a node that doesn't exist is refused" {
  expect graph_of(2, [(0, 1), (1, 2), (7, 0)]) fails :unknown_node(UnknownNode {
    position: 1,
    node: 2,
  })

  expect graph_of(2, [(0xffff_ffff, 0)]) fails :unknown_node(UnknownNode {
    position: 0,
    node: 0xffff_ffff,
  })

  expect graph_of(0, [(0, 0)]) fails :unknown_node(UnknownNode { position: 0, node: 0 })
}

test "if both ends of that link are bad, the failure names the node that it leaves" {
  expect graph_of(3, [(0, 1), (5, 4), (9, 0)]) fails :unknown_node(UnknownNode {
    position: 1,
    node: 5,
  })
}

test "a node count that's out of range is refused" {
  expect graph_of(-1, []) fails :bad_node_count(-1)
  expect graph_of(max_nodes + 1, []) fails :bad_node_count(0x1_0000_0000)
  expect graph_of(-1, [(0, 0)]) fails :bad_node_count(-1)
}

test "a refusal says what was wrong" {
  unknown = GraphError.unknown_node(UnknownNode { position: 3, node: 9 })
  expect "{unknown}" == "link 3 names node 9, which isn't in the graph"
  expect "{GraphError.bad_node_count(-1)}" == "a graph has from 0 to 4294967295 nodes, and not -1"
}

test "two knots, a lone node that links to itself, and one that doesn't" {
  groups = Groups.of(graph_of(7, [
    (5, 1),
    (1, 3),
    (3, 5),
    (1, 1),
    (3, 2),
    (5, 4),
    (2, 4),
    (4, 2),
    (4, 0),
    (6, 6),
    (6, 3),
  ]))

  expect groups.names() == [0, 1, 2, 6] and groups.knots() == [1, 2, 6]
  expect groups.group_of(5) == 1 and groups.index_of(4) == 2 and groups.members(3) == [1, 3, 5]
  expect groups.cycle(5) == [1, 3, 5] and groups.cycle(6) == [6] and groups.cycle(0).is_empty()
  expect groups.targets(1) == [2] and groups.targets(2) == [0] and groups.targets(6) == [1]
  expect groups.targets(0).is_empty() and groups.link_count() == 3
}

test "asking about a node that doesn't exist causes a panic" {
  graph = graph_of(3, [(0, 1), (1, 0)])
  groups = Groups.of(graph)
  expect panics(() => { _ = groups.group_of(3) })
  expect panics(() => { _ = groups.index_of(3) })
  expect panics(() => { _ = groups.members(3) })
  expect panics(() => { _ = groups.cycle(3) })
  expect panics(() => { _ = groups.targets(3) })
  expect panics(() => { _ = graph.targets(3) })
  expect panics(() => { _ = graph.sources(3) })
}

// The first knot is just large enough to give each of the three a task of its own.
test "a large knot and the smaller ones after it each get a shortest cycle" {
  links = ring(0, 1024) + [link(500, 0)] + ring(1024, 2047) + ring(2047, 2049)
  groups = Groups.of(Graph.new(2049, links))
  expect groups.knots() == [0, 1024, 2047]
  expect groups.cycle(0) == List.filled_by(501, k => u32(k))
  expect groups.cycle(1024) == List.filled_by(1023, k => u32(1024 + k))
  expect groups.cycle(2047) == [2047, 2048]
}
