import ../test/support/drawing { graph_of }
import ../test/support/panics { panic_message }
import ./groups { Groups }

test "a slip in the proposed levels causes a panic, which doesn't blame the caller" {
  groups = Groups.of(graph_of(3, [(2, 1), (1, 0)]))
  heights = checked_heights(groups.partition, groups.links, [0, 1, 2])
  expect heights.map(height => height.level) == [0, 1, 2]
  expect panic_message(() => {
    _ = checked_heights(groups.partition, groups.links, [0, 1, 1])
  }) == "a proposed level is wrong, though the groups fit"
}

test "proposing the levels doesn't panic if the targets and the sources disagree" {
  groups = Groups.of(graph_of(3, [(1, 0)]))
  graph = graph_of(3, each(List<(Node, Node)>(), [(1, 0), (2, 0)], [(0, 1)]))
  source_rows = GroupLinks.of(graph.backward, graph.forward, groups.partition)
  expect propose_levels(groups.partition, groups.links, source_rows).size == 3
}
