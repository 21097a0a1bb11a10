import ../test/support/drawing { graph_of }
import ./groups { Groups }

// The levels for the groups of one graph, with the sources from another.
fn levels_for(before: [(Node, Node)], now: [(Node, Node)]) -> List<u32>? {
  (groups, graph) = (Groups.of(graph_of(3, before)), graph_of(3, now))
  source_rows = GroupLinks.of(graph.backward, graph.forward, groups.partition)
  (try heights_of(groups.partition, groups.links, source_rows)).map(height => height.level)
}

test "there are no levels, and no panic, if the targets and the sources disagree" {
  expect levels_for([(2, 1), (1, 0)], [(2, 1), (1, 0)]) == [0, 1, 2]
  expect levels_for([(2, 1), (1, 0)], [(1, 0)]) is none
  expect levels_for([(1, 0)], [(1, 0), (2, 0)]) is none
}
