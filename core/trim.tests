import ../test/support/drawing { graph_of }
import ./digraph { Node }

fn left_after_trim(node_count: Size, pairs: [(Node, Node)]) -> List<Node> {
  var living = NodeSet.full(node_count)
  trim(graph_of(node_count, pairs), edit living)
  living.list()
}

test "the paths into and out of a knot are trimmed" {
  expect left_after_trim(7, [(0, 1), (1, 2), (2, 3), (3, 2), (3, 4), (4, 5)]) == [2, 3]
}

test "a link to itself is no way in or out" {
  expect left_after_trim(3, [(0, 0), (0, 1), (1, 2), (2, 1)]) == [1, 2]
}

test "a long path gets just one round" {
  path = List.filled_by(999, node => (u32(node), u32(node + 1)))
  expect left_after_trim(1000, path).size == 998
}
