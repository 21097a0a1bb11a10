import random
import ../test/support/drawing { graph_of }
import ./digraph { Link }
import ./node_set { NodeSet }

test "islands ignore a link's direction, and aren't joined through a node that's gone" {
  graph = graph_of(7, [(4, 1), (4, 6), (6, 2), (2, 3), (5, 3)])
  var living = NodeSet.full(7)
  living.remove(2)

  // Nodes 3 to 6 become 2 to 5.
  expect label(graph.restricted_to(living, living.list())) == [0, 1, 2, 1, 2, 1]
}

test "an island that's too long for its labels to spread gets one label" {
  var order = List.filled_by(3000, node => u32(node)), rng = random.new(3)
  if each(false, true) { rng.shuffle(edit order) }
  graph = Graph.new(3000, List.filled_by(2999, k => Link { from: order[k], to: order[k + 1] }))
  expect label(graph) == List.filled(3000, u32(0))
}
