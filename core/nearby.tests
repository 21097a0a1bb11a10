import ../test/support/drawing { graph_of, links_of }
import ./digraph { Link }

// A thousand nodes make four batches of 256. Each node links to the one 300 below it.
fn falling_with(pairs: [(Node, Node)]) -> Graph {
  falling = List.filled_by(700, node => Link { from: u32(node + 300), to: u32(node) })
  Graph.new(1000, falling + links_of(pairs))
}

// The nodes that are left, and those that got another's name.
fn trimmed(graph: Graph, is_in_order: Bool) -> (List<Node>, List<(Int, Node)>) {
  var living = NodeSet.full(1000), names = List.filled_by(1000, node => u32(node))
  if is_in_order {
    trim_in_order(graph, edit living, edit names)
  } else {
    trim_enclosed(graph, edit living, edit names)
  }

  (
    living.list(),
    List.filled_by(1000, node => (node, names[node])).filter(((node, name)) => name != node),
  )
}

test "a knot inside a batch is named, and one across two is left" {
  graph = falling_with([(400, 401), (401, 400), (511, 512), (512, 511)])
  expect trimmed(graph, true) == ([511, 512], [(401, 400)])
}

test "links that fall are trimmed, though most nodes have none" {
  graph =
    Graph.new(20_000, List.filled_by(700, node => Link { from: u32(node + 300), to: u32(node) }))
  var living = NodeSet.empty(20_000), names = List.filled_by(20_000, node => u32(node))
  for node in 0..1000 { living.add(u32(node)) }
  trim_in_order(graph, edit living, edit names)
  expect living.count() == 0
}

test "a knot is left whole if its cycle falls through a batch, and leaps back over it" {
  (left, renamed) = trimmed(falling_with([(10, 610), (310, 311), (311, 310)]), true)
  expect [10, 310, 311, 610].all(node => left.has(u32(node))) and renamed.is_empty()
}

test "so is one that climbs back through the batch" {
  (left, renamed) = trimmed(falling_with([(10, 300), (300, 610), (310, 311), (311, 310)]), true)
  expect [10, 300, 310, 311, 610].all(node => left.has(u32(node))) and renamed.is_empty()
}

test "links that mostly rise are read backward" {
  rising = List.filled_by(700, node => Link { from: u32(node), to: u32(node + 300) })
  graph = Graph.new(1000, rising + [Link { from: 400, to: 401 }, Link { from: 401, to: 400 }])
  expect trimmed(graph, true) == ([], [(401, 400)])
}

test "a knot with no way out of its batch is named, and so is one with no way in" {
  pairs: List<(Node, Node)> = [
    (1, 2),
    (2, 1),
    (300, 301),
    (301, 300),
    (300, 600),
    (600, 900),
    (900, 600),
    (600, 1),
  ]
  graph = graph_of(1000, pairs)
  expect trimmed(graph, false) == ([600, 900], [(2, 1), (301, 300)])
}
