import ./digraph { Graph, Link }

// Node 0 links to a level of `width` nodes, and each of those has two links to a second such level.
// The `ballast` is nodes that can't be reached, which make looking back seem costly.
fn fan(width: Int, ballast: Int) -> Graph {
  var links = List<Link>()
  for k in 0..width {
    links.push(Link { from: 0, to: u32(1 + k) })
    for to in [k, (k + 1) % width] {
      links.push(Link { from: u32(1 + k), to: u32(1 + width + to) })
    }
  }

  Graph.new(2 * width + 2 + ballast, links)
}

test "a level is crossed on one thread, in lanes, or all at once in either direction" {
  (width, ballast) = each((10, 1000), (400, 0), (2100, 8000), (2100, 0))
  graph = fan(width, ballast)
  var within = NodeSet.full(graph.node_count())
  within.remove(3)
  within.remove(4)

  // Nodes 3 and 4 are the only ways to node `width + 4`.
  expected = List
    .filled_by(2 * width + 1, node => u32(node))
    .filter(node => node != 3 and node != 4 and node != width + 4)
  expect reach(graph.forward, graph.backward, within, 0, 0)?.list() == expected
  expect reach(graph.backward, graph.forward, within, u32(width + 2), 0)?.list()
    == [0, 1, 2, u32(width + 2)]
}

test "lanes hand a hub back, and nothing that they've found is lost" {
  // The fan's last node is a hub, whose links all lead to new nodes.
  var links = List<Link>()
  for k in 1..=400 {
    links.append([Link { from: 0, to: u32(k) }, Link { from: u32(k), to: u32(400 + k) }])
  }

  for to in 801..10_000 { links.push(Link { from: 800, to: u32(to) }) }
  graph = Graph.new(10_001, links)
  expect reach(graph.forward, graph.backward, NodeSet.full(10_001), 0, 0)?.list()
    == List.filled_by(10_000, node => u32(node))
}
