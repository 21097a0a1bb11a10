import ./digraph { Graph, Link }
import ./link_runs

test "a group's links are found in any batch, and under any of its members" {
  // Nodes 3, 300 and 599 are a tangle, which has more links than a run does.
  var links = List.filled_by(3 * link_runs.run_links, k => Link {
    from: u32(if k % 2 == 0 { 300 } else { 599 }),
    to: u32(k % 500),
  })

  links.append([
    Link { from: 255, to: 599 },
    Link { from: 256, to: 256 },
    Link { from: 256, to: 0 },
  ])
  name_of = List.filled_by(600, node => u32(if node == 300 or node == 599 { 3 } else { node }))

  (graph, partition) = (Graph.new(600, links), Partition(name_of, []))
  found = GroupLinks.of(graph.forward, graph.backward, partition)
  expect found.row(3) == List.filled_by(500, k => u32(k)).filter(name => name != 3 and name != 300)
  expect found.row(255) == [3] and found.row(256) == [0] and found.row(598).is_empty()
  expect found.count == 500 and found.self_linked.list() == [256]

  turned = GroupLinks.of(graph.backward, graph.forward, partition)
  expect turned.row(3) == [255] and turned.row(0) == [3, 256] and turned.count == 500
}
