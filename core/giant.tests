import ./digraph { Link }
import ./trim
import ../test/support/drawing { ring }
import ../test/support/shapes { Shape }

// The nodes that are left, and each node's name.
fn extracted(node_count: Size, links: [Link]) -> (List<Node>, List<Node>) {
  var living = NodeSet.full(node_count), names = List.filled_by(node_count, node => u32(node))
  extract(Graph.new(node_count, links), edit living, edit names)
  (living.list(), names)
}

test "two giant knots are both extracted, though one leads to the other" {
  (left, names) = extracted(200, ring(0, 100) + ring(100, 200) + [Link { from: 5, to: 150 }])
  expect left.is_empty()
  expect names == List.filled(100, u32(0)) + List.filled(100, u32(100))
}

test "busy nodes in small knots don't hide the giant" {
  var links = ring(6, 400)
  for start in [0, 2, 4] { links.append(ring(start, start + 2).repeat(3)) }
  expect extracted(400, links).1[399] == 6
}

test "small knots are left for the tasks" {
  var links = List<Link>()
  for start in 0..100 by 2 { links.append(ring(start, start + 2)) }
  expect extracted(100, links).0.size == 100 - 2 * many_pivots
}

test "a long, thin knot is left for the tasks too" {
  expect extracted(20_000, ring(0, 20_000)).0.size == 20_000
}

test "a wide knot is extracted, though a long, thin loop hangs from it" {
  var links = ring(0, 1100)
  for spoke in 1100..20_000 {
    links.push(Link { from: 0, to: u32(spoke) })
    links.push(Link { from: u32(spoke), to: 0 })
  }

  (left, names) = extracted(20_000, links)
  expect left.is_empty() and names.all(name => name == 0)
}

// A knot of the nodes in `start..end`, which a search crosses in a few wide steps.
fn wide_knot(start: Int, end: Int) -> List<Link> {
  var links = ring(start, end)
  for k in 0..end - start {
    for step in [3 * k, 7 * k + 1] {
      links.push(Link { from: u32(start + k), to: u32(start + step % (end - start)) })
    }
  }

  links
}

// Whether a node is extracted, after the first trim that `Groups.of` does.
fn is_extracted(node_count: Size, links: [Link], node: Node) -> Bool {
  graph = Graph.new(node_count, links)
  var living = trim.linked_nodes(graph), names = List.filled_by(node_count, k => u32(k))
  expect living.has(node)
  extract(graph, edit living, edit names)
  not living.has(node)
}

test "a giant is extracted, though most nodes are leaves that hang from it" {
  var links = wide_knot(0, 1000)
  for leaf in 1000..20_000 { links.push(Link { from: u32(leaf % 1000), to: u32(leaf) }) }
  expect is_extracted(20_000, links, 0)
}

test "a giant is extracted, though a long path leads out of it" {
  var links = wide_knot(0, 8000)
  for node in 8000..10_000 { links.push(Link { from: u32(node - 1), to: u32(node) }) }
  expect is_extracted(10_000, links, 0)
}

test "a giant is extracted, though it has neither the busiest node nor the middle one" {
  var links = wide_knot(0, 400)
  for start in 400..1000 by 2 { links.append(ring(start, start + 2).repeat(9)) }
  expect is_extracted(1000, links, 0)
}

// The giant has a third of the nodes that have links, and the others are in no wide knot.
test "a giant is extracted, whatever surrounds it and however the nodes are numbered" {
  set_time_limit(120s)

  (size, others) = (6000, 12_000)
  shape = each(Shape.crumbs, :ladder, :layers, :ring, :chain, :deps)
  (start, others_start) = each((0, size), (others, 0))

  // Each of the others' links is there four times, so that they make the busiest pivots.
  var links = wide_knot(start, start + size)
  for link in shape.links(others, 1) {
    links.grow_by(4, Link { from: link.from + u32(others_start), to: link.to + u32(others_start) })
  }

  // Either all of the others lead into the giant, or it leads to their first.
  if each(true, false) {
    for k in 0..others {
      links.push(Link { from: u32(others_start + k), to: u32(start) })
    }
  } else {
    links.push(Link { from: u32(start), to: u32(others_start) })
  }

  node_count = each(1, 20) * (size + others)
  if each(false, true) { links = shapes.shuffled(node_count, links, 1) }

  // The first link is one of the giant's.
  expect is_extracted(node_count, links, links[0].from)
}
