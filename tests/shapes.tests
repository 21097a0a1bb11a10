// Compares the package with the plain version, on graphs that are cut into many batches.
import knots { Graph, Groups, Link, Plan }
import random
import ../test/support/drawing { turned }
import ../test/support/plain
import ../test/support/plain_plan
import ../test/support/shapes { LightShape }

fn mistake_on(node_count: Size, links: [Link]) -> Text? {
  graph = Graph.new(node_count, links)
  groups = Groups.of(graph)
  plain.first_mistake(node_count, links, groups)
    else plain_plan.first_mistake(node_count, links, groups, Plan.of(graph, groups))
}

test "each shape gets the plain version's answer" {
  set_time_limit(120s)

  shape = each(shapes.light)
  node_count = each(64, 257, 6000)
  expect mistake_on(node_count, shape.links(node_count, 1)) is none
  expect mistake_on(node_count, shape.shuffled_links(node_count, 2)) is none
}

type SomeNodes = Int where 4 <= it <= 700

test "so does a shape with stray links" (
  shape: LightShape,
  node_count: SomeNodes,
  seed: u16,
  strays: List<(u16, u16)>,
) {
  set_time_limit(120s)

  var links = shape.shuffled_links(node_count, seed)
  for (a, b) in strays {
    links.push(Link { from: u32(a % node_count), to: u32(b % node_count) })
  }

  expect mistake_on(node_count, links) is none
}

test "so does a shape that's numbered in order, with stray links" (
  shape: LightShape,
  seed: u16,
  strays: List<(u16, u16)>,
) {
  set_time_limit(120s)

  // This many nodes make five batches.
  node_count = 1100
  var links = shape.links(node_count, seed)
  for (a, b) in strays.first_items(seed % 8) {
    links.push(Link { from: u32(a % node_count), to: u32(b % node_count) })
  }

  expect mistake_on(node_count, links) is none
}

// Whether a batch may ignore the links that fall out of it depends on just how the others rise.
test "so do dependencies with links to newer nodes, at any distance" (seed: u16) {
  set_time_limit(120s)

  node_count = 1100
  var rng = random.new(seed), links = List<Link>()
  for node in 1..node_count {
    for reach in [8, 400] {
      if rng.chance(0.6) {
        links.push(Link { from: u32(node), to: u32(node - 1 - rng.below(min(node, reach))) })
      }
    }
  }

  farthest = 1 << rng.between(2, 10)
  for _ in 0..rng.below(24) {
    from = rng.below(node_count)
    links.push(Link { from: u32(from), to: u32(min(from + rng.below(farthest), node_count - 1)) })
  }

  expect mistake_on(node_count, links) is none
  expect mistake_on(node_count, turned(links)) is none
}
