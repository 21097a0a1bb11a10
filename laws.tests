import ./test/support/drawing { links_of }
import ./test/support/shapes { Shape }

fn expect_the_laws(node_count: Size, links: [Link]) {
  groups = Groups.of(Graph.new(node_count, links))
  steps = step_table(node_count, links)
  expect has_the_groups(groups, steps)
  expect has_the_names(groups, node_count)
  expect has_the_knots(groups, links)
  expect has_real_cycles(groups, node_count, links)
  expect has_shortest_cycles(groups, links, steps)
  expect has_the_links_between(groups, node_count, links)
  expect has_no_cycles_between(groups, node_count)
}

test "the laws hold of each shape, across three batches" {
  set_time_limit(120s)

  shape = each(shapes.light)
  expect_the_laws(600, shape.links(600, 1))
  expect_the_laws(600, shape.shuffled_links(600, 2))
}

// Lanes start at a frontier of 256 nodes, and whole levels at 1,024.
test "they hold where a search runs in lanes, and by whole levels" {
  set_time_limit(120s)

  expect_the_laws(2200, each(Shape.dense, :web, :star).shuffled_links(2200, 1))
}

// Each answer here is the right one for another graph, which differs in just one way.
test "the laws refuse a wrong answer" {
  links = links_of([(0, 1), (1, 2), (2, 0), (1, 0), (2, 3), (3, 4), (4, 4)])
  steps = step_table(5, links)

  split = Groups.of(Graph.new(5, links.filter(link => link != Link { from: 2, to: 0 })))
  merged = Groups.of(Graph.new(5, links + links_of([(4, 3)])))
  expect not has_the_groups(split, steps) and not has_the_groups(merged, steps)

  missing_knot = Groups.of(Graph.new(5, links[..6]))
  expect not has_the_knots(missing_knot, links)

  false_cycle = Groups.of(Graph.new(5, links_of([(0, 2)]) + links))
  expect not has_real_cycles(false_cycle, 5, links)

  long_cycle = Groups.of(Graph.new(5, links.filter(link => link != Link { from: 1, to: 0 })))
  expect not has_shortest_cycles(long_cycle, links, steps)

  missing_target = Groups.of(Graph.new(5, links.filter(link => link.to != 3)))
  indirect_target = Groups.of(Graph.new(5, links + links_of([(0, 4)])))
  expect not has_the_links_between(missing_target, 5, links)
  expect not has_the_links_between(indirect_target, 5, links)
}
