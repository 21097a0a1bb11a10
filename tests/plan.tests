// Plans for a few graphs whose answers are known.
import knots { Graph, Groups, Link, Node, Plan }
import sim
import tasks

fn links_of(pairs: [(Node, Node)]) -> List<Link> { pairs.map(((from, to)) => Link { from, to }) }

fn plan_of(node_count: Int, links: [Link]) -> Plan {
  graph = Graph.new(node_count, links)
  Plan.of(graph, Groups.of(graph))
}

// Its groups are {0}, {1, 3, 4}, {2}, {5, 8}, {6}, {7} and {9}.
fn sample_plan(is_reversed: Bool) -> Plan {
  from_low_groups =
    links_of([(0, 4), (0, 3), (0, 2), (3, 1), (1, 4), (4, 3), (1, 2), (4, 5), (3, 8)])
  others = links_of([(4, 7), (5, 8), (8, 5), (8, 6), (5, 2), (7, 2), (7, 2), (6, 6)])
  links = from_low_groups + others
  plan_of(10, if is_reversed { links.reversed() } else { links })
}

fn panics(run: fn()) -> Bool {
  sim.allow_panics(1)
  tasks.isolated(() => run()) catch stop { return stop.reason is :panic }
  false
}

test "a group's sources are the other groups that link to it" {
  plan = sample_plan(each(false, true))
  expect plan.sources(2) == [0, 1, 5, 7] and plan.sources(8) == [1] and plan.sources(6) == [5]
  expect plan.sources(0).is_empty() and plan.sources(9).is_empty()
}

test "a node that doesn't exist causes a panic" {
  (plan, node) = (sample_plan(false), each(u32(10), 0xffff_ffff))
  expect panics(() => { _ = plan.sources(node) })
}

test "so do the groups of a graph with another number of nodes" {
  (graph, groups) = (Graph.new(3, []), Groups.of(Graph.new(each(2, 4), [])))
  expect panics(() => { _ = Plan.of(graph, groups) })
}
