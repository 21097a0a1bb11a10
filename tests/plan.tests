// Plans for a few graphs whose answers are known.
import knots { Graph, Groups, Link, Node, Plan, UnknownChange, UnknownSlowNode }
import ../test/support/drawing { graph_of, link, links_of }
import ../test/support/panics { panic_message, panics }

fn plan_of(node_count: Int, links: [Link]) -> Plan {
  graph = Graph.new(node_count, links)
  Plan.of(graph, Groups.of(graph))
}

// Its groups are {0}, {1, 3, 4}, {2}, {5, 8}, {6}, {7} and {9}.
fn sample_plan(is_reversed: Bool) -> Plan {
  from_low_groups =
    links_of([(0, 4), (0, 3), (0, 2), (3, 1), (1, 4), (4, 3), (1, 2), (4, 5), (3, 8)])
  others = links_of([(4, 7), (5, 8), (8, 5), (8, 6), (5, 2), (7, 2), (7, 2), (6, 6)])
  links = from_low_groups + others
  plan_of(10, if is_reversed { links.reversed() } else { links })
}

// Its only knot is {3, 4}, and its working order is [0, 9, 1, 2, 3, 8, 5, 7, 6].
fn jobs_plan() -> Plan {
  plan_of(10, links_of([(1, 0), (2, 0), (3, 4), (4, 3), (4, 0), (5, 1), (6, 5), (7, 1), (8, 9)]))
}

test "the working order is by level, and then by name" {
  plan = sample_plan(each(false, true))
  expect plan.level_count() == 4 and plan.groups_on(0) == [2, 6, 9] and plan.groups_on(1) == [5, 7]
  expect plan.groups_on(2) == [1] and plan.groups_on(3) == [0]
  expect plan.order() == [2, 6, 9, 5, 7, 1, 0]
  expect plan.level_of(8) == 1 and plan.level_of(4) == 2
}

test "a chain takes the lowest-named target on the level below" {
  plan = sample_plan(each(false, true))
  expect plan.chain(0) == [0, 1, 5, 2] and plan.chain(4) == [1, 5, 2] and plan.chain(6) == [6]
}

test "a group's sources are the other groups that link to it" {
  plan = sample_plan(each(false, true))
  expect plan.sources(2) == [0, 1, 5, 7] and plan.sources(8) == [1] and plan.sources(6) == [5]
  expect plan.sources(0).is_empty() and plan.sources(9).is_empty()
}

test "the link behind a step is the lowest of my own" {
  plan = sample_plan(each(false, true))
  expect plan.link_behind(1, 5) == Link { from: 3, to: 8 }
  expect plan.link_behind(4, 8) == Link { from: 3, to: 8 }
  expect plan.link_behind(0, 1) == Link { from: 0, to: 3 }
  expect plan.link_behind(7, 2) == Link { from: 7, to: 2 }
}

test "there's none against a link, along a longer path, or inside a group" {
  plan = sample_plan(each(false, true))
  expect plan.link_behind(5, 1) is none and plan.link_behind(0, 5) is none
  expect plan.link_behind(1, 4) is none and plan.link_behind(6, 6) is none
}

test "a list to redo has the changed groups and all that need them, in working order" {
  plan = sample_plan(each(false, true))
  expect plan.redo([6]) == [6, 5, 1, 0] and plan.redo([4, 7, 4]) == [7, 1, 0]
  expect plan.redo([0, 9]) == [9, 0] and plan.redo([2]) == [2, 5, 7, 1, 0]
  expect plan.redo([]).is_empty()
}

test "the first changed node that doesn't exist is refused, and leaves no trace" {
  plan = sample_plan(each(false, true))
  expect plan.redo([2, 12, 10]) fails UnknownChange { position: 1, node: 12 }
  expect plan.redo([10]) fails UnknownChange { position: 0, node: 10 }
  expect plan.redo([6]) == [6, 5, 1, 0]
  expect "{UnknownChange { position: 1, node: 12 }}"
    == "change 1 names node 12, which isn't in the graph"
}

test "with no slow nodes, a list to redo is in working order" {
  plan = jobs_plan()
  expect plan.order() == [0, 9, 1, 2, 3, 8, 5, 7, 6] and plan.redo([0]) == [0, 1, 2, 3, 5, 7, 6]
  expect plan.redo_slow_last([0], []) == [0, 1, 2, 3, 5, 7, 6]
}

test "a group goes last if any of its members is slow" {
  plan = jobs_plan()
  expect plan.redo_slow_last([0], [2]) == [0, 1, 3, 5, 7, 6, 2]
  expect plan.redo_slow_last([0], [4]) == [0, 1, 2, 5, 7, 6, 3]
  expect plan.redo_slow_last([0], [3, 4]) == [0, 1, 2, 5, 7, 6, 3]
}

test "the slow groups keep their working order, however they're given" {
  plan = jobs_plan()
  expect plan.redo_slow_last([0], [7, 2, 4, 7]) == [0, 1, 5, 6, 2, 3, 7]
  expect plan.redo_slow_last([9, 0], [8, 2]) == [0, 9, 1, 3, 5, 7, 6, 2, 8]
}

test "a changed group can be slow" {
  plan = jobs_plan()
  expect plan.redo_slow_last([8, 2], [8, 2]) == [2, 8]
  expect plan.redo_slow_last([8, 2], [2]) == [8, 2]
}

test "a slow group that the change doesn't affect makes no difference" {
  plan = jobs_plan()
  expect plan.redo_slow_last([1], [2, 7, 8]) == [1, 5, 6, 7]
  expect plan.redo_slow_last([1], [2, 8]) == [1, 5, 7, 6]
  expect plan.redo_slow_last([], [2]).is_empty()

  // 2 needs 0, but 0 isn't being redone, so there's nothing to wait for.
  expect plan.redo_slow_last([2, 8], [0]) == [2, 8]
}

test "whatever needs a slow group in the list moves with it" {
  plan = jobs_plan()
  expect plan.redo_slow_last([0], [5]) == [0, 1, 2, 3, 7, 5, 6]
  expect plan.redo_slow_last([0], [1]) == [0, 2, 3, 1, 5, 7, 6]
  expect plan.redo_slow_last([0], [2, 1]) == [0, 3, 1, 2, 5, 7, 6]
  expect plan.redo_slow_last([0, 9], [0]) == [9, 8, 0, 1, 2, 3, 5, 7, 6]

  // 8 is slow, and 1 needs its group by a link from 3.
  expect sample_plan(each(false, true)).redo_slow_last([2], [8]) == [2, 7, 5, 1, 0]
}

test "the first slow node that doesn't exist is refused, even if nothing changed" {
  plan = jobs_plan()
  expect plan.redo_slow_last([0], [2, 12, 10]) fails UnknownSlowNode { position: 1, node: 12 }
  expect plan.redo_slow_last([], [10]) fails UnknownSlowNode { position: 0, node: 10 }
  expect "{UnknownSlowNode { position: 1, node: 12 }}"
    == "slow node 12, at position 1, isn't in the graph"
}

test "but a changed node that doesn't exist is reported ahead of it" {
  slow: List<Node> = [each(u32(10), 2)]
  expect jobs_plan().redo_slow_last([0, 11], slow) fails UnknownChange { position: 1, node: 11 }
}

test "a graph with no nodes has no levels" {
  plan = plan_of(0, [])
  expect plan.level_count() == 0 and plan.order().is_empty()
  expect panics(() => { _ = plan.groups_on(0) })
  expect plan.redo([]).is_empty()
  expect plan.redo([0]) fails UnknownChange { position: 0, node: 0 }
  expect plan.redo_slow_last([], []).is_empty()
  expect plan.redo_slow_last([], [0]) fails UnknownSlowNode { position: 0, node: 0 }
}

test "a level that doesn't exist causes a panic" {
  (plan, level) = (sample_plan(false), each(4, -1, 1 << 32, Int.max_value()))
  expect panics(() => { _ = plan.groups_on(level) })
}

test "a node that doesn't exist causes a panic" {
  (plan, node) = (sample_plan(false), each(u32(10), 0xffff_ffff))
  expect panics(() => { _ = plan.sources(node) })
  expect panics(() => { _ = plan.level_of(node) })
  expect panics(() => { _ = plan.chain(node) })
  expect panics(() => { _ = plan.link_behind(node, 0) })
  expect panics(() => { _ = plan.link_behind(9, node) })
  expect panics(() => { _ = plan.link_behind(node, node) })
}

test "so do the groups of a graph with another number of nodes" {
  (graph, groups) = (Graph.new(3, []), Groups.of(Graph.new(each(2, 4), [])))
  expect panics(() => { _ = Plan.of(graph, groups) })
}

test "and groups that were found before a link was added, dropped or turned round" {
  groups = Groups.of(graph_of(3, [(0, 1), (1, 2)]))
  pairs = each(List<(Node, Node)>.filled(1, (0, 1)), [(0, 1), (1, 2), (2, 0)], [(0, 1), (2, 1)])
  graph = graph_of(3, pairs)
  expect panics(() => { _ = Plan.of(graph, groups) })
}

// The graph's links have changed since its groups were found.
fn stale_plan(node_count: Int, before: [(Node, Node)], now: [(Node, Node)]) -> Plan {
  groups = Groups.of(graph_of(node_count, before))
  Plan.of(graph_of(node_count, now), groups)
}

test "old groups can't put a job before one that it now needs" {
  expect panics(() => { _ = stale_plan(2, [(1, 0)], [(0, 1)]) })
  expect plan_of(2, links_of([(0, 1)])).order() == [1, 0]
}

test "old groups can't hide a new knot" {
  expect panics(() => { _ = stale_plan(4, [(1, 0), (2, 3)], [(1, 2), (2, 1)]) })
  expect plan_of(4, links_of([(1, 2), (2, 1)])).order() == [0, 1, 3]
}

test "old groups cause a panic even if no level has changed" {
  expect panics(() => { _ = stale_plan(4, [(2, 0), (3, 1)], [(2, 1), (3, 0)]) })
}

test "old groups that still fit give a plan, with the graph's new links" {
  plan = stale_plan(3, [(0, 1), (1, 0), (2, 0)], [(2, 1), (1, 0), (0, 1), (2, 1)])
  expect plan.order() == [0, 2] and plan.link_behind(2, 0) == Link { from: 2, to: 1 }
}

test "a knot that has come apart stays one job" {
  expect stale_plan(3, [(0, 1), (1, 0), (2, 0)], [(0, 1), (2, 0)]).order() == [0, 2]
}

test "links from nodes to themselves make no difference to whether groups fit" {
  plan = stale_plan(2, [(1, 0)], [(1, 0), (0, 0), (1, 1)])
  expect plan.order() == [0, 1] and plan.sources(0) == [1] and plan.link_behind(1, 1) is none
}

test "a knot that has come apart is one job in every answer" {
  plan = stale_plan(3, [(0, 1), (1, 0), (2, 0)], [(0, 1), (2, 1)])
  expect plan.redo([0]) == [0, 2] and plan.chain(2) == [2, 0]
  expect plan.link_behind(2, 0) == Link { from: 2, to: 1 } and plan.link_behind(0, 1) is none
}

// With this many links between groups, the check finds them again and doesn't tick them off.
test "groups with many targets fit their links in any order, and don't if one is missing" {
  nodes = List.filled_by(40, node => u32(node))
  links = nodes.flat_map(from => nodes[..from].map(to => Link { from, to }))
  groups = Groups.of(Graph.new(40, links))

  repeated = links.reversed().repeat(3)
  plan = Plan.of(Graph.new(40, repeated), groups)
  expect plan.level_count() == 40 and plan.order() == nodes

  fewer = Graph.new(40, repeated.filter(given => given != link(39, 0)))
  expect Plan.of(fewer, Groups.of(fewer)).level_count() == 40
  expect panic_message(() => { _ = Plan.of(fewer, groups) }) == "these groups don't fit the graph"
}
