// Compares the package with the spec's own words, on graphs small enough to try every pair of
// nodes.
import knots { Graph, Groups, Link, Node, Plan }
import ../test/support/plain_plan

// Whether each node can reach each other one, in any number of steps, including none.
fn reach_table(node_count: Int, links: [Link]) -> List<List<Bool>> {
  var reaches = List.filled_by(node_count, a => List.filled_by(node_count, b => a == b))
  for link in links { reaches[link.from][link.to] = true }
  for via in 0..node_count {
    for a in 0..node_count {
      for b in 0..node_count {
        if reaches[a][via] and reaches[via][b] { reaches[a][b] = true }
      }
    }
  }

  reaches
}

// The fewest links that lead from a node back to itself, without a link from any node to itself.
fn shortest_round_trip(node_count: Int, links: [Link], start: Node) -> Int? {
  var here = Set.of([start])
  for steps in 1..=node_count {
    here = Set.of(
      links.filter(link => here.has(link.from) and link.from != link.to).map(link => link.to)
    )
    if here.has(start) { return steps }
  }

  none
}

fn expect_a_cycle(node_count: Int, links: [Link], name: Node, cycle: [Node]) {
  has_own_link = links.has(Link { from: name, to: name })
  expect cycle.size == (shortest_round_trip(node_count, links, name) else Int(has_own_link))
  expect cycle.is_empty() or cycle[0] == name
  for k, from in cycle {
    expect links.has(Link { from, to: cycle[(k + 1) % cycle.size] })
  }
}

fn expect_no_cycles_between(node_count: Int, groups: Groups) {
  links = groups.names().flat_map(from => groups.targets(from).map(to => Link { from, to }))
  reaches = reach_table(node_count, links)
  expect not links.any(link => reaches[link.to][link.from])
}

// Nothing is built twice, or before something that it needs.
fn expect_needs_first(reaches: [List<Bool>], order: [Node]) {
  for k, name in order { expect not order[k + 1..].any(later => reaches[name][later]) }
}

// Just the slow groups move to the end, unless that would put a group before one that it needs.
// Then no more groups move than have to.
fn expect_slow_last(reaches: [List<Bool>], plan: Plan, changed: [Node], slow: [Node]) {
  (usual, listed) = (plan.redo(changed), plan.redo_slow_last(changed, slow))
  expect listed.sorted() == usual.sorted()
  expect_needs_first(reaches, listed)

  slow_groups = usual.filter(name => slow.any(node => reaches[name][node] and reaches[node][name]))
  quick = usual.filter(name => not slow_groups.has(name))
  held_up = quick.filter(name => slow_groups.any(other => reaches[name][other]))
  if held_up.is_empty() {
    expect listed == quick + slow_groups
  } else {
    free = quick.filter(name => not held_up.has(name))
    expect listed == free + usual.filter(name => not free.has(name))
  }
}

fn expect_the_spec(node_count: Int, links: [Link]) {
  graph = Graph.new(node_count, links)
  groups = Groups.of(graph)
  reaches = reach_table(node_count, links)
  nodes = List.filled_by(node_count, node => u32(node))
  mutual = nodes.map(node => nodes.filter(other => reaches[node][other] and reaches[other][node]))
  expect groups.names() == nodes.filter(node => mutual[node][0] == node)
  for node in nodes {
    name = mutual[node][0]
    expect groups.group_of(node) == name and groups.names()[groups.index_of(node)] == name
    expect groups.members(node) == mutual[node]
    expect_a_cycle(node_count, links, name, groups.cycle(node))

    exits = links.filter(link => mutual[node].has(link.from) and not mutual[node].has(link.to))
    expect groups.targets(node)
      == nodes.filter(other => exits.any(link => mutual[link.to][0] == other))
  }

  expect groups.link_count() == groups.names().sum(name => groups.targets(name).size)
  expect_no_cycles_between(node_count, groups)

  expect groups.knots() == groups.names()
    .filter(name => links.any(link => link.from == name and reaches[link.to][name]))

  plan = Plan.of(graph, groups)
  expect plain_plan.first_mistake(node_count, links, groups, plan) is none
  expect_needs_first(reaches, plan.order())
  for node in nodes {
    changed: List<Node> = [node, nodes[(2 * node + 1) % node_count]]
    listed = plan.redo(changed)
    expect listed.sorted()
      == groups.names().filter(name => changed.any(other => reaches[name][other]))
    expect_needs_first(reaches, listed)

    expect plan.redo_slow_last(changed, []) == listed
    for slow in nodes {
      expect_slow_last(reaches, plan, changed, [slow])
      expect_slow_last(reaches, plan, changed, [slow, nodes[(slow + node) % node_count]])
    }
  }
}

test "every graph of up to three nodes meets the spec" {
  for node_count in 0..=3 {
    for chosen in 0..1 << (node_count * node_count) {
      var links = List<Link>()
      for bit in 0..node_count * node_count {
        link = Link { from: u32(bit / node_count), to: u32(bit % node_count) }
        if (chosen >> bit) & 1 == 1 { links.push(link) }
      }

      expect_the_spec(node_count, links)
    }
  }
}

type FewNodes = Int where 1 <= it <= 14

test "any small graph meets the spec" (node_count: FewNodes, pairs: List<(u8, u8)>) {
  links = pairs.map(((a, b)) => Link { from: u32(a % node_count), to: u32(b % node_count) })
  expect_the_spec(node_count, links)
}
