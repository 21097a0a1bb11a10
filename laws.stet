// What the README says of a graph's `Groups`, in the spec's own words. Plans aren't covered here,
// but by test/support/plain_plan.stet and tests/model.tests. This file has no "pub module" line, so
// users can't import it.
//
// The laws are about plain links, so they cover building the graph too. Together they allow only
// one answer, apart from the choice among cycles that are equally short.
import ./knots { Graph, Groups, Link, Node }

// A claim is only tested where that takes few steps. So laws.tests applies the same laws to graphs
// that are large enough for batches, lanes and wide levels.
const few_nodes = 8

pub type SmallLink = Link where it.from < few_nodes and it.to < few_nodes

// `steps[a][b]` is the fewest links that lead from a to b, or none if a can't reach b.
fn step_table(node_count: Size, links: [Link]) -> List<List<u16?>> {
  var targets = List.filled(node_count, List<Node>())
  for link in links { targets[link.from].push(link.to) }

  List.filled_by(node_count, start => {
    var steps = List<u16?>.filled(node_count, none), queue = Deque<(Node, u16)>()
    steps[start] = 0
    queue.push_back((u32(start), 0))
    while queue.pop_front() is some((node, count)) {
      for target in targets[node] {
        if steps[target] is not none { continue }
        steps[target] = count + 1
        queue.push_back((target, count + 1))
      }
    }

    steps
  })
}

fn reach_each_other(steps: [List<u16?>], a: Node, b: Node) -> Bool {
  steps[a][b] is not none and steps[b][a] is not none
}

fn all_nodes(node_count: Size) -> List<Node> { List.filled_by(node_count, node => u32(node)) }

// Two nodes share a group exactly when each can reach the other, and the lowest is its name.
fn has_the_groups(groups: Groups, steps: [List<u16?>]) -> Bool {
  nodes = all_nodes(steps.size)
  nodes.all(node => {
    members = nodes.filter(other => reach_each_other(steps, node, other))
    groups.members(node) == members and groups.group_of(node) == members[0]
  })
}

fn has_the_names(groups: Groups, node_count: Size) -> Bool {
  nodes = all_nodes(node_count)
  groups.names() == nodes.filter(node => groups.group_of(node) == node)
    and nodes.all(node => groups.names().get(groups.index_of(node)) == groups.group_of(node))
}

// A group is a knot if one of its links stays inside it.
fn has_the_knots(groups: Groups, links: [Link]) -> Bool {
  inner = links.filter(link => groups.group_of(link.from) == groups.group_of(link.to))
  groups.knots() == Set.of(inner.map(link => groups.group_of(link.from))).keys().sorted()
}

// Each knot has a cycle, and nobody is sent to break one that isn't there, or is in another group.
fn has_real_cycles(groups: Groups, node_count: Size, links: [Link]) -> Bool {
  given = Set.of(links.map(link => (link.from, link.to)))
  all_nodes(node_count).all(node => {
    (name, cycle) = (groups.group_of(node), groups.cycle(node))
    cycle == groups.cycle(name)
      and cycle.first() == if groups.knots().has(name) { name } else { none }
  })
    and groups.knots().all(name => {
      cycle = groups.cycle(name)
      every k, from in cycle {
        groups.group_of(from) == name and given.has((from, cycle[(k + 1) % cycle.size]))
      }
    })
}

// A cycle ends with a link to the name. One from the name itself only counts if there's no other.
fn has_shortest_cycles(groups: Groups, links: [Link], steps: [List<u16?>]) -> Bool {
  groups.knots().all(name => {
    last_links = links.filter(link => link.to == name and link.from != name)
    ways_out = last_links.filter_map(link => steps[name][link.from])
    groups.cycle(name).size == 1 + (ways_out.min() else 0)
  })
}

// Two groups are linked, once, exactly when a member of one links straight to one of the other.
fn has_the_links_between(groups: Groups, node_count: Size, links: [Link]) -> Bool {
  pairs = links.map(link => (groups.group_of(link.from), groups.group_of(link.to)))
  between = Set.of(pairs.filter(((from, to)) => from != to)).keys().sorted()
  groups.names().flat_map(from => groups.targets(from).map(to => (from, to))) == between
    and groups.link_count() == between.size
    and all_nodes(node_count)
      .all(node => groups.targets(node) == groups.targets(groups.group_of(node)))
}

// Whoever handles the groups in the order of their links never waits on a circle of them.
fn has_no_cycles_between(groups: Groups, node_count: Size) -> Bool {
  between = groups.names().flat_map(from => groups.targets(from).map(to => Link { from, to }))
  steps = step_table(node_count, between)
  between.all(link => steps[link.to][link.from] is none)
}

pub fn groups_of(links: [SmallLink]) -> Groups {
  tested claim succeeds
  tested claim if succeeds { has_the_groups(result, step_table(few_nodes, links)) }
  tested claim if succeeds { has_the_names(result, few_nodes) }
  tested claim if succeeds { has_the_knots(result, links) }
  tested claim if succeeds { has_real_cycles(result, few_nodes, links) }
  tested claim if succeeds {
    has_shortest_cycles(result, links, step_table(few_nodes, links))
  }

  tested claim if succeeds { has_the_links_between(result, few_nodes, links) }
  tested claim if succeeds { has_no_cycles_between(result, few_nodes) }

  Groups.of(Graph.new(few_nodes, links))
}
