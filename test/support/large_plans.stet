// Plans for graphs of millions of nodes, which are very deep or have a group with very many
// links. It prints what's wrong, if anything is.
import knots { Graph, Groups, Link, Node, Plan, UnknownSlowNode }
import ./drawing { link, turned }
import ./shapes { Shape }

const million = 1_000_000
const last: Node = 1_999_999

// A million small questions would take hours if each cost a pass over the graph or its giant.
const time_limit = 10s

data Wrong { what: Text }

fn check(what: Str, is_right: Bool) {
  if not is_right { fail Wrong { what } }
}

fn plan_of(links: [Link]) -> Plan {
  graph = Graph.new(2 * million, links)
  Plan.of(graph, Groups.of(graph))
}

// Each pair of nodes is a knot, which needs the next pair.
fn check_pairs() {
  var links = List<Link>()
  for even in 0..2 * million by 2 {
    links.extend([link(even, even + 1), link(even + 1, even)])
    if even + 2 <= last { links.push(link(even + 1, even + 2)) }
  }

  plan = plan_of(links)
  evens = List.filled_by(million, k => u32(2 * k))
  check("the pairs' count of levels", plan.level_count() == million)
  check("the pairs' lowest level", plan.groups_on(0) == [1_999_998])
  check("the pairs' highest level", plan.groups_on(999_999) == [0] and plan.level_of(0) == 999_999)
  check("the chain through all the pairs", plan.chain(1) == evens)
  check("redoing all the pairs", plan.redo([last]) == evens.reversed())
  check("waiting for the lowest pair", plan.redo_slow_last([last], [last]) == evens.reversed())

  start = Clock.monotonic()
  for _ in 0..million { check("redoing two pairs", plan.redo([3]) == [2, 0]) }
  check("the time to redo two pairs", Clock.monotonic() - start < time_limit)
}

// The first million nodes are a ring, and each links to a leaf of its own.
fn ring_with_leaves() -> List<Link> {
  var links = List<Link>()
  for node in 0..million {
    links.extend([link(node, (node + 1) % million), link(node, last - node)])
  }

  links
}

fn check_leaves() {
  plan = plan_of(ring_with_leaves())
  leaves = List.filled_by(million, k => u32(million + k))
  check("the ring's count of levels", plan.level_count() == 2)
  check("the ring's levels", plan.groups_on(0) == leaves and plan.groups_on(1) == [0])

  start = Clock.monotonic()
  for leaf in leaves {
    check("the link to a leaf", plan.link_behind(0, leaf) == link(last - leaf, leaf))
    check("redoing a leaf", plan.redo([leaf]) == [leaf, 0])
  }

  check("the time for all the leaves", Clock.monotonic() - start < time_limit)
}

// The ring's chain goes through the very last of its million targets.
fn check_late_chain() {
  plan = plan_of(ring_with_leaves() + [link(last, last - 1)])
  start = Clock.monotonic()
  for node in 0..million {
    check("the ring's chain", plan.chain(u32(node)) == [0, last, last - 1])
  }

  check("the time for the ring's chains", Clock.monotonic() - start < time_limit)
}

// With the links turned round, the ring has a million sources.
fn check_roots() {
  plan = plan_of(turned(ring_with_leaves()))
  start = Clock.monotonic()
  for node in 0..million {
    root = last - u32(node)
    check("the ring's sources", plan.sources(u32(node)).size == million)
    check("the link from a root", plan.link_behind(root, 0) == link(root, node))
    check("the link to a root", plan.link_behind(0, root) is none)
    check("redoing a root", plan.redo([root]) == [root])
  }

  check("the time for all the roots", Clock.monotonic() - start < time_limit)
  check_slow_roots(plan)
}

fn check_slow_roots(plan: Plan) {
  // The ring is slow, and every root needs it, but these changes don't affect it.
  start = Clock.monotonic()
  for root in u32(million)..last {
    listed = plan.redo_slow_last([root, last], [0, root])
    check("redoing a slow root", listed == [last, root])
  }

  check("the time for the slow roots", Clock.monotonic() - start < time_limit)

  // A change to the ring would affect every root.
  refusing_start = Clock.monotonic()
  for _ in 0..million {
    _ = plan.redo_slow_last([0], [last + 1]) catch UnknownSlowNode(_) { continue }
    fail Wrong { what: "a slow node that doesn't exist was allowed" }
  }

  check("the time to refuse a slow node", Clock.monotonic() - refusing_start < time_limit)
}

// Every node but 0 links to 0, and the odd ones are slow.
fn check_slow_odds() {
  start = Clock.monotonic()
  graph = Graph.new(million + 1, List.filled_by(million, k => link(k + 1, 0)))
  evens = List.filled_by(million / 2 + 1, k => u32(2 * k))
  odds = List.filled_by(million / 2, k => u32(2 * k + 1))
  listed = Plan.of(graph, Groups.of(graph)).redo_slow_last([0], odds)
  check("leaving the odd nodes until last", listed == evens + odds)
  check("the time for the odd nodes", Clock.monotonic() - start < time_limit)
}

// Node 0 links ten times to each member of a giant knot.
fn check_links_into_giant(node_count: Size) {
  graph = Graph.new(node_count, Shape.into.links(node_count, 7))
  plan = Plan.of(graph, Groups.of(graph))
  check("the order with links into a giant", plan.order() == [1, 0])
  check("the lowest link into a giant", plan.link_behind(0, 1) == link(0, 1))
}

fn main() -> u8 {
  {
    check_pairs()
    check_leaves()
    check_late_chain()
    check_roots()
    check_slow_odds()
    check_links_into_giant(2 * million)
    check_links_into_giant(5 * million)
  } catch Wrong(wrong) {
    Log.line("wrong: {wrong.what}")
    return 1
  }

  0
}
