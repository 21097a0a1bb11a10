// Plans for graphs of two million nodes, which are very deep or have a giant knot with very many
// links out of it. It prints what's wrong, if anything is.
import knots { Graph, Groups, Link, Node, Plan }

const million = 1_000_000
const last: Node = 1_999_999

// A million small questions would take hours if each cost a pass over the graph or its giant.
const time_limit = 10s

data Wrong { what: Text }

fn check(what: Str, is_right: Bool) {
  if not is_right { fail Wrong { what } }
}

fn plan_of(links: [Link]) -> Plan {
  graph = Graph.new(2 * million, links)
  Plan.of(graph, Groups.of(graph))
}

fn link(from: Int, to: Int) -> Link { Link { from: u32(from), to: u32(to) } }

// Each pair of nodes is a knot, which needs the next pair.
fn check_pairs() {
  var links = List<Link>()
  for even in 0..2 * million by 2 {
    links.extend([link(even, even + 1), link(even + 1, even)])
    if even + 2 <= last { links.push(link(even + 1, even + 2)) }
  }

  plan = plan_of(links)
  evens = List.filled_by(million, k => u32(2 * k))
  check("the pairs' count of levels", plan.level_count() == million)
  check("the pairs' lowest level", plan.groups_on(0) == [1_999_998])
  check("the pairs' highest level", plan.groups_on(999_999) == [0] and plan.level_of(0) == 999_999)
  check("the chain through all the pairs", plan.chain(1) == evens)
  check("redoing all the pairs", plan.redo([last]) == evens.reversed())

  start = Clock.monotonic()
  for _ in 0..million { check("redoing two pairs", plan.redo([3]) == [2, 0]) }
  check("the time to redo two pairs", Clock.monotonic() - start < time_limit)
}

// The first million nodes are a ring, and each links to a leaf of its own.
fn ring_with_leaves() -> List<Link> {
  var links = List<Link>()
  for node in 0..million {
    links.extend([link(node, (node + 1) % million), link(node, last - node)])
  }

  links
}

fn check_leaves() {
  plan = plan_of(ring_with_leaves())
  leaves = List.filled_by(million, k => u32(million + k))
  check("the ring's count of levels", plan.level_count() == 2)
  check("the ring's levels", plan.groups_on(0) == leaves and plan.groups_on(1) == [0])

  start = Clock.monotonic()
  for leaf in leaves {
    check("the link to a leaf", plan.link_behind(0, leaf) == link(last - leaf, leaf))
    check("redoing a leaf", plan.redo([leaf]) == [leaf, 0])
  }

  check("the time for all the leaves", Clock.monotonic() - start < time_limit)
}

// The ring's chain goes through the very last of its million targets.
fn check_late_chain() {
  plan = plan_of(ring_with_leaves() + [link(last, last - 1)])
  start = Clock.monotonic()
  for node in 0..million {
    check("the ring's chain", plan.chain(u32(node)) == [0, last, last - 1])
  }

  check("the time for the ring's chains", Clock.monotonic() - start < time_limit)
}

// With the links turned round, the ring has a million sources.
fn check_roots() {
  plan = plan_of(ring_with_leaves().map(each => link(each.to, each.from)))
  start = Clock.monotonic()
  for node in 0..million {
    root = last - u32(node)
    check("the ring's sources", plan.sources(u32(node)).size == million)
    check("the link from a root", plan.link_behind(root, 0) == link(root, node))
    check("the link to a root", plan.link_behind(0, root) is none)
    check("redoing a root", plan.redo([root]) == [root])
  }

  check("the time for all the roots", Clock.monotonic() - start < time_limit)
}

fn main() -> u8 {
  {
    check_pairs()
    check_leaves()
    check_late_chain()
    check_roots()
  } catch Wrong(wrong) {
    Log.line("wrong: {wrong.what}")
    return 1
  }

  0
}
