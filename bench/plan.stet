// Times making a plan, and asking it for the link behind every step and for a long list to redo,
// first as it is and then with one node in a hundred slow.
//
// The arguments are a number of nodes, and then any shapes to time in place of the usual four.
import knots { Graph, Groups, Plan }
import ../test/support/shapes { Shape }
import ./command { print_row }

fn count_links_behind(groups: Groups, plan: Plan) -> Int {
  groups.names()
    .sum(name => groups.targets(name).count(target => plan.link_behind(name, target) is not none))
}

fn time(shape: Shape, graph: Graph, groups: Groups) {
  slow = List.filled_by(graph.node_count() / 100, k => u32(100 * k + 99))
  start = Clock.monotonic()
  plan = Plan.of(graph, groups)
  made = Clock.monotonic()
  steps = count_links_behind(groups, plan)
  asked = Clock.monotonic()
  listed = plan.redo(plan.groups_on(0))
  redone = Clock.monotonic()
  _ = plan.redo_slow_last(plan.groups_on(0), slow)
  end = Clock.monotonic()

  counts = [plan.level_count(), steps, listed.size]
  times = [made - start, asked - made, redone - asked, end - redone]
  print_row([shape.name] + counts.map(n => "{n}") + times.map(t => "{t.ms()}"))
}

fn main() -> u8 {
  arguments = command.read_arguments("plan", command.realistic_shapes) else return 2
  node_count = arguments.node_count
  print_row(["shape", "levels", "steps", "to redo", "plan ms", "links ms", "redo ms", "slow ms"])
  for shape in arguments.shapes {
    graph = Graph.new(node_count, shape.links(node_count, 1))
    groups = Groups.of(graph)
    for _ in 0..3 { time(shape, graph, groups) }
  }

  0
}
