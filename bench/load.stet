// Times a whole caller, which builds a graph, finds its groups and reads all of the answer.
//
// The arguments are a number of nodes, and then any shapes to time in place of the usual four.
import knots { Graph, Groups, Link, Node }
import ../test/support/shapes { Shape }
import ./command { print_row }

// Reads each node's group, each knot's cycle and all the links between groups.
fn checksum(node_count: Size, groups: Groups) -> u64 {
  var sum: u64 = 0
  for node in 0..node_count { sum = mix(sum, groups.group_of(u32(node))) }
  for knot in groups.knots() {
    for node in groups.cycle(knot) { sum = mix(sum, node) }
  }

  for name in groups.names() {
    for target in groups.targets(name) { sum = mix(sum, target) }
  }

  sum
}

fn mix(sum: u64, node: Node) -> u64 { sum.rotate_left(5) +% u64(node) }

fn time(shape: Shape, node_count: Size, links: [Link]) {
  start = Clock.monotonic()
  graph = Graph.new(node_count, links)
  built = Clock.monotonic()
  groups = Groups.of(graph)
  found = Clock.monotonic()
  sum = checksum(node_count, groups)
  end = Clock.monotonic()

  counts = [links.size, groups.names().size, groups.knots().size, groups.link_count()]
  times = [built - start, found - built, end - found, end - start]
  print_row([shape.name] + counts.map(n => "{n}") + times.map(t => "{t.ms()}") + [sum.hex(16)[..8]])
}

fn main() -> u8 {
  arguments = command.read_arguments("load", command.realistic_shapes) else return 2
  node_count = arguments.node_count
  print_row([
    "shape", "links", "groups", "knots", "between", "build ms", "find ms", "read ms", "all ms",
    "checksum",
  ])
  for shape in arguments.shapes {
    links = shape.links(node_count, 1)
    for _ in 0..3 { time(shape, node_count, links) }
  }

  0
}
