// Times a whole caller, which builds a graph, finds its groups and reads all of the answer.
//
// The arguments are a number of nodes, and then any shapes to time in place of the usual four.
import knots { Graph, Groups, Link, Node }
import ../test/support/shapes { Shape }

const usual_shapes: List<Shape> = [:crawl, :social, :deps, :roads]

// Reads each node's group, each knot's cycle and all the links between groups.
fn checksum(node_count: Size, groups: Groups) -> u64 {
  var sum: u64 = 0
  for node in 0..node_count { sum = mix(sum, groups.group_of(u32(node))) }
  for knot in groups.knots() {
    for node in groups.cycle(knot) { sum = mix(sum, node) }
  }

  for name in groups.names() {
    for target in groups.targets(name) { sum = mix(sum, target) }
  }

  sum
}

fn mix(sum: u64, node: Node) -> u64 { sum.rotate_left(5) +% u64(node) }

fn time(shape: Shape, node_count: Size, links: [Link]) {
  start = Clock.monotonic()
  graph = Graph.new(node_count, links)
  built = Clock.monotonic()
  groups = Groups.of(graph)
  found = Clock.monotonic()
  sum = checksum(node_count, groups)
  end = Clock.monotonic()

  counts = [links.size, groups.names().size, groups.knots().size, groups.link_count()]
  times = [built - start, found - built, end - found, end - start]
  print_row([shape.name] + counts.map(n => "{n}") + times.map(t => "{t.ms()}") + [sum.hex(16)[..8]])
}

fn print_row(cells: [Text]) {
  Console.print(cells.map(cell => cell.pad_start(10)).join(""))
}

fn usage() -> u8 {
  Log.line("usage: load NODES [SHAPE...], with at least 4 nodes")
  2
}

fn main() -> u8 {
  args = Env.args()
  node_count = args.first()?.to_int() else return usage()
  if not 4 <= node_count <= knots.max_nodes { return usage() }

  named = shapes.named(args[1..].map(name => "{name}")) else return usage()
  print_row([
    "shape", "links", "groups", "knots", "between", "build ms", "find ms", "read ms", "all ms",
    "checksum",
  ])
  for shape in if args.size > 1 { named } else { usual_shapes } {
    links = shape.links(node_count, 1)
    for _ in 0..3 { time(shape, node_count, links) }
  }

  0
}
