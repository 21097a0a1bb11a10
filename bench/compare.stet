// Times the package on each test shape, beside the one-thread search in Stet's graph library.
//
// The arguments are a number of nodes, and then any shapes to time in place of the light ones.
import graph
import knots { Graph, Groups, Link }
import ../test/support/shapes
import ./command { print_row }

const column_width = 12

// The shortest of three runs, in milliseconds.
fn best_time<T, E>(run: fn() -> T fails E) -> (T, Int) fails E {
  var best = Int.max_value(), runs = 0
  loop {
    start = Clock.monotonic()
    answer = run()
    best = min(best, (Clock.monotonic() - start).ms())
    runs += 1
    if runs == 3 { return (answer, best) }
  }
}

fn time_library(node_count: Size, links: [Link]) -> Int {
  edges = links.map(link => (Int(link.from), Int(link.to)))
  built = graph.Graph.from_edges(node_count, edges) else panic("a shape's links are in range")
  best_time(() => built.strongly_connected_components()).1
}

fn main() -> u8 {
  arguments = command.read_arguments("compare", shapes.light) else return 2
  node_count = arguments.node_count
  print_row(["shape", "links", "build ms", "groups ms", "library ms"], column_width)
  for shape in arguments.shapes {
    links = shape.shuffled_links(node_count, 1)
    (built, build_ms) = best_time(() => Graph.new(node_count, links))
    (_, groups_ms) = best_time(() => Groups.of(built))
    library_ms = time_library(node_count, links)
    print_row(
      [shape.name, "{links.size}", "{build_ms}", "{groups_ms}", "{library_ms}"],
      column_width,
    )
  }

  0
}
