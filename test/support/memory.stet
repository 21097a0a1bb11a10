// Checks the memory that one graph needs against the README's rules.
//
// The arguments are a number of nodes, a graph's name, and "ordered" or "shuffled". With none, it
// lists the names.
import knots { Graph, Groups, Link, Node, Plan }
import unix { Process }
import ./families { Family }
import ./shapes { Shape }

// The name of a family's graph ends with its size.
fn graph_names() -> List<Text> {
  sized = Family.all.flat_map(family => [2, 3, 9, 63, 1025].list().map(size => "{family}-{size}"))
  Shape.all.map(shape => "{shape}") + sized
}

fn links_of(name: Str, node_count: Size) -> List<Link>? {
  if Shape.from_name(name) is some(shape) { return shape.links(node_count, 7) }

  (family, size) = name.cut('-')
  (try Family.from_name(family)).links(node_count, try size?.to_int())
}

fn most_for_groups(graph: Graph) -> Int { 90 * graph.node_count() + 16 * graph.link_count() }

fn most_for_plan(graph: Graph, groups: Groups, links: [Link]) -> Int {
  steps_at_knots = groups.names().sum(name => {
    groups.targets(name).count(target => has_several(groups, name) or has_several(groups, target))
  })

  kept = 16 * graph.node_count()
    + 8 * groups.names().size
    + 8 * groups.link_count()
    + 16 * steps_at_knots
  kept + 12 * graph.node_count() + links.sum(link => bytes_while_planning(groups, link))
}

fn bytes_while_planning(groups: Groups, link: Link) -> Int {
  is_between = groups.group_of(link.from) != groups.group_of(link.to)
  if is_between and (has_several(groups, link.from) or has_several(groups, link.to)) {
    32
  } else {
    12
  }
}

fn has_several(groups: Groups, node: Node) -> Bool { groups.members(node).size > 1 }

fn peak_bytes() -> Int {
  :ok(_, _, bytes) = Process.resource_usage() else panic("a process can read its own usage")
  bytes
}

// Returns a call's result, and the most memory that it took.
//
// The system only keeps the highest figure so far, so this first fills memory up to that.
fn with_peak<T>(run: fn() -> T) -> (T, Int) {
  var ballast = List<List<u8>>()
  earlier = peak_bytes()
  while peak_bytes() == earlier { ballast.push(List.filled(1 << 20, u8(1))) }

  before = peak_bytes()
  answer = run()
  taken = peak_bytes() - before
  ballast.clear()  // It has to last until here.
  (answer, taken)
}

fn is_within(title: Str, taken: Int, most: Int) -> Bool {
  Console.print("{title}: {taken / 1_000_000} MB, which is {100 * taken / most}% of the rule")
  taken <= most
}

fn main() -> u8 {
  [count, name, order] = Env.args() else {
    Console.print(graph_names().join("\n"))
    return 0
  }

  node_count = count.to_int() else return 2
  var links = links_of("{name}", node_count) else return 2
  if "{order}" == "shuffled" { links = shapes.shuffled(node_count, links, 7) }

  graph = Graph.new(node_count, links)
  (groups, for_groups) = with_peak(() => Groups.of(graph))
  (_, for_plan) = with_peak(() => Plan.of(graph, groups))

  are_within = [
    is_within("{name}, {order}, groups", for_groups, most_for_groups(graph)),
    is_within("{name}, {order}, plan", for_plan, most_for_plan(graph, groups, links)),
  ]
  if are_within.has(false) { 1 } else { 0 }
}
