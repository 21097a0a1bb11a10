// Finds the import cycles among a program's modules, and shows what depends on what.
import knots { Graph, Groups, Link, Node }

const imports: List<(Text, Text)> = [
  ("app", "orders"),
  ("app", "log"),
  ("orders", "billing"),
  ("billing", "customers"),
  ("customers", "orders"),
  ("billing", "store"),
  ("customers", "store"),
  ("store", "cache"),
  ("cache", "store"),
  ("cache", "log"),
]

// The package knows nodes by number, so each module gets the next one when it's first seen.
fn number_of(edit numbers: Map<Text, Node>, name: Str) -> Node {
  next = u32(numbers.size)
  numbers.get_or_insert(name, next)
}

fn main() {
  var numbers = Map<Text, Node>(), links = List<Link>()
  for (importer, imported) in imports {
    from = number_of(edit numbers, importer)
    to = number_of(edit numbers, imported)
    links.push(Link { from, to })
  }

  modules = numbers.keys()
  groups = Groups.of(Graph.new(modules.size, links))

  for knot in groups.knots() {
    steps = groups.cycle(knot).map(node => modules[node])
    Console.print("cycle: {steps.join(" -> ")} -> {modules[knot]}")
  }

  for name in groups.names() {
    for target in groups.targets(name) {
      Console.print("{describe(groups, modules, name)} needs {describe(groups, modules, target)}")
    }
  }
}

fn describe(groups: Groups, modules: [Text], name: Node) -> Text {
  "[{groups.members(name).map(node => modules[node]).join(" ")}]"
}
