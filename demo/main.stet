// Finds the import cycles among a program's modules, shows what depends on what, and plans a build.
import knots { Graph, Groups, Link, Node, Plan }

const imports: List<(Text, Text)> = [
  ("app", "orders"),
  ("app", "log"),
  ("orders", "billing"),
  ("billing", "customers"),
  ("customers", "orders"),
  ("billing", "store"),
  ("customers", "store"),
  ("store", "cache"),
  ("cache", "store"),
  ("cache", "log"),
]

// The package knows nodes by number, so each module gets the next one when it's first seen.
fn number_of(edit numbers: Map<Text, Node>, name: Str) -> Node {
  next = u32(numbers.size)
  numbers.get_or_insert(name, next)
}

fn main() {
  var numbers = Map<Text, Node>(), links = List<Link>()
  for (importer, imported) in imports {
    from = number_of(edit numbers, importer)
    to = number_of(edit numbers, imported)
    links.push(Link { from, to })
  }

  modules = numbers.keys()
  graph = Graph.new(modules.size, links)
  groups = Groups.of(graph)

  for knot in groups.knots() {
    steps = groups.cycle(knot).map(node => modules[node])
    Console.print("cycle: {steps.join(" -> ")} -> {modules[knot]}")
  }

  for name in groups.names() {
    for target in groups.targets(name) {
      Console.print("{describe(groups, modules, name)} needs {describe(groups, modules, target)}")
    }
  }

  plan = Plan.of(graph, groups)
  for level in 0..plan.level_count() {
    Console.print("level {level}: {describe_all(groups, modules, plan.groups_on(level))}")
  }

  chain = plan.chain(numbers["app"])
  for k in 1..chain.size {
    link = plan.link_behind(chain[k - 1], chain[k]) else panic("a chain follows links")
    Console.print("app waits because {modules[link.from]} imports {modules[link.to]}")
  }

  stale = plan.redo([numbers["cache"]])
  Console.print("if cache changes, redo {describe_all(groups, modules, stale)}")
}

fn describe_all(groups: Groups, modules: [Text], names: [Node]) -> Text {
  names.map(name => describe(groups, modules, name)).join(" ")
}

fn describe(groups: Groups, modules: [Text], name: Node) -> Text {
  "[{groups.members(name).map(node => modules[node]).join(" ")}]"
}
