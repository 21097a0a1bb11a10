// A plain version of the package, for graphs that are too large to try every pair of nodes. It
// uses another algorithm (Kosaraju's), and none of the package's code.
import knots { Groups, Link, Node }

// Says how the package's answer differs from the plain one, or returns none if they agree.
pub fn first_mistake(node_count: Size, links: [Link], groups: Groups) -> Text? {
  var targets = List.filled(node_count, List<Node>())
  var sources = List.filled(node_count, List<Node>())
  for link in links {
    targets[link.from].push(link.to)
    sources[link.to].push(link.from)
  }

  names = group_names(targets, sources)
  mistake_in_members(names, groups)
    else mistake_in_cycles(targets, names, groups)
    else mistake_in_links(links, names, groups)
}

fn mistake_in_members(names: [Node], groups: Groups) -> Text? {
  var members = List.filled(names.size, List<Node>())
  for node, name in names {
    members[name].push(u32(node))
    if groups.group_of(u32(node)) != name { return "node {node} should be in group {name}" }
  }

  all_names = members.filter_map(group => group.min())
  if groups.names() != all_names { return "the list of names is wrong" }
  for index, name in all_names {
    if groups.index_of(name) != index { return "group {name} should have index {index}" }
    if groups.members(name) != members[name] { return "group {name} has the wrong members" }
  }

  none
}

// This and the next check rely on the members, which have been checked by now.
fn mistake_in_cycles(targets: [List<Node>], names: [Node], groups: Groups) -> Text? {
  var knots = List<Node>(), distances = List.filled(names.size, 0)
  for name in groups.names() {
    size = if groups.members(name).size > 1 {
      shortest_round_trip(targets, names, name, edit distances)
    } else {
      Int(targets[name].has(name))
    }

    cycle = groups.cycle(name)
    if cycle.size != size { return "group {name} should have a cycle of {size} nodes" }
    if size == 0 { continue }
    if cycle[0] != name or not is_cycle(targets, cycle) { return "group {name} has a false cycle" }
    knots.push(name)
  }

  if groups.knots() != knots { "the list of knots is wrong" } else { none }
}

fn mistake_in_links(links: [Link], names: [Node], groups: Groups) -> Text? {
  var expected = List<(Node, Node)>()
  for link in links {
    if names[link.from] != names[link.to] { expected.push((names[link.from], names[link.to])) }
  }

  expected.sort()
  expected.dedup()
  found = groups.names().flat_map(from => groups.targets(from).map(to => (from, to)))
  if found != expected { return "the links between groups are wrong" }
  if groups.link_count() != expected.size { "the count of links is wrong" } else { none }
}

fn is_cycle(targets: [List<Node>], cycle: [Node]) -> Bool {
  for k, node in cycle {
    if not targets[node].has(cycle[(k + 1) % cycle.size]) { return false }
  }

  true
}

// A breadth-first search in one group. The group's `distances` have to start at 0.
fn shortest_round_trip(
  targets: [List<Node>],
  names: [Node],
  name: Node,
  edit distances: [Int],
) -> Int {
  var queue = Deque<Node>()
  queue.push_back(name)
  while queue.pop_front() is some(node) {
    for target in targets[node] {
      if target == node or names[target] != name or distances[target] > 0 { continue }
      if target == name { return distances[node] + 1 }
      distances[target] = distances[node] + 1
      queue.push_back(target)
    }
  }

  panic("a group of several nodes has a cycle")
}

fn group_names(targets: [List<Node>], sources: [List<Node>]) -> List<Node> {
  var names = List.filled(targets.size, u32(0)), is_grouped = List.filled(targets.size, false)
  for root in reverse finishing_order(targets) {
    if is_grouped[root] { continue }
    is_grouped[root] = true

    var group: List<Node> = [root], done = 0, lowest = root
    while done < group.size {
      for source in sources[group[done]] {
        if not is_grouped[source] {
          is_grouped[source] = true
          group.push(source)
          lowest = min(lowest, source)
        }
      }

      done += 1
    }

    for node in group { names[node] = lowest }
  }

  names
}

// The nodes, in the order that a depth-first search finishes with them.
fn finishing_order(targets: [List<Node>]) -> List<Node> {
  var order = List<Node>(), is_seen = List.filled(targets.size, false), path = List<(Node, Int)>()
  for root in 0..targets.size {
    if is_seen[root] { continue }
    is_seen[root] = true
    path.push((u32(root), 0))
    while path.pop() is some((node, next)) {
      if next == targets[node].size {
        order.push(node)
        continue
      }

      path.push((node, next + 1))
      target = targets[node][next]
      if not is_seen[target] {
        is_seen[target] = true
        path.push((target, 0))
      }
    }
  }

  order
}
