// A plain version of a plan, in the README's own words. It takes the groups as given, since
// plain.stet checks those, and works the rest out from the list of links.
import knots { Groups, Link, Node, Plan }
import random

// Says how the package's plan differs from the plain one, or returns none if they agree.
pub fn first_mistake(node_count: Size, links: [Link], groups: Groups, plan: Plan) -> Text? {
  model = Model(node_count, links, groups)
  model.mistake_in_sources(plan)
    else model.mistake_in_levels(plan)
    else model.mistake_in_chains(plan)
    else model.mistake_in_links_behind(links, plan)
    else model.mistake_in_redoing(plan)
}

// A group's targets and sources are under its name, lowest first.
type Model {
  name_of: List<Node>,
  targets: List<List<Node>>,
  sources: List<List<Node>>,
  levels: List<Int>,
}

fn Model.new(node_count: Size, links: [Link], groups: Groups) -> Model {
  name_of = List.filled_by(node_count, node => groups.group_of(u32(node)))
  var steps = links.map(link => (name_of[link.from], name_of[link.to]))
  steps.retain(((source, target)) => source != target)
  steps.sort()
  steps.dedup()

  var targets = List.filled(node_count, List<Node>())
  var sources = List.filled(node_count, List<Node>())
  for (source, target) in steps {
    targets[source].push(target)
    sources[target].push(source)
  }

  Model { name_of, levels: levels_of(targets), targets, sources }
}

// A depth-first search, which comes back to a group once its targets have their levels.
fn levels_of(targets: [List<Node>]) -> List<Int> {
  var levels = List.filled(targets.size, -1)
  var stack = List.filled_by(targets.size, node => u32(node))
  while stack.last() is some(name) {
    waiting = if levels[name] < 0 { targets[name].filter(target => levels[target] < 0) } else { [] }
    if not waiting.is_empty() {
      stack.extend(waiting)
      continue
    }

    if levels[name] < 0 {
      levels[name] = 1 + (targets[name].map(target => levels[target]).max() else -1)
    }

    _ = stack.pop()
  }

  levels
}

fn Model.in_working_order(self, names: [Node]) -> List<Node> {
  names.sorted_by(name => (@levels[name], name))
}

fn Model.mistake_in_levels(self, plan: Plan) -> Text? {
  for node, name in @name_of {
    if plan.level_of(u32(node)) != @levels[name] { return "node {node} is on the wrong level" }
  }

  order = @in_working_order(Set.of(@name_of).keys())
  if plan.order() != order { return "the working order is wrong" }

  levels = order.chunks_by(name => @levels[name]).list()
  if plan.level_count() != levels.size { return "the count of levels is wrong" }
  for level, names in levels {
    if plan.groups_on(level) != names { return "level {level} has the wrong groups" }
  }

  none
}

// All of a deep graph's chains would take quadratic time, so this stops after a few for each node.
fn Model.mistake_in_chains(self, plan: Plan) -> Text? {
  next = List.filled_by(@name_of.size, name => {
    @targets[name].filter(target => @levels[target] == @levels[name] - 1).min()
  })

  var steps_left = 1000 + 2 * @name_of.size
  for node in spread(@name_of.size) {
    var chain: List<Node> = [@name_of[node]]
    while next[chain[chain.size - 1]] is some(target) { chain.push(target) }
    if plan.chain(node) != chain { return "node {node} has the wrong chain" }

    steps_left -= chain.size
    if steps_left < 0 { break }
  }

  none
}

// Asks about the ends of each link between groups, both ways round, and about other pairs, which
// are all of them in a small graph.
fn Model.mistake_in_links_behind(self, links: [Link], plan: Plan) -> Text? {
  between = links.filter(link => @name_of[link.from] != @name_of[link.to])
  var lowest = Map<(Node, Node), (Node, Node)>()
  for link in between {
    step = (@name_of[link.from], @name_of[link.to])
    ends = (link.from, link.to)
    if ends <= (lowest.get(step) else ends) { lowest[step] = ends }
  }

  nodes = spread(@name_of.size).first_items(16).list()
  others = nodes.flat_map(from => nodes.map(to => Link { from, to }))
  for link in between + others {
    for (from, to) in [(link.from, link.to), (link.to, link.from)] {
      found = plan.link_behind(from, to).map(behind => (behind.from, behind.to))
      if found != lowest.get((@name_of[from], @name_of[to])) {
        return "the wrong link is behind ({from}, {to})"
      }
    }
  }

  none
}

// Changes a few nodes at a time, some of them twice, and stops after a few passes' worth of work.
fn Model.mistake_in_redoing(self, plan: Plan) -> Text? {
  nodes = spread(@name_of.size)
  var work_left = 1000 + 2 * @name_of.size
  for k, node in nodes {
    changed = nodes[k..].first_items(k % 3).list() + [node]
    var found = Set.of(changed.map(each => @name_of[each])), done = 0
    while done < found.size {
      name = found.key_at(done)
      work_left -= 1 + @sources[name].size
      found.extend(@sources[name])
      done += 1
    }

    listed = plan.redo(changed) catch e { return "{e}" }
    if listed != @in_working_order(found.keys()) {
      return "the list to redo for {changed} is wrong"
    }

    // Two slow nodes are in the list, and any others are from all over the graph.
    slow = [listed[node % listed.size], listed[listed.size / 2]] + nodes.last_items(k % 4)
    reordered = plan.redo_slow_last(changed, slow) catch e { return "{e}" }
    if reordered != @with_slow_last(listed, slow) {
      return "the list to redo for {changed} is wrong, with the slow nodes {slow}"
    }

    if work_left < 0 { break }
  }

  none
}

// Goes through the list once. A slow group moves to the end, and so do the sources of one that has.
fn Model.with_slow_last(self, listed: [Node], slow: [Node]) -> List<Node> {
  var to_move = Set.of(slow.map(node => @name_of[node]))
  var stayed = List<Node>(), moved = List<Node>()
  for name in listed {
    if to_move.has(name) {
      moved.push(name)
      to_move.extend(@sources[name])
    } else {
      stayed.push(name)
    }
  }

  stayed + moved
}

// Every node, in an order whose first few are from all over the graph.
fn spread(node_count: Size) -> List<Node> {
  var nodes = List.filled_by(node_count, node => u32(node)), rng = random.new(1)
  rng.shuffle(edit nodes)
  nodes
}

fn Model.mistake_in_sources(self, plan: Plan) -> Text? {
  for node, name in @name_of {
    // A giant's list is only read once.
    found = plan.sources(u32(node))
    if found.size != @sources[name].size or (node == name and found != @sources[name]) {
      return "node {node} has the wrong sources"
    }
  }

  none
}
