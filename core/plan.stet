// The order to work through a graph's groups in, and what to redo after a change.
import parallel
import sorted/numbers
import ./affected
import ./between { GroupLinks }
import ./crossings { Crossings }
import ./digraph { Graph, Link, Node }
import ./groups { Groups }
import ./heights { Height }
import ./link_sort
import ./rows { Rows }

// A plan for working through a graph's groups, where a link from a to b means that a needs b. It
// keeps all that it needs, so it can outlive the graph and its groups.
//
// A method that takes a node answers for that node's group, so it takes a group's name or any other
// member. Like an index into a list, a node or a level that doesn't exist causes a panic.
pub type Plan {
  name_of: List<Node>,
  backward: GroupLinks,
  heights: List<Height>,
  levels: Rows,
  crossings: Crossings,
}

// The changed node at this position in the list isn't in the graph.
pub data UnknownChange { position: Int, node: Node }

UnknownChange is Shown {
  fn text(self) -> Text {
    "change {@position} names node {@node}, which isn't in the graph"
  }
}

// Makes the plan for a graph. `groups` has to be that graph's own.
pub fn Plan.of(graph: Graph, groups: Groups) -> Plan {
  partition = groups.partition
  if partition.name_of.size != graph.node_count() { panic("these groups are another graph's") }

  backward = GroupLinks.of(graph.backward, graph.forward, partition)
  if backward.count != groups.link_count() { panic("these groups are another graph's") }

  // Proposing the levels takes one thread, so the others have a job to do meanwhile.
  (found, crossed) = parallel.both_complete(
    () => heights.heights_of(groups, backward),
    () => Crossings.of(graph, partition),
  )
  levels = sort_by_level(partition.names, found)
  Plan { name_of: partition.name_of, backward, heights: found, levels, crossings: crossed }
}

// Returns a row for each level, which has its groups' names.
fn sort_by_level(names: [Node], found: [Height]) -> Rows {
  places = parallel.map(names, name => Link { from: found[name].level, to: name })
  var level_count = 0
  for place in places { level_count = max(level_count, Int(place.from) + 1) }
  link_sort.by_from(places, level_count, found.size)
}

// The level of a node's group. It's 0 if the group has no targets, and otherwise one more than the
// highest level among its targets.
pub fn Plan.level_of(self, node: Node) -> Size { @heights[@name_of[node]].level }

// The number of levels, which is 0 for a graph with no nodes.
pub fn Plan.level_count(self) -> Size { @levels.count() }

// The names of the groups on a level, lowest first. None of them needs another.
pub fn Plan.groups_on(self, level: Int) -> [Node] { @levels.row(level) }

// The working order, which has every group's name once: by level from 0 up, and then by name.
pub fn Plan.order(self) -> [Node] { @levels.items }

// The names of the other groups that link to a node's group, lowest first and each once.
pub fn Plan.sources(self, node: Node) -> [Node] { @backward.targets(@name_of[node]) }

// Why a node's group waits so long: a longest chain of groups from it down to level 0, with both
// ends. Each step goes to the lowest-named target that's exactly one level lower.
pub fn Plan.chain(self, node: Node) -> List<Node> {
  var name = @name_of[node], chain: List<Node> = [name]
  for _ in 0..@heights[name].level {
    name = @heights[name].next
    chain.push(name)
  }

  chain
}

// One of the graph's own links that leads from one node's group to another's. Of several, it's the
// one that starts at the lowest node, and of those, the one that ends at the lowest. It's none if
// no link joins the groups directly in that direction, or if the nodes share a group.
pub fn Plan.link_behind(self, from: Node, to: Node) -> Link? {
  if max(from, to) >= @name_of.size { panic("that node isn't in the graph") }
  if @crossings.covers(from, to) { return @crossings.lowest(@name_of[from], @name_of[to]) }

  // They're both lone nodes, and so are their groups' names.
  sources = @backward.targets(to)
  if sources.get(sources.partition_point(name => name < from)) != from { return none }
  Link { from, to }
}

// What to redo after a change: the name of every group that holds a changed node or can reach one,
// each once, in working order. The nodes may come in any order, or be repeated. If several aren't
// in the graph, the failure names the first.
pub fn Plan.redo(self, changed: [Node]) -> List<Node> fails UnknownChange {
  if changed.find_where(node => node >= @name_of.size) is some(position) {
    fail UnknownChange { position, node: changed[position] }
  }

  names = affected.groups_reaching(changed.map(node => @name_of[node]), @backward, @name_of.size)
  in_working_order(names, @heights)
}

fn in_working_order(names: [Node], found: [Height]) -> List<Node> {
  var keys = names.map(name => (u64(found[name].level) << 32) + u64(name))
  numbers.sort_u64s(edit keys)
  keys.map(key => u32.wrap(key))
}
