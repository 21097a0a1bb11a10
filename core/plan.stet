// The order to work through a graph's groups in, and what to redo after a change.
import parallel
import sorted/numbers
import ./affected
import ./between { GroupLinks }
import ./crossings { Crossings }
import ./digraph { Graph, Link, Node }
import ./fit { groups_fit }
import ./group_set { GroupSet, are_distinct }
import ./groupings { Grouping }
import ./groups { Groups }
import ./link_sort
import ./node_set { has_node, is_rising }
import ./partition { Partition, is_named, is_naming }
import ./paths
import ./plan_levels { Height, level_in }
import ./rows { Rows }
import ./spool

part proofs/plan

// A plan for working through a graph's groups, where a link from a to b means that a needs b. It
// keeps all that it needs, so it can outlive the graph and its groups.
//
// A method that takes a node answers for that node's group, so it takes a group's name or any other
// member. Like an index into a list, a node or a level that doesn't exist causes a panic.
pub type Plan {
  name_of: List<Node>,
  source_rows: GroupLinks,
  heights: List<Height>,
  levels: Rows,
  crossings: Crossings,
  graph: ProofOnly<Graph>,
}
  claim is_naming(@name_of) and @name_of.size == @graph.forward.row_count()
  claim are_sources(@source_rows, @graph, @name_of)
  claim @heights.size == @name_of.size and every height in @heights { height.next < @name_of.size }
  claim are_heights(@heights, @graph, @name_of) and are_levels(@levels, @name_of, @heights)
  claim @crossings.holds(Grouping { links: @graph.forward, name_of: @name_of })

// Its groups are really its graph's. Groups that only fit may have a knot that has come apart.
pub spec fn Plan.is_sound(self) -> Bool { paths.are_group_names(@graph.forward, @name_of) }

spec fn Plan.is_name(self, node: Int) -> Bool { is_named(@name_of, node, node) }

spec fn Plan.level(self, name: Int) -> Int { level_in(@heights, name) }

// A member of one group links to a member of another.
spec fn Plan.needs(self, source: Int, target: Int) -> Bool {
  source != target and Grouping { links: @graph.forward, name_of: @name_of }.joins(source, target)
}

// By level, and then by name, with no repeats.
spec fn is_in_working_order(names: [Node], found: [Height]) -> Bool {
  every j in 0..names.size {
    every i in 0..j {
      (earlier, later) = (level_in(found, names[i]), level_in(found, names[j]))
      earlier < later or (earlier == later and names[i] < names[j])
    }
  }
}

// No group comes before one that it needs, even by way of others.
spec fn Plan.has_needs_first(self, names: [Node]) -> Bool {
  every j in 0..names.size {
    every i in 0..j { not @graph.reaches(names[i], names[j]) }
  }
}

spec fn Plan.is_affected(self, node: Int, changed: [Node]) -> Bool {
  any other in changed { @graph.reaches(node, other) }
}

// The group holds a slow node that the change affects, or can reach one.
spec fn Plan.is_late(self, name: Int, changed: [Node], slow: [Node]) -> Bool {
  any node in slow { @is_affected(node, changed) and @graph.reaches(name, node) }
}

// The changed node at this position in the list isn't in the graph.
pub data UnknownChange { position: Int, node: Node }

UnknownChange is Shown {
  fn text(self) -> Text {
    "change {@position} names node {@node}, which isn't in the graph"
  }
}

// The slow node at this position in the list isn't in the graph.
pub data UnknownSlowNode { position: Int, node: Node }

UnknownSlowNode is Shown {
  fn text(self) -> Text {
    "slow node {@node}, at position {@position}, isn't in the graph"
  }
}

// Makes the plan for a graph. It panics unless the groups fit the graph, as its own always do.
pub fn Plan.of(graph: Graph, groups: Groups) -> Plan {
  claim groups_fit(groups, graph)

  // Each method's claims say what it answers for any plan, and what more for a sound one.
  claim identical(result.graph, graph) and result.name_of == groups.partition.name_of
  claim if groups.is_answer_for(graph) { result.is_sound() }

  if not fit.has_same_nodes(groups, graph) { fit.refuse_groups() }

  partition = groups.partition
  source_rows = GroupLinks.of(graph.backward, graph.forward, partition)

  // Proposing the levels takes one thread, so the others have jobs to do meanwhile.
  (if_fit, crossed) = parallel.both_complete(
    () => heights_if_fit(groups, graph, source_rows),
    () => Crossings.of(graph, partition),
  )

  // A panic in one of those jobs would leave the caller's line out of its trace.
  found = if_fit else fit.refuse_groups()
  levels = sort_by_level(partition, found)
  proof fit.lists_fit(groups, graph)
  proof sources_are_right(graph, partition, source_rows)
  proof heights_are_right(graph, partition, groups.links, found)
  Plan {
    name_of: partition.name_of,
    source_rows,
    heights: found,
    levels,
    crossings: crossed,
    graph: proof_only(graph),
  }
}

// Returns none if the groups' links don't fit the graph.
inline fn heights_if_fit(groups: Groups, graph: Graph, source_rows: GroupLinks) -> List<Height>? {
  (levels, do_fit) = parallel.both_complete(
    () => plan_levels.propose_levels(groups.partition, groups.links, source_rows),
    () => fit.has_same_links(groups, graph, source_rows),
  )
  if not do_fit { return none }
  plan_levels.checked_heights(groups.partition, groups.links, levels)
}

// Returns a row for each level, which has its groups' names.
fn sort_by_level(partition: Partition, found: [Height]) -> Rows {
  proved require found.size == partition.name_of.size
  claim are_levels(result, partition.name_of, found)

  // These aren't the graph's links. Each leads from a level to a name, so that the parallel sort
  // which gives each node a row can give each level one. It keeps their order, so a row's names
  // rise.
  places = parallel.map(partition.names, name => Link { from: found[name].level, to: name })
  var level_count: u32 = 0
  for place in places { level_count = max(level_count, place.from + 1) }

  levels = link_sort.by_from(places, level_count, found.size)
  proof levels_are_right(partition, found, places, levels, level_count)
  levels
}

// The level of a node's group. It's 0 if the group has no targets, and otherwise one more than the
// highest level among its targets.
pub fn Plan.level_of(self, node: Node) -> Size {
  spec name = @name_of[node]

  require node < @name_of.size
  claim never panics
  claim result == @level(name)
  claim (every target: Int { not @needs(name, target) or @level(target) < result })
    and (result == 0 or any target: Int { @needs(name, target) and @level(target) == result - 1 })

  proof step_is_right(self, name)
  @heights[@name_of[node]].level
}

// The number of levels, which is 0 for a graph with no nodes.
pub fn Plan.level_count(self) -> Size {
  claim never panics
  claim every name in @name_of { @level(name) < result }
  claim result == 0 or any name in @name_of { @level(name) == result - 1 }

  @levels.count()
}

// The names of the groups on a level, lowest first. None of them needs another.
pub fn Plan.groups_on(self, level: Int) -> [Node] {
  require 0 <= level < @level_count()
  claim never panics
  claim is_rising(result) and every name: Int {
    has_node(result, name) == (@is_name(name) and @level(name) == level)
  }

  @levels.row(level)
}

// The working order, which has every group's name once: by level from 0 up, and then by name.
pub fn Plan.order(self) -> [Node] {
  claim never panics
  claim is_in_working_order(result, @heights)
    and every name: Int { has_node(result, name) == @is_name(name) }
  claim @has_needs_first(result)

  proof order_is_right(@levels, @name_of, @heights)
  proof needs_come_first(self, @levels.items)
  @levels.items
}

// The names of the other groups that link to a node's group, lowest first and each once.
pub fn Plan.sources(self, node: Node) -> [Node] {
  require node < @name_of.size
  claim never panics
  claim is_rising(result)
    and every source: Int { has_node(result, source) == @needs(source, @name_of[node]) }

  @source_rows.row(@name_of[node])
}

// Why a node's group waits so long: a longest chain of groups from it down to level 0, with both
// ends. Each step goes to the lowest-named target that's exactly one level lower.
pub fn Plan.chain(self, node: Node) -> List<Node> {
  require node < @name_of.size
  claim never panics
  claim result.size == @level(@name_of[node]) + 1 and result[0] == @name_of[node]
  claim every k in 1..result.size { @is_step_down(result[k - 1], result[k]) }

  var name = @name_of[node], chain: List<Node> = [name]
  for step in 0..@heights[name].level {
    invariant chain.size == step + 1
      and chain[0] == @name_of[node]
      and chain[step] == name
      and name < @name_of.size
    invariant @is_name(name)
      and @level(name) == @level(@name_of[node]) - step
      and every k in 1..chain.size { @is_step_down(chain[k - 1], chain[k]) }

    proof step_is_right(self, name)
    name = @heights[name].next
    chain.push(name)
  }

  chain
}

spec fn Plan.is_step_down(self, name: Int, next: Int) -> Bool {
  @needs(name, next) and @level(next) == @level(name) - 1 and every target: Int {
    if @needs(name, target) and @level(target) == @level(next) { next <= target }
  }
}

// One of the graph's own links that leads from one node's group to another's. Of several, it's the
// one that starts at the lowest node, and of those, the one that ends at the lowest. It's none if
// no link joins the groups directly in that direction, or if the nodes share a group.
pub fn Plan.link_behind(self, from: Node, to: Node) -> Link? {
  spec grouping = Grouping { links: @graph.forward, name_of: @name_of }

  require from < @name_of.size and to < @name_of.size
  claim never panics
  claim crossings.is_lowest(result, grouping, @name_of[from], @name_of[to])

  if @crossings.covers(from, to) {
    return @crossings.lowest(@name_of[from], @name_of[to], proof_only(grouping))
  }

  // They're both lone nodes, and so are their groups' names.
  prove @is_name(from) and @is_name(to)
  proof lone_link_is_lowest(self, from, to)
  sources = @source_rows.row(to)
  if sources.get(sources.partition_point(name => name < from)) != from { return none }
  Link { from, to }
}

// What to redo after a change: the name of every group that holds a changed node or can reach one,
// each once, in working order. The nodes may come in any order, or be repeated. If several aren't
// in the graph, the failure names the first.
pub fn Plan.redo(self, changed: [Node]) -> List<Node> fails UnknownChange {
  claim never panics
  claim terminates
  claim succeeds == every node in changed { node < @name_of.size }
  claim if fails UnknownChange(bad) { @is_first_unknown(changed, bad.position, bad.node) }

  claim if succeeds { is_in_working_order(result, @heights) }
  claim if succeeds {
    every name in result { @is_name(name) }
  }

  claim if succeeds { @has_needs_first(result) }
  claim if succeeds and @is_sound() {
    every name: Int {
      has_node(result, name)
        == (@is_name(name) and any node in changed { @graph.reaches(name, node) })
    }
  }

  @check_changes(changed)
  @list_to_redo(changed)
}

// The same groups as `redo` lists, with the slow ones last. A group is slow if any of its members
// is. No group may come before one that it needs, so whatever needs a slow group in the list moves
// with it. The groups that move keep their working order, and so do the others.
//
// The slow nodes may come in any order, or be repeated, and one that the change doesn't affect
// makes no difference. The failure names the first changed node that isn't in the graph, or else
// the first such slow node.
pub fn Plan.redo_slow_last(self, changed: [Node], slow: [Node]) -> List<Node>
    fails UnknownChange | UnknownSlowNode {
  spec are_changes_known = every node in changed { node < @name_of.size }

  claim never panics
  claim terminates
  claim succeeds == (are_changes_known and every node in slow { node < @name_of.size })
  claim if fails UnknownChange(bad) { @is_first_unknown(changed, bad.position, bad.node) }
  claim if fails UnknownSlowNode(bad) {
    are_changes_known and @is_first_unknown(slow, bad.position, bad.node)
  }

  claim if succeeds and slow.is_empty() { is_in_working_order(result, @heights) }
  claim if succeeds { are_distinct(result) }
  claim if succeeds and @is_sound() { @has_needs_first(result) }
  claim if succeeds and @is_sound() {
    every name: Int {
      has_node(result, name) == (@is_name(name) and @is_affected(name, changed))
    }
  }

  claim if succeeds and @is_sound() { @has_late_last(result, changed, slow) }

  // A refusal mustn't cost a search, so both lists are checked first.
  @check_changes(changed)
  @check_slow_nodes(slow)

  listed = @list_to_redo(changed)
  starts = @listed_groups_of(slow, listed)
  waiting = affected.groups_reaching(starts, @source_rows, @name_of)
  (early, late) = @split_off(listed, waiting)
  proof if slow.is_empty() { none_is_traced(waiting, starts, @source_rows) }
  proof parts_are_distinct(early, late, @heights)
  proof if @is_sound() {
    late_are_found(self, changed, slow, listed, starts, waiting)
    late_come_last(self, changed, slow, early, late)
  }

  early + late
}

fn Plan.check_changes(self, changed: [Node]) fails UnknownChange {
  if @find_unknown(changed) is some(position) {
    fail UnknownChange { position, node: changed[position] }
  }
}

fn Plan.check_slow_nodes(self, slow: [Node]) fails UnknownSlowNode {
  if @find_unknown(slow) is some(position) {
    fail UnknownSlowNode { position, node: slow[position] }
  }
}

// The position of the first node that isn't in the graph.
fn Plan.find_unknown(self, nodes: [Node]) -> Int? {
  nodes.find_where(node => node >= @name_of.size)
}

fn Plan.list_to_redo(self, changed: [Node]) -> List<Node> {
  proved require every node in changed { node < @name_of.size }
  claim is_in_working_order(result, @heights) and @has_needs_first(result)
  claim every name in result { @is_name(name) }
  claim if @is_sound() {
    every name: Int {
      has_node(result, name) == (@is_name(name) and @is_affected(name, changed))
    }
  }

  starts = changed.map(node => @name_of[node])
  names = affected.groups_reaching(starts, @source_rows, @name_of)
  listed = in_working_order(names, @heights)
  proof if @is_sound() { affected_are_found(self, changed, starts, names) }
  proof needs_come_first(self, listed)
  listed
}

// The names of the nodes' groups, leaving out those that aren't in the list.
fn Plan.listed_groups_of(self, nodes: [Node], listed: [Node]) -> List<Node> {
  proved require (every node in nodes { node < @name_of.size })
    and every name in listed { name < @name_of.size }
  claim every name in result { @is_name(name) }
  claim every name: Int {
    has_node(result, name)
      == (has_node(listed, name) and any node in nodes { is_named(@name_of, node, name) })
  }

  in_list = GroupSet.of(listed, @name_of.size)
  nodes.map(node => @name_of[node]).filter(name => in_list.has(name))
}

// Returns the groups in the list that aren't waiting, and then those that are.
fn Plan.split_off(self, listed: [Node], waiting: [Node]) -> (List<Node>, List<Node>) {
  proved require (every name in listed { name < @name_of.size })
    and every name in waiting { name < @name_of.size }
  proved require is_in_working_order(listed, @heights)
  claim is_in_working_order(result.0, @heights) and is_in_working_order(result.1, @heights)
  claim every name: Int {
    has_node(result.0, name) == (has_node(listed, name) and not has_node(waiting, name))
      and has_node(result.1, name) == (has_node(listed, name) and has_node(waiting, name))
  }

  moving = GroupSet.of(waiting, @name_of.size)
  var early = List<Node>(), late = List<Node>()
  for k, name in listed {
    // Each part keeps the list's order.
    invariant is_in_working_order(early, @heights) and is_in_working_order(late, @heights)

    // Each part has its share of the groups so far.
    invariant every other: Int {
      has_node(early, other) == (has_node(listed[..k], other) and not has_node(waiting, other))
        and has_node(late, other) == (has_node(listed[..k], other) and has_node(waiting, other))
    }

    prove every other in early { has_node(early, other) and has_node(listed[..k], other) }
    prove every other in late { has_node(late, other) and has_node(listed[..k], other) }
    if moving.has(name) { late.push(name) } else { early.push(name) }
  }

  (early, late)
}

spec fn Plan.is_first_unknown(self, nodes: [Node], position: Int, node: Node) -> Bool {
  nodes.get(position) == node
    and node >= @name_of.size
    and every earlier in nodes[..position] { earlier < @name_of.size }
}

// The late groups come after all of the others, and each part is in working order.
spec fn Plan.has_late_last(self, names: [Node], changed: [Node], slow: [Node]) -> Bool {
  any split in 0..names.size + 1 {
    (every k, name in names { @is_late(name, changed, slow) == (k >= split) })
      and is_in_working_order(names[..split], @heights)
      and is_in_working_order(names[split..], @heights)
  }
}

fn in_working_order(names: [Node], found: [Height]) -> List<Node> {
  proved require are_distinct(names) and every name in names { name < found.size }
  claim is_in_working_order(result, found)
  claim every name: Int { has_node(result, name) == has_node(names, name) }

  // A key has the level in its high half and the name in its low one. Plain numbers sort much
  // faster than pairs do, and each level is loaded once, and not for every comparison.
  var keys = names.map(name => u64(found[name].level) * 0x1_0000_0000 + u64(name))
  spec unsorted = keys
  numbers.sort_u64s(edit keys)
  listed = keys.map(key => u32(key % 0x1_0000_0000))
  proof keys_are_in_order(names, found, unsorted, keys, listed)
  listed
}
