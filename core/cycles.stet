// Finds an example cycle for each tangle: a shortest one through its lowest node.
//
// Two breadth-first searches leave that node, one along the links and one against them, and stop
// where they meet. In a giant knot they usually see only a tiny share of the nodes.
import parallel
import ./batches
import ./digraph { Graph, Node }
import ./node_set { NodeSet, has_node, is_rising, rank }
import ./partition { Partition, are_members, is_named }
import ./paths { are_group_names, are_together, is_graph, is_reverse, reaches, reaches_in }
import ./rows { Rows, RowBatch }

part proofs/cycles

// Each node links to the next, and the last links to the first.
pub spec fn is_cycle(links: Rows, cycle: [Node]) -> Bool {
  cycle.size > 0 and every k, from in cycle { links.leads(from, cycle.get(k + 1) else cycle[0]) }
}

// No way out of the name and back takes fewer links than this, apart from a link to itself.
pub spec fn has_no_cycle_below(links: Rows, name: Int, size: Int) -> Bool {
  every last: Int {
    every steps in 0..size - 1 {
      not (last != name and links.leads(last, name) and reaches_in(links, name, last, steps))
    }
  }
}

pub spec fn is_example(links: Rows, name: Int, cycle: [Node]) -> Bool {
  opaque
  cycle.size > 1
    and is_cycle(links, cycle)
    and has_no_cycle_below(links, name, cycle.size)
    and every k, node in cycle {
      (node == name) == (k == 0) and are_together(links, name, node)
    }
}

pub spec fn are_examples(cycles: Rows, links: Rows, tangles: NodeSet) -> Bool {
  every name: Int {
    if tangles.holds(name) {
      is_example(links, name, cycles.listed(rank(tangles.words, name)))
    }
  }
}

// Has a row for each tangle.
pub fn example_cycles(graph: Graph, partition: Partition) -> Rows {
  proved require are_group_names(graph.forward, partition.name_of)
  claim never panics
  claim are_examples(result, graph.forward, partition.tangles.set)

  names = partition.tangles.set.list()
  built =
    batches.map(names.size, (start, end) => cycles_of_batch(graph, partition, names, start, end))

  cycles = Rows.join(names.size, built)
  cycles
}

// A knot of this many members may take as long to search as a whole batch of small ones.
const large_knot = 1024

// Finds a cycle for each of the tangles in `names[start..end]`. Large knots have low names, so they
// tend to be in one batch. Each of its knots then gets a task.
fn cycles_of_batch(
  graph: Graph,
  partition: Partition,
  names: [Node],
  start: Size,
  end: Size,
) -> RowBatch {
  proved require start <= end <= names.size
  proved require are_group_names(graph.forward, partition.name_of)
    and partition.tangles.set.is_listed_in(names)
  claim never panics
  claim result.spans(start, end)
  claim every number in start..end {
    is_example(graph.forward, names[number], result.listed(number))
  }

  prove every name in names { has_node(names, name) and name < partition.name_of.size }
  if end - start == 1 or names[start..end].all(name => partition.members(name).size < large_knot) {
    return cycles_in(graph, partition, names, start, end)
  }

  found = parallel.filled_by(
    end - start,
    k => cycles_in(graph, partition, names, start + k, start + k + 1),
  )
  var cycles = RowBatch { first: start }
  for k, own in found {
    invariant cycles.spans(start, start + k) and every done in start..start + k {
      is_example(graph.forward, names[done], cycles.listed(done))
    }

    cycles.items.extend(own.items)
    cycles.end_row()
    prove cycles.listed(start + k) == own.listed(start + k)
  }

  cycles
}

simd fn cycles_in(
  graph: Graph,
  partition: Partition,
  names: [Node],
  start: Size,
  end: Size,
) -> RowBatch {
  proved require start <= end <= names.size
  proved require are_group_names(graph.forward, partition.name_of)
    and partition.tangles.set.is_listed_in(names)
  claim never panics
  claim result.spans(start, end)
  claim every number in start..end {
    is_example(graph.forward, names[number], result.listed(number))
  }

  var cycles = RowBatch { first: start }
  var ahead = Search { side: 1 }
  var behind = Search { side: 2 }
  var sides = List<u8>()
  listed = partition.tangle_members
  proof node_set.count_is_last_rank(partition.tangles.set)
  for number in start..end {
    invariant cycles.spans(start, number) and ahead.side == 1 and behind.side == 2
    invariant sides.size <= 1 << 32
    invariant every done in start..number {
      is_example(graph.forward, names[done], cycles.listed(done))
    }

    prove listed.has_row(number)
    prefetch_links(graph, listed, number)
    prove has_node(names, names[number])
    members = if listed.size_of(number) > 0 {
      listed.row(number)
    } else {
      partition.members(names[number])
    }

    prove are_members(members, partition.name_of, names[number])
    proof members_are_a_group(graph.forward, partition.name_of, names[number], members)
    spec before = cycles
    if members.size == 2 {
      cycles.items.extend(members)
      proof pair_is_a_cycle(graph.forward, members)
      prove cycles.items[before.items.size..] == members
    } else {
      proof node_set.rising_list_is_short(members, 1 << 32)
      knot = Knot(members, partition.name_of)
      if knot.slot_count() <= sides.size {
        sides[..knot.slot_count()].fill(0)
      } else {
        sides = List.filled(knot.slot_count(), 0)
      }

      add_shortest_cycle(graph, knot, edit sides, edit ahead, edit behind, edit cycles.items)
    }

    cycles.end_row()
    proof rows.row_is_added(before, cycles)
  }

  cycles
}

// All the members are in one list, so looking ahead runs on into the next tangles.
inline fn prefetch_links(graph: Graph, members: Rows, tangle: Size) {
  proved require members.has_row(tangle)
  proved require every member in members.items { member < graph.forward.row_count() }
  claim never panics

  prove graph.forward.has_rows(members.items) and graph.backward.has_rows(members.items)
  for at in members.starts.at(tangle)..members.starts.at(Int(tangle) + 1) {
    graph.forward.prefetch_ahead(members.items, at)
    graph.backward.prefetch_ahead(members.items, at)
  }
}

// A knot is dense if its members are at least one in this many of the nodes that they span. Its
// slots take up to this many bytes a member, and save a binary search for each link.
const dense_share = 64

// Gives each member of a knot a slot, for the marks that say which searches have seen it.
type Knot { members: [Node], name_of: [Node], name: Node, span: u32, is_dense: Bool }

inline fn Knot.new(members: [Node], name_of: [Node]) -> Knot {
  proved require members.size > 0 and are_members(members, name_of, members[0])
  claim result.is_sound() and result.members == members and result.name == members[0]

  span = members[members.size - 1] - members[0]
  Knot { members, name_of, name: members[0], span, is_dense: span < members.size * dense_share }
}

inline fn Knot.slot_count(self) -> Size {
  claim result == @slot_total()

  if @is_dense { Int(@span) + 1 } else { @members.size }
}

// Returns none if the node isn't a member. The name's slot is 0.
inline fn Knot.slot_of(self, node: Node) -> Int? {
  proved require @is_sound()
  claim (result is not none) == has_node(@members, node)
  claim if result is some(slot) { 0 <= slot < @slot_total() and @node_in(slot) == node }

  offset = node -% @name
  if offset > @span { return none }
  if @is_dense {
    return if @name_of[node] == @name { Int(offset) } else { none }
  }

  slot = @members.partition_point(member => member < node)
  if @members[slot] == node { slot } else { none }
}

// A node that a search has seen, and the position of the visit that led to it.
data Visit { node: Node, parent: u32, depth: ProofOnly<Size> }

// One of the two searches. Its next level is the visits from `done` on, whose depth is `radius`.
type Search {
  side: u8,
  visits: List<Visit> = [],
  done: Size = 0,
  radius: ProofOnly<Size> = proof_only(0),
}

inline fn Search.start_at(edit self, node: Node) {
  @visits.clear()
  @visits.push(Visit { node, parent: 0, depth: proof_only(0) })
  @done = 0
  @radius = proof_only(0)
}

// The positions of two visits, one of each search, whose nodes are linked.
data Meeting { ours: Int, theirs: Int }

// `sides` has a zero for each slot, and gets a bit for each search that sees the slot's member.
inline fn add_shortest_cycle(
  graph: Graph,
  knot: Knot,
  edit sides: [u8],
  edit ahead: Search,
  edit behind: Search,
  edit cycle: List<Node>,
) {
  proved require knot.is_sound() and is_group(graph.forward, knot.members)
  proved require ahead.side == 1 and behind.side == 2
  proved require knot.name_of.size == graph.forward.row_count()
  proved require knot.slot_total() <= sides.size <= 1 << 32
    and every slot in 0..knot.slot_total() { sides[slot] == 0 }
  claim never panics
  claim terminates
  claim ahead.side == 1 and behind.side == 2
  claim (old cycle).is_prefix_of(cycle)
    and is_example(graph.forward, knot.name, cycle[old cycle.size..])

  ahead.start_at(knot.name)
  behind.start_at(knot.name)
  sides[0] = ahead.side | behind.side

  // Each search takes a whole level at a time, so the first meeting closes a shortest cycle.
  loop {
    decreases ahead.work_left(sides) + behind.visits.size - behind.done

    spec least = ahead.radius + behind.radius + 1
    proof cycles_are_longer(graph.forward, graph.backward, knot, ahead, behind)
    proof group_turns_round(graph.forward, graph.backward, knot.members)
    proof search_goes_on(graph.forward, knot, ahead)
    proof search_goes_on(graph.backward, knot, behind)
    if ahead.visits.size <= behind.visits.size {
      meeting = ahead.advance(graph.forward, behind, knot, edit sides) else continue
      proof meeting_is_a_cycle(
        graph.forward, graph.backward, knot, ahead, meeting.ours, behind, meeting.theirs, least,
      )
      return add_cycle(ahead, meeting.ours, behind, meeting.theirs, edit cycle)
    } else {
      meeting = behind.advance(graph.backward, ahead, knot, edit sides) else continue
      proof meeting_is_a_cycle(
        graph.forward, graph.backward, knot, ahead, meeting.theirs, behind, meeting.ours, least,
      )
      return add_cycle(ahead, meeting.theirs, behind, meeting.ours, edit cycle)
    }
  }
}

// Searches one more level, unless it meets the other search first.
inline fn Search.advance(
  edit self,
  links: Rows,
  other: Search,
  knot: Knot,
  edit sides: [u8],
) -> Meeting? {
  proved require knot.is_sound()
    and @is_ready(links, knot)
    and @is_marked_in(sides, other, knot)
    and other.has(knot.name)
  proved require is_graph(links) and knot.name_of.size == links.row_count()
  proved require @done < @visits.size and @has_room(sides)
  claim never panics
  claim @side == old @side
  claim if result is some(meeting) {
    @is_tree(links, knot)
      and @meets(links, meeting.ours, other, meeting.theirs)
      and @visits[meeting.ours].depth == old @radius
  } else {
    @is_ready(links, knot)
      and @is_marked_in(sides, other, knot)
      and @work_left(sides) < (old self).work_left(old sides)
      and @has_room(sides)
      and unmarked_in(sides) <= unmarked_in(old sides)
  }

  level_end = @visits.size
  for at in @done..level_end {
    invariant @is_under_way(links, knot, at, level_end) and @is_marked_in(sides, other, knot)
    invariant @work_left(sides) == (old self).work_left(old sides) and @done == old @done

    node = @visits[at].node
    prove has_node(knot.members, node) and links.has_row(node)
    targets = links.row(node)
    for k, next in targets {
      invariant @is_under_way(links, knot, at, level_end) and @is_marked_in(sides, other, knot)
      invariant @work_left(sides) == (old self).work_left(old sides) and @done == old @done
      invariant @visits[at].node == node
        and every j in 0..k { @has_followed(knot, node, targets[j], @radius) }

      slot = knot.slot_of(next) else continue
      if next == node { continue }

      prove links.leads(node, next)
      if sides[slot] & other.side != 0 {
        prove other.has(next)
        theirs = other.visits.find_last_where(visit => visit.node == next)
          else panic("a marked node was visited")
        return Meeting { ours: at, theirs }
      }

      if sides[slot] == 0 {
        spec before = self
        spec unmarked = sides
        prove at < 1 << 32
        sides[slot] = @side
        @visits.push(Visit { node: next, parent: u32(at), depth: proof_only(@radius + 1) })
        proof visit_is_added(before, self, links, knot, at, level_end, next)
        proof mark_is_added(before, self, other, knot, unmarked, sides, slot)
      }
    }
  }

  @done = level_end
  @radius = proof_only(@radius + 1)
  none
}

// Adds the way out to one visit, and then the way home from the other.
fn add_cycle(
  ahead: Search,
  last_out: Int,
  behind: Search,
  first_home: Int,
  edit cycle: List<Node>,
) {
  proved require ahead.has_parents() and behind.has_parents()
  proved require 0 <= last_out < ahead.visits.size and 0 <= first_home < behind.visits.size
  claim cycle == old cycle + joined(ahead, last_out, behind, first_home)

  cycle.push(ahead.visits[0].node)
  way_out = cycle.size
  ahead.add_way_back(last_out, edit cycle)
  cycle[way_out..].reverse()
  behind.add_way_back(first_home, edit cycle)
}

// Adds the nodes from a visit back to the search's start, which is left out.
fn Search.add_way_back(self, from: Int, edit path: List<Node>) {
  proved require @has_parents() and 0 <= from < @visits.size
  claim path == old path + @way_back(from)

  var at = from
  while at != 0 {
    decreases at

    path.push(@visits[at].node)
    at = @visits[at].parent
  }
}
