// Finds an example cycle for each tangle: a shortest one through its lowest node.
//
// Two breadth-first searches leave that node, one along the links and one against them, and stop
// where they meet. In a giant knot they usually see only a tiny share of the nodes.
import ./batches
import ./digraph { Graph, Node }
import ./partition { Partition }
import ./rows { Rows, RowBatch }

// Has a row for each tangle.
pub fn example_cycles(graph: Graph, partition: Partition) -> Rows {
  names = partition.tangles.set.list()
  built = batches.map(names.size, (start, end) => cycles_in(graph, partition, names, start, end))
  Rows.join(names.size, built)
}

simd fn cycles_in(
  graph: Graph,
  partition: Partition,
  names: [Node],
  start: Int,
  end: Int,
) -> RowBatch {
  proved require start <= end
  claim result.spans(start, end)

  var cycles = RowBatch { first: start }
  var ahead = Search { side: 1 }
  var behind = Search { side: 2 }
  var sides = List<u8>()
  listed = partition.tangle_members
  for number in start..end {
    invariant cycles.spans(start, number)

    spec before = cycles

    // All the members are in one list, so looking ahead runs on into the next tangles.
    for at in listed.starts.at(number)..listed.starts.at(Int(number) + 1) {
      graph.forward.prefetch_ahead(listed.items, at)
      graph.backward.prefetch_ahead(listed.items, at)
    }

    members = if listed.size_of(number) > 0 {
      listed.row(number)
    } else {
      partition.members(names[number])
    }

    if members.size == 2 {
      cycles.items.extend(members)
    } else {
      knot = Knot(members, partition.name_of)
      if knot.slot_count() <= sides.size {
        sides[..knot.slot_count()].fill(0)
      } else {
        sides = List.filled(knot.slot_count(), 0)
      }

      add_shortest_cycle(graph, knot, edit sides, edit ahead, edit behind, edit cycles.items)
    }

    cycles.end_row()
    proof rows.row_is_added(before, cycles)
  }

  cycles
}

// A knot is dense if its members are at least one in this many of the nodes that they span.
const dense_share = 16

// Gives each member of a knot a slot, for the marks that say which searches have seen it.
type Knot { members: [Node], name_of: [Node], name: Node, span: u32, is_dense: Bool }

inline fn Knot.new(members: [Node], name_of: [Node]) -> Knot {
  span = members[members.size - 1] - members[0]
  Knot { members, name_of, name: members[0], span, is_dense: span < members.size * dense_share }
}

inline fn Knot.slot_count(self) -> Size {
  if @is_dense { Int(@span) + 1 } else { @members.size }
}

// Returns none if the node isn't a member. The name's slot is 0.
inline fn Knot.slot_of(self, node: Node) -> Int? {
  offset = node -% @name
  if offset > @span { return none }
  if @is_dense {
    return if @name_of[node] == @name { Int(offset) } else { none }
  }

  slot = @members.partition_point(member => member < node)
  if @members[slot] == node { slot } else { none }
}

// A node that a search has seen, and the position of the visit that led to it.
data Visit { node: Node, parent: u32 }

// One of the two searches. Its next level is the visits from `done` on.
type Search { side: u8, visits: List<Visit> = [], done: Int = 0 }

inline fn Search.start_at(edit self, node: Node) {
  @visits.clear()
  @visits.push(Visit { node, parent: 0 })
  @done = 0
}

// The positions of two visits, one of each search, whose nodes are linked.
data Meeting { ours: Int, theirs: Int }

// `sides` has a zero for each slot, and gets a bit for each search that sees the slot's member.
inline fn add_shortest_cycle(
  graph: Graph,
  knot: Knot,
  edit sides: [u8],
  edit ahead: Search,
  edit behind: Search,
  edit cycle: List<Node>,
) {
  claim (old cycle).is_prefix_of(cycle)

  ahead.start_at(knot.name)
  behind.start_at(knot.name)
  sides[0] = ahead.side | behind.side

  // Each search takes a whole level at a time, so the first meeting closes a shortest cycle.
  loop {
    if ahead.visits.size <= behind.visits.size {
      meeting = ahead.advance(graph.forward, behind, knot, edit sides) else continue
      return add_cycle(ahead, meeting.ours, behind, meeting.theirs, edit cycle)
    } else {
      meeting = behind.advance(graph.backward, ahead, knot, edit sides) else continue
      return add_cycle(ahead, meeting.theirs, behind, meeting.ours, edit cycle)
    }
  }
}

// Searches one more level, unless it meets the other search first.
inline fn Search.advance(
  edit self,
  links: Rows,
  other: Search,
  knot: Knot,
  edit sides: [u8],
) -> Meeting? {
  level_end = @visits.size
  if @done == level_end {
    panic("the two searches of a knot meet before either runs out")
  }

  for at in @done..level_end {
    node = @visits[at].node
    for next in links.row(node) {
      slot = knot.slot_of(next) else continue
      if next == node { continue }
      if sides[slot] & other.side != 0 {
        theirs = other.visits.find_last_where(visit => visit.node == next)
          else panic("a marked node was visited")
        return Meeting { ours: at, theirs }
      }

      if sides[slot] == 0 {
        sides[slot] = @side
        @visits.push(Visit { node: next, parent: u32(at) })
      }
    }
  }

  @done = level_end
  none
}

// Adds the way out to one visit, and then the way home from the other.
fn add_cycle(
  ahead: Search,
  last_out: Int,
  behind: Search,
  first_home: Int,
  edit cycle: List<Node>,
) {
  cycle.push(ahead.visits[0].node)
  way_out = cycle.size
  ahead.add_way_back(last_out, edit cycle)
  cycle[way_out..].reverse()
  behind.add_way_back(first_home, edit cycle)
}

// Adds the nodes from a visit back to the search's start, which is left out.
fn Search.add_way_back(self, from: Int, edit path: List<Node>) {
  var at = from
  while at != 0 {
    path.push(@visits[at].node)
    at = @visits[at].parent
  }
}
