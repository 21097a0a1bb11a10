// Finds an example cycle for each knot: a shortest one through its lowest node.
//
// Two breadth-first searches leave that node, one along the links and one against them, and stop
// where they meet. In a giant knot they usually see only a tiny share of the nodes.
import ./digraph { Graph, Node }
import ./partition { Partition }
import ./rows { Rows }
import ./scatter

// Has a row for each group, which is empty unless the group is a knot.
pub fn example_cycles(graph: Graph, partition: Partition) -> Rows {
  positions = scatter.positions_of(graph.node_count(), partition.members.items)
  Rows.build(partition.names.size, (index, edit cycle) => {
    name = partition.names[index]
    size = partition.members.size_of(index)
    if size > 1 {
      prefetch_members(graph, positions, partition.members.row(index).first_items(32))
      marks = Marks {
        positions,
        first: partition.members.starts.at(index),
        sides: List.filled(size, 0),
      }

      add_shortest_cycle(graph, name, marks, edit cycle)
    } else if graph.targets(name).has(name) {
      cycle.push(name)
    }
  })
}

// A search of a small knot would otherwise wait for memory at every step.
inline fn prefetch_members(graph: Graph, positions: [u32], members: [Node]) {
  for member in members {
    graph.forward.starts.prefetch(member)
    graph.backward.starts.prefetch(member)
    positions.prefetch(member)
  }

  for member in members {
    graph.forward.items.prefetch(graph.forward.starts.at(member))
    graph.backward.items.prefetch(graph.backward.starts.at(member))
  }
}

// Says which searches have seen each member of one knot, with a bit for each search. The members'
// `positions` are the `sides.size` numbers from `first` on.
type Marks { positions: [u32], first: Int, sides: List<u8> }

// A node that a search has seen, and the position of the visit that led to it.
data Visit { node: Node, parent: u32 }

// One of the two searches. Its next level is the visits from `done` on.
type Search { side: u8, visits: List<Visit>, done: Int = 0 }

// The positions of two visits, one of each search, whose nodes are linked.
data Meeting { ours: Int, theirs: Int }

fn add_shortest_cycle(graph: Graph, name: Node, take marks: Marks, edit cycle: List<Node>) {
  var ahead = Search { side: 1, visits: [Visit { node: name, parent: 0 }] }
  var behind = Search { side: 2, visits: [Visit { node: name, parent: 0 }] }

  // The lowest member comes first.
  marks.sides[0] = ahead.side | behind.side

  // Each search takes a whole level at a time, so the first meeting closes a shortest cycle.
  loop {
    if ahead.visits.size <= behind.visits.size {
      meeting = ahead.advance(graph.forward, behind, edit marks) else continue
      return add_cycle(ahead, meeting.ours, behind, meeting.theirs, edit cycle)
    } else {
      meeting = behind.advance(graph.backward, ahead, edit marks) else continue
      return add_cycle(ahead, meeting.theirs, behind, meeting.ours, edit cycle)
    }
  }
}

// Searches one more level, unless it meets the other search first.
inline fn Search.advance(edit self, links: Rows, other: Search, edit marks: Marks) -> Meeting? {
  level_end = @visits.size
  if @done == level_end {
    panic("the two searches of a knot meet before either runs out")
  }

  for at in @done..level_end {
    node = @visits[at].node
    for next in links.row(node) {
      member = Int(marks.positions[next]) - marks.first
      if next == node or not 0 <= member < marks.sides.size { continue }
      if marks.sides[member] & other.side != 0 {
        theirs = other.visits.find_last_where(visit => visit.node == next)
          else panic("a marked node was visited")
        return Meeting { ours: at, theirs }
      }

      if marks.sides[member] == 0 {
        marks.sides[member] = @side
        @visits.push(Visit { node: next, parent: u32(at) })
      }
    }
  }

  @done = level_end
  none
}

// Adds the way out to one visit, and then the way home from the other.
fn add_cycle(
  ahead: Search,
  last_out: Int,
  behind: Search,
  first_home: Int,
  edit cycle: List<Node>,
) {
  cycle.push(ahead.visits[0].node)
  way_out = cycle.size
  ahead.add_way_back(last_out, edit cycle)
  cycle[way_out..].reverse()
  behind.add_way_back(first_home, edit cycle)
}

// Adds the nodes from a visit back to the search's start, which is left out.
fn Search.add_way_back(self, from: Int, edit path: List<Node>) {
  var at = from
  while at != 0 {
    path.push(@visits[at].node)
    at = @visits[at].parent
  }
}
