// Tarjan's search for strongly connected groups, on one thread, in one range of the nodes.
//
// A path that leaves the range might come back, which this search wouldn't see. So it gives up on
// each node that reaches a way out, and names the groups of the others.
import ./digraph { Node }
import ./rows { Rows }

// An open node has been seen, but isn't in a group yet. Its rank is its position among the open
// nodes, counting from 1. A closed node's rank is so high that a link to it lowers nothing.
const unseen: u32 = 0
const closed: u32 = 0xffff_ffff

// A node that's being searched. `next..end` are the links that it has yet to follow, and `low` is
// the lowest rank that it's known to reach.
data Visit { rank: u32, low: u32, next: Int, end: Int }

// The range starts at `first`, and has a rank for each node. The first `given_up` open nodes reach
// a way out, and stay open for good.
pub type Search {
  first: Node,
  ranks: List<u32>,
  open: List<Node> = [],
  given_up: u32 = 0,
  path: List<Visit> = [],
}

// A search of these nodes alone, in a range of this size. It ignores the range's other nodes.
pub fn Search.new(first: Node, size: Size, nodes: [Node]) -> Search {
  var ranks = List.filled(size, closed)
  for node in nodes { ranks[node - first] = unseen }
  Search { first, ranks }
}

// The nodes whose groups it couldn't name.
pub fn Search.unnamed(self) -> [Node] { @open }

// Takes a node out of the search, since it's known to be a group by itself.
pub inline fn Search.skip(edit self, node: Node) { @ranks[node - @first] = closed }

pub inline fn Search.has_seen(self, node: Node) -> Bool { @ranks[node - @first] != unseen }

// Searches from a node that it hasn't seen. `names` has an entry for each node of the range, which
// is set to the lowest node of its group. Targets below `floor` are ignored,
// and `is_way_out` is asked about the others that are outside the range.
pub inline fn Search.run(
  edit self,
  links: Rows,
  root: Node,
  floor: Node,
  edit names: [Node],
  is_way_out: fn(Node) -> Bool,
) {
  // The path is a list and not a recursion, since it can be as long as the graph.
  var visit = @enter(links, root)
  loop {
    while visit.next < visit.end {
      target = links.items[visit.next]
      visit.next += 1
      if target < floor { continue }

      rank = @ranks.get(Int(target) - @first) else {
        if is_way_out(target) { return @give_up() }
        continue
      }

      if rank == unseen {
        @path.push(visit)
        visit = @enter(links, target)
      } else if rank <= @given_up {
        return @give_up()
      } else {
        visit.low = min(visit.low, rank)
      }
    }

    if visit.low == visit.rank { @close(Int(visit.rank) - 1, edit names) }
    parent = @path.pop() else return
    visit = Visit { ..parent, low: min(parent.low, visit.low) }
  }
}

inline fn Search.enter(edit self, links: Rows, node: Node) -> Visit {
  @open.push(node)
  rank = u32(@open.size)
  @ranks[node - @first] = rank
  Visit { rank, low: rank, next: links.starts.at(node), end: links.starts.at(Int(node) + 1) }
}

// The open nodes from `start` on are a group.
inline fn Search.close(edit self, start: Int, edit names: [Node]) {
  name = @open[start..].min() else panic("a group has the node that closed it")
  for node in @open[start..] {
    @ranks[node - @first] = closed
    names[node - @first] = name
  }

  @open.truncate(start)
}

// Every open node reaches the one that's being searched, and so reaches its way out.
inline fn Search.give_up(edit self) {
  @given_up = u32(@open.size)
  @path.clear()
}

// Returns the lowest node of each node's group. Row n of `links` has the nodes that n links to.
pub simd fn lowest_in_group(links: Rows) -> List<Node> {
  var names = List.filled(links.count(), u32(0))
  var search = Search { first: 0, ranks: List.filled(links.count(), unseen) }
  for root in 0..links.count() {
    if not search.has_seen(u32(root)) {
      search.run(links, u32(root), u32(root), edit names, _ => false)
    }
  }

  names
}
