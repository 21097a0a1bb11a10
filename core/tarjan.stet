// Tarjan's search for strongly connected groups, on one thread.
import ./rows { Rows }

// An open node has been seen, but isn't in a group yet. Its rank is its position among the open
// nodes, counting from 1. A closed node's rank is so high that a link to it lowers nothing.
const unseen: u32 = 0
const closed: u32 = 0xffff_ffff

// A node that's being searched. `next..end` are the links that it has yet to follow, and `low` is
// the lowest rank that it's known to reach.
data Visit { rank: u32, low: u32, next: Int, end: Int }

// Returns the lowest node of each node's group. Row n of `links` has the nodes that n links to.
pub fn lowest_in_group(links: Rows) -> List<u32> {
  var lowest = List.filled(links.count(), u32(0)), ranks = List.filled(links.count(), unseen)

  // The path is a list and not a recursion, since it can be as long as the graph.
  var open = List<u32>(), path = List<Visit>()
  for root in 0..links.count() {
    if ranks[root] != unseen { continue }
    var visit = enter(links, u32(root), edit ranks, edit open)
    loop {
      while visit.next < visit.end {
        target = links.items[visit.next]
        visit.next += 1
        if ranks[target] == unseen {
          path.push(visit)
          visit = enter(links, target, edit ranks, edit open)
        } else {
          visit.low = min(visit.low, ranks[target])
        }
      }

      if visit.low == visit.rank {
        first = Int(visit.rank) - 1
        close(open[first..], edit ranks, edit lowest)
        open.truncate(first)
      }

      parent = path.pop() else break
      visit = Visit { ..parent, low: min(parent.low, visit.low) }
    }
  }

  lowest
}

inline fn enter(links: Rows, node: u32, edit ranks: [u32], edit open: List<u32>) -> Visit {
  open.push(node)
  rank = u32(open.size)
  ranks[node] = rank
  Visit { rank, low: rank, next: links.starts.at(node), end: links.starts.at(Int(node) + 1) }
}

inline fn close(group: [u32], edit ranks: [u32], edit lowest: [u32]) {
  name = group.min() else panic("a group has the node that closed it")
  for node in group {
    ranks[node] = closed
    lowest[node] = name
  }
}
