// Tarjan's search for strongly connected groups, on one thread, in one range of the nodes.
//
// A path that leaves the range might come back, which this search wouldn't see. So it gives up on
// each node that reaches a way out, and names the groups of the others.
import ./digraph { Node }
import ./node_set { has_node, is_in }
import ./paths { are_together, is_alone, is_graph, is_name_of, reaches }
import ./rows { Rows }

part proofs/tarjan

// An open node has been seen, but isn't in a group yet. Its rank is its position among the open
// nodes, counting from 1. A closed node's rank is so high that a link to it lowers nothing.
const unseen: u32 = 0
const closed: u32 = 0xffff_ffff

// A node that's being searched. `next..end` are the links that it has yet to follow, and `low` is
// the lowest rank that it's known to reach.
data Visit { rank: u32, low: u32, next: Int, end: Int }

// The range starts at `first`, and has a rank for each node. The first `given_up` open nodes reach
// a way out, and stay open for good.
pub type Search {
  pub readonly first: Node,
  pub readonly ranks: List<u32>,
  open: List<Node> = [],
  given_up: u32 = 0,
  path: List<Visit> = [],
}

pub spec fn Search.covers(self, node: Int) -> Bool { @first <= node < @first + @ranks.size }

spec fn Search.rank_of(self, node: Int) -> Int { @ranks.get(node - @first) else unseen }

pub spec fn Search.is_unseen(self, node: Int) -> Bool { @covers(node) and @rank_of(node) == unseen }

pub spec fn Search.is_open(self, node: Int) -> Bool {
  @open.get(@rank_of(node) - 1) is some(ranked) and ranked == node
}

pub spec fn Search.is_closed(self, node: Int) -> Bool {
  @rank_of(node) == closed and not @is_open(node)
}

// Between runs, each node is unseen, closed, or has been given up.
pub spec fn Search.is_at_rest(self) -> Bool { @is_idle() and @has_room() }

// The rest of each group that has yet to be closed is in sight, or is a way out.
pub spec fn Search.can_see(self, links: Rows, floor: Int, ways_out: [u64]) -> Bool {
  every a: Int {
    every b: Int {
      if @covers(a) and not @is_closed(a) and are_together(links, a, b) {
        b >= floor and not @is_closed(b) and (@covers(b) or is_in(ways_out, b))
      }
    }
  }
}

// All that it has closed since `before` is whole groups, which have their names. A lone node may
// have been left with the name that it had.
pub spec fn Search.has_named(
  self,
  before: Search,
  links: Rows,
  old_names: [Node],
  names: [Node],
) -> Bool {
  @first == before.first
    and @ranks.size == before.ranks.size
    and names.size == @ranks.size
    and old_names.size == names.size
    and (every node: Int {
      @rank_of(node) >= before.rank_of(node) and (@is_closed(node) or not before.is_closed(node))
    })
    and every k, name in names {
      node = @first + k
      if @is_closed(node) and not before.is_closed(node) {
        (is_name_of(links, node, name) or (is_alone(links, node) and name == old_names[k]))
          and every other: Int {
            if are_together(links, node, other) {
              @is_closed(other) and not before.is_closed(other)
            }
          }
      } else {
        name == old_names[k]
      }
    }
}

// A search of these nodes alone, in a range of this size. It ignores the range's other nodes.
pub fn Search.new(first: Node, size: Size, nodes: [Node]) -> Search {
  proved require every node in nodes { first <= node < first + size }
  claim result.is_at_rest() and result.unnamed().is_empty()
  claim every node: Int { result.covers(node) == (first <= node < first + size) }
  claim every node in first..first + size { result.is_closed(node) != has_node(nodes, node) }

  var ranks = List.filled(size, closed)
  for k, node in nodes {
    invariant every i, rank in ranks {
      rank == if has_node(nodes[..k], first + i) { unseen } else { closed }
    }

    ranks[node - first] = unseen
  }

  Search { first, ranks }
}

// The nodes whose groups it couldn't name.
pub fn Search.unnamed(self) -> [Node] { @open }

// Takes a node out of the search, since it's known to be a group by itself.
pub inline fn Search.skip(edit self, node: Node) {
  proved require @is_at_rest() and @covers(node) and not @is_open(node)
  claim @is_at_rest()
    and @open == old @open
    and @first == old @first
    and @ranks.size == old @ranks.size
  claim every other: Int {
    @rank_of(other) == if other == node { closed } else { (old self).rank_of(other) }
  }

  claim every other: Int {
    @is_closed(other) == (other == node or (old self).is_closed(other))
  }

  @ranks[node - @first] = closed
}

pub inline fn Search.has_seen(self, node: Node) -> Bool { @ranks[node - @first] != unseen }

// Searches from a node that it hasn't seen. `names` has an entry for each node of the range, which
// is set to the lowest node of its group. Targets below `floor` are ignored, and so are the others
// outside the range, unless they're marked in `ways_out`, which is a set's words or else empty.
pub inline fn Search.run(
  edit self,
  links: Rows,
  root: Node,
  floor: Node,
  edit names: [Node],
  ways_out: [u64],
) {
  proved require is_graph(links) and names.size == @ranks.size
  proved require @first + @ranks.size <= links.row_count()
  proved require ways_out.is_empty() or links.row_count() <= 64 * ways_out.size
  proved require @is_at_rest() and @is_unseen(root) and @can_see(links, floor, ways_out)
  claim @is_at_rest() and not @is_unseen(root) and @has_named(old self, links, old names, names)
  claim every node: Int {
    if @is_closed(node) and not (old self).is_closed(node) {
      is_name_of(links, node, names[node - @first])
    }
  }

  claim if ways_out.is_empty() and (old self).unnamed().is_empty() { @unnamed().is_empty() }

  // The path is a list and not a recursion, since it can be as long as the graph.
  spec start = self
  var visit = @enter(links, root)
  proof run_starts(start, self, links, floor, ways_out, names, root, visit)
  loop {
    invariant @is_running(links, floor, ways_out, visit) and @rank_of(root) != unseen
    decreases @steps_left()

    spec most_steps = @steps_left()
    while visit.next < visit.end {
      invariant @is_running(links, floor, ways_out, visit) and @rank_of(root) != unseen
      invariant @has_closed(start, links, old names, names) and @has_room()
      invariant @steps_left() <= most_steps
      decreases (@steps_left(), visit.end - visit.next)

      proof link_is_followed(self, links, floor, ways_out, visit)
      target = links.items[visit.next]
      spec caller = visit
      visit.next += 1
      if target < floor { continue }

      rank = @ranks.get(Int(target) - @first) else {
        if not ways_out.is_empty() and node_set.is_marked(ways_out, target) { return @give_up() }
        continue
      }

      if rank == unseen {
        spec before = self
        @path.push(visit)
        visit = @enter(links, target)
        proof run_descends(before, self, links, floor, ways_out, caller, target, visit)
      } else if rank <= @given_up {
        return @give_up()
      } else {
        visit.low = min(visit.low, rank)
      }
    }

    spec finished = self
    spec unnamed = names
    if visit.low == visit.rank {
      @close(Int(visit.rank) - 1, edit names)
      proof run_closes(finished, self, links, floor, ways_out, visit, unnamed, names)
      proof closings_join(start, finished, self, links, old names, unnamed, names)
    } else {
      proof run_returns(self, links, floor, ways_out, visit)
    }

    parent = @path.pop() else return
    visit = Visit { ..parent, low: min(parent.low, visit.low) }
  }
}

inline fn Search.enter(edit self, links: Rows, node: Node) -> Visit {
  proved require is_graph(links) and @first + @ranks.size <= links.row_count()
  proved require @is_unseen(node) and @has_room()
  claim @has_entered(old self, links, node, result) and @path == old @path
  claim @unseen_count() == (old self).unseen_count() - 1

  @open.push(node)
  rank = u32(@open.size)
  @ranks[node - @first] = rank
  Visit { rank, low: rank, next: links.starts.at(node), end: links.starts.at(Int(node) + 1) }
}

// The open nodes from `start` on are a group.
inline fn Search.close(edit self, start: Int, edit names: [Node]) {
  proved require 0 <= start < @open.size and names.size == @ranks.size
  proved require every node in @open { @covers(node) }
  claim @is_closing_of(old self, start, old names, names)
  claim @unseen_count() <= (old self).unseen_count()

  name = @open[start..].min() else panic("a group has the node that closed it")
  for k, node in @open[start..] {
    invariant every i, own in names {
      own == if has_node(@open[start..start + k], @first + i) { name } else { (old names)[i] }
    }

    @ranks[node - @first] = closed
    names[node - @first] = name
  }

  @open.truncate(start)
}

// Every open node reaches the one that's being searched, and so reaches its way out.
inline fn Search.give_up(edit self) {
  @given_up = u32(@open.size)
  @path.clear()
}

// Returns the lowest node of each node's group. Row n of `links` has the nodes that n links to.
pub simd fn lowest_in_group(links: Rows) -> List<Node> {
  proved require is_graph(links)
  claim never panics
  claim paths.are_group_names(links, result)

  var names = List.filled(links.count(), u32(0))
  var search = Search { first: 0, ranks: List.filled(links.count(), unseen) }
  for root in 0..links.count() {
    invariant search.is_at_rest() and search.open.is_empty() and search.first == 0
    invariant every node, name in names {
      if search.is_closed(node) { is_name_of(links, node, name) }
    }

    if not search.has_seen(u32(root)) { search.run(links, u32(root), u32(root), edit names, []) }
  }

  names
}
