// Carries on a search that has grown wide, a level at a time, by reading the graph in order on all
// cores.
import parallel
import ./digraph { Node }
import ./node_set { NodeSet }
import ./probe
import ./rows { Rows }

// Searches on from `nodes` until a level has fewer than `least` nodes, and returns that level.
// `against` has the links of `along` turned round, and `unseen` is a part of `within`.
pub fn search(
  along: Rows,
  against: Rows,
  within: NodeSet,
  nodes: [Node],
  edit unseen: NodeSet,
  least: Int,
) -> List<Node> {
  var level = NodeSet.empty(along.count())
  for node in nodes { level.add(node) }
  loop {
    level = if should_look_back(along, level, unseen) {
      probe.linked_to(against, within.without(unseen), unseen)
    } else {
      follow_all(along, level, unseen)
    }

    unseen.remove_all(level)
    if level.count() < least { return level.list() }
  }
}

// Whether it's cheaper for each unseen node to look for a link from a reached one. That can read
// the same links many times, but only once the level has taken a third of the nodes that were left.
fn should_look_back(along: Rows, level: NodeSet, unseen: NodeSet) -> Bool {
  (width, left) = (level.count(), unseen.count())
  left <= width or (left <= 2 * width and level.estimate(node => along.size_of(node)) > 12 * left)
}

// The unseen nodes that the level links to.
fn follow_all(along: Rows, level: NodeSet, unseen: NodeSet) -> NodeSet {
  share = node_set.marking_share(along.count())
  marked = parallel.filled_by(along.count().ceil_div(share), k => {
    targets_of(along, level, k * share, k * share + share)
  })

  var found = NodeSet.union_of(along.count(), marked)
  found.keep_only(unseen)
  found
}

// The nodes that the level's members in `start..end` link to.
simd fn targets_of(along: Rows, level: NodeSet, start: Size, end: Size) -> NodeSet {
  proved require start % 64 == 0 and end % 64 == 0
  claim result.words.size == along.count().ceil_div(64)

  var targets = NodeSet.empty(along.count()), buffer = List.filled(2048, u32(0)), at = start
  edit marks = targets.words[..]
  while at < min(end, along.count()) {
    invariant at % 64 == 0

    next = min(at + node_set.listed_span, end)
    mark_targets(along, level.list_in(at, min(next, along.count())), edit buffer, edit marks)
    at = next
  }

  targets
}

inline fn mark_targets(along: Rows, nodes: [Node], edit buffer: [Node], edit marks: [u64]) {
  var done = 0
  while done < nodes.size {
    (node_count, link_count) = along.copy_some(nodes[done..], edit buffer)
    for target in if node_count == 0 { along.row(nodes[done]) } else { buffer[..link_count] } {
      node_set.mark(edit marks, target)
    }

    done += max(node_count, 1)
  }
}
