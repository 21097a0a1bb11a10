// Carries on a search that has grown wide, a level at a time, by reading the graph in order on all
// cores.
import ./digraph { Node }
import ./node_set { NodeSet }
import ./probe
import ./rows { Rows }

// A task lists this many nodes' worth of a level at a time, so that the list stays in its cache.
const listed_span = 16_384

// Searches on from `nodes` until a level has fewer than `least` nodes, and returns that level.
// `against` has the links of `along` turned round, and `unseen` is a part of `within`.
pub fn search(
  along: Rows,
  against: Rows,
  within: NodeSet,
  nodes: [Node],
  edit unseen: NodeSet,
  least: Int,
) -> List<Node> {
  var level = NodeSet.empty(along.count())
  for node in nodes { level.add(node) }
  loop {
    level = if should_look_back(along, level, unseen) {
      probe.linked_to(against, within.without(unseen), unseen)
    } else {
      follow_all(along, level, unseen)
    }

    unseen.remove_all(level)
    if level.count() < least { return level.list() }
  }
}

// Whether it's cheaper for each unseen node to look for a link from a reached one. That can read
// the same links many times, but only once the level has taken a third of the nodes that were left.
fn should_look_back(along: Rows, level: NodeSet, unseen: NodeSet) -> Bool {
  (width, left) = (level.count(), unseen.count())
  left <= width or (left <= 2 * width and level.estimate(node => along.size_of(node)) > 12 * left)
}

// The unseen nodes that the level links to.
fn follow_all(along: Rows, level: NodeSet, unseen: NodeSet) -> NodeSet {
  var found = NodeSet.marked(along.count(), (start, end, edit marks) => {
    mark_targets(along, level, start, end, edit marks)
  })

  found.keep_only(unseen)
  found
}

simd fn mark_targets(along: Rows, level: NodeSet, start: Int, end: Int, edit marks: [u64]) {
  var buffer = List.filled(2048, u32(0))
  for at in start..end by listed_span {
    nodes = level.list_in(at, min(at + listed_span, end))
    var done = 0
    while done < nodes.size {
      (node_count, link_count) = along.copy_some(nodes[done..], edit buffer)
      for target in if node_count == 0 { along.row(nodes[done]) } else { buffer[..link_count] } {
        node_set.mark(edit marks, target)
      }

      done += max(node_count, 1)
    }
  }
}
