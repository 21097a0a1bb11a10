// Carries on a search that has grown wide, a level at a time, by reading the graph in order on all
// cores. A level here is the nodes at one distance from the search's start, and isn't a plan's.
import parallel
import ./digraph { Node }
import ./frontier { is_search }
import ./node_set { NodeSet, count_of, has_node, is_in }
import ./paths { is_graph, is_reverse, reaches }
import ./probe
import ./rows { Rows }

// Searches on from `nodes` until a level has fewer than `least` nodes, and returns that level.
// `against` has the links of `along` turned round, and `unseen` is a part of `within`.
pub fn search(
  along: Rows,
  against: Rows,
  within: NodeSet,
  nodes: [Node],
  edit unseen: NodeSet,
  least: Int,
  origin: ProofOnly<Node>,
) -> List<Node> {
  proved require is_graph(along) and is_graph(against) and is_reverse(along, against)
  proved require within.is_over(along.row_count()) and unseen.node_count == along.row_count()
  proved require is_search(along, origin, within.words, unseen.words, nodes)
  proved require least > 0
  claim never panics
  claim is_search(along, origin, within.words, unseen.words, result)
    and unseen.node_count == along.row_count()
  claim count_of(unseen.words) + result.size <= count_of(old unseen.words)

  proof paths.paths_join(along)
  var level = NodeSet.empty(along.count())
  for k, node in nodes {
    invariant level.node_count == along.row_count()
      and level.words.size == within.words.size
      and every other: Int { level.holds(other) == has_node(nodes[..k], other) }

    level.add(node)
  }

  loop {
    invariant unseen.is_over(along.row_count()) and level.is_over(along.row_count())
    invariant is_level(along, origin, within, unseen, level) and not unseen.holds(origin)
    invariant count_of(unseen.words) <= count_of(old unseen.words)
    decreases count_of(unseen.words)

    spec previous = level
    level = if should_look_back(along, level, unseen) {
      probe.linked_to(against, within.without(unseen), unseen)
    } else {
      follow_all(along, level, unseen)
    }

    prove every node: Int {
      if level.holds(node) { unseen.holds(node) and reaches(along, origin, node) }
    }

    prove every from: Int {
      every node: Int {
        if previous.holds(from) and along.leads(from, node) and unseen.holds(node) {
          level.holds(node)
        }
      }
    }

    spec before = unseen
    unseen.remove_all(level)
    proof node_set.parts_are_smaller(unseen.words, level.words, before.words)
    if level.count() < least { return level.list() }
  }
}

// Like `is_search`, with a set as the frontier.
spec fn is_level(
  along: Rows,
  origin: Int,
  within: NodeSet,
  unseen: NodeSet,
  level: NodeSet,
) -> Bool {
  every node: Int {
    if within.holds(node) and not unseen.holds(node) {
      reaches(along, origin, node)
        and (level.holds(node)
          or every next: Int { not (along.leads(node, next) and unseen.holds(next)) })
    } else {
      not level.holds(node) and (within.holds(node) or not unseen.holds(node))
    }
  }
}

// Some member of the level in `start..end` links to a node.
spec fn is_target(along: Rows, level: NodeSet, start: Int, end: Int, node: Int) -> Bool {
  any from in start..end { level.holds(from) and along.leads(from, node) }
}

// Whether it's cheaper for each unseen node to look for a link from a reached one. That can read
// the same links many times, but only once the level has taken a third of the nodes that were left.
fn should_look_back(along: Rows, level: NodeSet, unseen: NodeSet) -> Bool {
  proved require is_graph(along) and level.is_over(along.row_count()) and unseen.is_sized()

  (width, left) = (level.count(), unseen.count())
  left <= width or (left <= 2 * width and level.estimate(node => along.size_of(node)) > 12 * left)
}

// The unseen nodes that the level links to.
fn follow_all(along: Rows, level: NodeSet, unseen: NodeSet) -> NodeSet {
  proved require is_graph(along)
    and level.is_over(along.row_count())
    and unseen.is_over(along.row_count())
  claim result.is_over(along.row_count())
  claim every node: Int {
    result.holds(node)
      == (unseen.holds(node) and is_target(along, level, 0, along.row_count(), node))
  }

  share = node_set.marking_share(along.count())
  marked = parallel.filled_by(along.count().ceil_div(share), k => {
    targets_of(along, level, k * share, k * share + share)
  })

  prove every from in 0..along.row_count() {
    0 <= from / share < marked.size and from / share * share <= from < from / share * share + share
  }

  prove every from in 0..along.row_count() {
    every node: Int {
      if level.holds(from) and along.leads(from, node) { marked[from / share].holds(node) }
    }
  }

  var found = NodeSet.union_of(along.count(), marked)
  found.keep_only(unseen)
  found
}

// The nodes that the level's members in `start..end` link to.
simd fn targets_of(along: Rows, level: NodeSet, start: Size, end: Size) -> NodeSet {
  proved require is_graph(along) and level.is_over(along.row_count())
  proved require start % 64 == 0 and end % 64 == 0
  claim result.words.size == along.count().ceil_div(64)
  claim every node: Int {
    result.holds(node) == is_target(along, level, start, end, node)
  }

  var targets = NodeSet.empty(along.count()), buffer = List.filled(2048, u32(0)), at = start
  edit marks = targets.words[..]
  while at < min(end, along.count()) {
    invariant at % 64 == 0 and start <= at <= max(start, end)
    invariant every node: Int {
      is_in(marks, node) == is_target(along, level, start, at, node)
    }

    next = min(at + node_set.listed_span, end)
    nodes = level.list_in(at, min(next, along.count()))
    prove every node in nodes { has_node(nodes, node) }
    mark_targets(along, nodes, edit buffer, edit marks)
    at = next
  }

  targets
}

inline fn mark_targets(along: Rows, nodes: [Node], edit buffer: [Node], edit marks: [u64]) {
  proved require is_graph(along) and along.has_rows(nodes) and along.row_count() <= 64 * marks.size
  claim every node: Int {
    is_in(marks, node) == (is_in(old marks, node) or along.any_leads(nodes, node))
  }

  var done: Size = 0
  while done < nodes.size {
    invariant done <= nodes.size
    invariant every node: Int {
      is_in(marks, node) == (is_in(old marks, node) or along.any_leads(nodes[..done], node))
    }

    (node_count, link_count) = along.copy_some(nodes[done..], edit buffer)
    targets = if node_count == 0 { along.row(nodes[done]) } else { buffer[..link_count] }
    prove every target in targets { has_node(targets, target) and target < along.row_count() }
    node_set.mark_all(edit marks, targets)
    prove every node: Int {
      along.any_leads(nodes[..done + max(node_count, 1)], node)
        == (along.any_leads(nodes[..done], node) or has_node(targets, node))
    }

    done += max(node_count, 1)
  }
}
