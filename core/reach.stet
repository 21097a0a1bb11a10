// Finds all that one node reaches, a level at a time, in the cheapest way for each level's width.
import ./batches
import ./digraph { Node }
import ./node_set { NodeSet }
import ./rows { Rows }

// A level with fewer links than this isn't worth waking other threads for.
const least_shared_links = 2048

// A sweep may cost this many times as much as following the level's links, since it reads memory
// in order and usually stops early. Each link is in just one level, so sweeps take linear time.
const sweep_advantage = 16

// A search is thin if it has gone this deep, and found fewer nodes than this for each level.
const thin_depth = 1024
const thin_width = 16

// The nodes of `within` that `start` reaches without leaving it. The search follows the links in
// `along`, and `against` has the same links turned round.
//
// It gives up on a thin search, and returns none. No other thread could help with one, and Tarjan's
// search does in one pass what a pivot needs two for.
pub fn reach(along: Rows, against: Rows, within: NodeSet, start: Node) -> NodeSet? {
  var unseen = copy within, level: List<Node> = [start], next = List<Node>()
  unseen.remove(start)

  var sweep_cost = cost_of_sweep(against, unseen), depth = 0, found_count = 0
  while not level.is_empty() {
    depth += 1
    found_count += level.size
    if depth >= thin_depth and found_count < depth * thin_width { return none }

    link_count = count_links(along, level)
    next.clear()
    if link_count * sweep_advantage >= sweep_cost {
      next = sweep(against, within.without(unseen), edit unseen)
      sweep_cost = cost_of_sweep(against, unseen)
    } else if link_count >= least_shared_links {
      for found in follow_in_parallel(along, level, unseen) { admit(found, edit unseen, edit next) }
    } else {
      for node in level { admit(along.row(node), edit unseen, edit next) }
    }

    swap(edit level, edit next)
  }

  within.without(unseen)
}

fn count_links(along: Rows, level: [Node]) -> Int {
  if level.size < least_shared_links { return level.sum(node => along.size_of(node)) }
  batches.map(level.size, (start, end) => level[start..end].sum(node => along.size_of(node))).sum()
}

inline fn admit(candidates: [Node], edit unseen: NodeSet, edit next: List<Node>) {
  for node in candidates {
    if unseen.has(node) {
      unseen.remove(node)
      next.push(node)
    }
  }
}

// The unseen nodes that each batch of the level links to. Threads only read the set, so a node can
// be listed more than once.
fn follow_in_parallel(along: Rows, level: [Node], unseen: NodeSet) -> List<List<Node>> {
  batches.map(level.size, (start, end) => {
    var found = List<Node>()
    for at in start..end {
      along.prefetch_ahead(level, at)
      for target in along.row(level[at]) {
        if unseen.has(target) { found.push(target) }
      }
    }

    found
  })
}

// Finds the next level from the other side: each unseen node looks for a link from a reached one.
fn sweep(against: Rows, reached: NodeSet, edit unseen: NodeSet) -> List<Node> {
  found = unseen.select(node => against.row(node).any(source => reached.has(source)))
  unseen.remove_all(found)
  found.list()
}

fn cost_of_sweep(against: Rows, unseen: NodeSet) -> Int {
  against.count() / 64 + unseen.sum(node => 1 + against.size_of(node))
}
