// Works out each group's level in a plan. One thread proposes the levels, from the bottom up. Then
// all of them check each group against its targets, which also finds the next step of its chain.
import parallel
import ./between { GroupLinks }
import ./digraph { Node }
import ./partition { Partition }

// A group's level, and its lowest-named target on the level below. On level 0, `next` means
// nothing.
pub data Height { level: u32, next: Node }

// How many groups' sources are copied at a time.
const run_size = 128

// How many items ahead a loop starts loading what it will look up.
const lookahead = 48

// The level is one more than the highest target's, and `next` is the first target that's so high.
pub spec fn Height.is_above(self, targets: [Node], level_of: fn(Int) -> Int) -> Bool {
  (every target in targets { level_of(target) < @level })
    and (@level == 0 or any k, target in targets {
      target == @next
        and level_of(target) == @level - 1
        and every j in 0..k { level_of(targets[j]) < @level - 1 }
    })
}

pub spec fn level_in(heights: [Height], name: Int) -> Int {
  if heights.get(name) is some(height) { Int(height.level) } else { 0 }
}

// Returns a height for each node, which only means anything if it's a name. Call this once the
// groups are known to fit, since wrong levels can then only come from a bug in `propose_levels`.
pub fn checked_heights(
  partition: Partition,
  target_rows: GroupLinks,
  levels: [u32],
) -> List<Height> {
  spec name_of = partition.name_of

  proved require levels.size == name_of.size
  claim result.size == name_of.size and every height in result { height.next < name_of.size }
  claim every node, name in name_of {
    if name == node {
      result[node].is_above(target_rows.listed(node), target => level_in(result, target))
    }
  }

  parallel.filled_by(levels.size, node => checked_height(partition, target_rows, levels, u32(node)))
}

inline fn checked_height(
  partition: Partition,
  target_rows: GroupLinks,
  levels: [u32],
  node: Node,
) -> Height {
  claim levels.get(node) == result.level and result.next < levels.size
  claim if partition.name_of[node] == node {
    (every target in target_rows.listed(node) { target < levels.size })
      and result.is_above(target_rows.listed(node), target => levels.get(target) else 0)
  }

  if Int(node) + 16 < levels.size {
    for target in own_targets(partition, target_rows, node + 16).first_items(16) {
      levels.prefetch(target)
    }
  }

  height = height_above(own_targets(partition, target_rows, node), levels)
  if height.level != levels[node] { panic("a proposed level is wrong, though the groups fit") }
  height
}

// A group's targets under its name, and none under its other members.
inline fn own_targets(partition: Partition, target_rows: GroupLinks, node: Node) -> [Node] {
  if partition.name_of[node] == node { target_rows.row(node) } else { [] }
}

inline fn height_above(targets: [Node], levels: [u32]) -> Height {
  claim result.is_above(targets, target => levels.get(target) else 0)
  claim (result.next == 0 or result.next < levels.size)
    and every target in targets { target < levels.size }

  var level: u32 = 0, next: Node = 0
  for target in targets {
    above = levels[target] + 1
    next = if above > level { target } else { next }
    level = max(level, above)
  }

  Height { level, next }
}

// Kahn's algorithm, a level at a time. A group's entry in the table counts the targets that it's
// waiting for, and is its level once it has been reached.
//
// This runs before the groups are known to fit. If they don't, the targets and the sources
// disagree, so it may stop early, and its levels mean nothing.
pub fn propose_levels(
  partition: Partition,
  target_rows: GroupLinks,
  source_rows: GroupLinks,
) -> List<u32> {
  claim result.size == partition.name_of.size

  node_count = partition.name_of.size
  var table =
    parallel.filled_by(node_count, node => u32(own_targets(partition, target_rows, u32(node)).size))
  var queue = parallel.filter(partition.names, name => table[name] == 0)
  var queued = queue.size, done = 0, level: u32 = 0, sources = List<Node>()
  queue.grow_to(partition.names.size + 1, 0)
  while done < queued {
    level_end = queued
    while done < level_end {
      end = min(done + run_size, level_end)
      for name in queue[done..end] { table[name] = level }
      source_rows.copy_rows(queue[done..end], edit sources)
      released = release(sources, edit table, edit queue[queued..]) else return table
      queued += released
      done = end
    }

    level += 1
  }

  table
}

// Takes one from each source's count, and lists in `ready` those that reach 0. Returns how many
// that is. It lists them with no branch, and so needs room for one more.
//
// It's none if there's a source that the targets didn't count.
fn release(sources: [Node], edit waiting: [u32], edit ready: [Node]) -> Size? {
  for source in sources.first_items(lookahead) { waiting.prefetch(source) }

  var count: Size = 0
  for k, source in sources {
    if sources.get(k + lookahead) is some(soon) { waiting.prefetch(soon) }
    if waiting[source] == 0 or count == ready.size { return none }
    waiting[source] -= 1
    ready[count] = source
    count += Int(waiting[source] == 0)
  }

  count
}
