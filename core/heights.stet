// Works out each group's level. One thread proposes the levels, from the bottom up. Then all of
// them check each group against its targets, which also finds the next step of its chain.
import parallel
import ./between { GroupLinks }
import ./digraph { Node }
import ./groups { Groups }

// A group's level, and its lowest-named target on the level below. On level 0, `next` means
// nothing.
pub data Height { level: u32, next: Node }

// How many groups' sources are copied at a time.
const run_size = 128

// How many items ahead a loop starts loading what it will look up.
const lookahead = 48

// Returns a height for each node, which only means anything if it's a name. `backward` has each
// group's sources.
pub fn heights_of(groups: Groups, backward: GroupLinks) -> List<Height> {
  levels = propose_levels(groups, backward)
  parallel.filled_by(levels.size, node => {
    if node + 16 < levels.size {
      for target in own_targets(groups, u32(node + 16)).first_items(16) { levels.prefetch(target) }
    }

    height = height_above(own_targets(groups, u32(node)), levels)
    if height.level != levels[node] { panic("these groups are another graph's") }
    height
  })
}

// A group's targets under its name, and none under its other members.
inline fn own_targets(groups: Groups, node: Node) -> [Node] {
  if groups.group_of(node) == node { groups.targets(node) } else { [] }
}

// Of the highest targets, this takes the first.
inline fn height_above(targets: [Node], levels: [u32]) -> Height {
  var level: u32 = 0, next: Node = 0
  for target in targets {
    above = levels[target] + 1
    next = if above > level { target } else { next }
    level = max(level, above)
  }

  Height { level, next }
}

// Kahn's algorithm, a level at a time. A group's entry in the table counts the targets that it's
// waiting for, and is its level once it has been reached.
fn propose_levels(groups: Groups, backward: GroupLinks) -> List<u32> {
  node_count = groups.partition.name_of.size
  var table = parallel.filled_by(node_count, node => u32(own_targets(groups, u32(node)).size))
  var queue = parallel.filter(groups.names(), name => table[name] == 0)
  var queued = queue.size, done = 0, level: u32 = 0, sources = List<Node>()
  queue.grow_to(groups.names().size + 1, 0)
  while done < queued {
    level_end = queued
    while done < level_end {
      end = min(done + run_size, level_end)
      for name in queue[done..end] { table[name] = level }
      backward.copy_targets(queue[done..end], edit sources)
      queued += release(sources, edit table, edit queue[queued..])
      done = end
    }

    level += 1
  }

  table
}

// Takes one from each source's count, and lists in `ready` those that reach 0. Returns how many
// that is. It has no branch, and so needs room for one more.
fn release(sources: [Node], edit waiting: [u32], edit ready: [Node]) -> Size {
  for source in sources.first_items(lookahead) { waiting.prefetch(source) }

  var count: Size = 0
  for k, source in sources {
    if sources.get(k + lookahead) is some(soon) { waiting.prefetch(soon) }
    waiting[source] -= 1
    ready[count] = source
    count += Int(waiting[source] == 0)
  }

  count
}
