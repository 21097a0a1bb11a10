// Why the rows are right exactly when ticking off each target's sources goes through all of them.
part of fit

// The rows of `sources` are the true targets, turned round.
spec fn are_turned(sources: GroupLinks, grouping: Grouping, names: [Node]) -> Bool {
  is_rising(names) and every name in names {
    name < grouping.name_of.size
      and is_rising(grouping.targets(name))
      and is_rising(sources.listed(name))
      and (every target in grouping.targets(name) { has_node(names, target) })
      and every source: Int {
        has_node(sources.listed(name), source)
          == (has_node(names, source) and has_node(grouping.targets(source), name))
      }
  }
}

proof fn sources_are_turned(
  forward: Rows,
  backward: Rows,
  partition: Partition,
  sources: GroupLinks,
) {
  spec grouping = Grouping.of(forward, partition)
  spec turned = Grouping.of(backward, partition)

  require is_reverse(forward, backward) and sources.lists(turned, partition.names)

  claim are_turned(sources, grouping, partition.names)

  prove every name: Int {
    every source: Int { turned.joins(name, source) == grouping.joins(source, name) }
  }

  prove every name: Int {
    is_rising(grouping.targets(name)) and every target: Int {
      has_node(grouping.targets(name), target) == (target != name and grouping.joins(name, target))
    }
  } by {
    groupings.targets_are_rising(grouping, name)
  }

  prove every name in partition.names {
    is_rising(sources.listed(name)) and every source: Int {
      has_node(sources.listed(name), source) == (source != name and grouping.joins(source, name))
    }
  } by {
    groupings.targets_are_rising(turned, name)
  }

  prove every name in partition.names {
    has_node(partition.names, name) and every target in grouping.targets(name) {
      has_node(grouping.targets(name), target) and has_node(partition.names, target)
    }
  }
}

// This many of a group's true targets are below the limit, and its row starts with those.
spec fn is_ticked(row: [Node], targets: [Node], count: Int, limit: Int) -> Bool {
  0 <= count <= min(row.size, targets.size) and every k, target in targets {
    if k < count { target < limit and row[k] == target } else { target >= limit }
  }
}

proof fn next_is_ticked(row: [Node], targets: [Node], count: Int, target: Int) {
  require is_rising(targets)
    and has_node(targets, target)
    and is_ticked(row, targets, count, target)
  claim count < targets.size and targets[count] == target
  claim if row.get(count) is some(next) and next == target {
    is_ticked(row, targets, count + 1, target + 1)
  }
}

proof fn all_are_ticked(row: [Node], targets: [Node], count: Int, limit: Int) {
  require is_ticked(row, targets, count, limit) and every target in targets { target < limit }
  claim (count == row.size) == (row == targets)
}

// Each name is in one of the batches.
proof fn batches_cover(links: GroupLinks, forward: Rows, partition: Partition, agreed: [Bool]) {
  spec grouping = Grouping.of(forward, partition)
  spec size = batches.size_for(partition.name_of.size)

  require agreed.size == partition.name_of.size.ceil_div(size)
  require every k, is_right in agreed {
    is_right == lists_in(
      links,
      grouping,
      partition.names,
      k * size,
      min(k * size + size, partition.name_of.size),
    )
  }

  claim links.lists(grouping, partition.names) == not agreed.has(false)

  prove every name in partition.names {
    k = name / size
    has_node(partition.names, name)
      and 0 <= k < agreed.size
      and k * size <= name < min(k * size + size, partition.name_of.size)
      and (not agreed[k] or links.listed(name) == grouping.targets(name))
  }
}

spec fn lists_in(
  links: GroupLinks,
  grouping: Grouping,
  names: [Node],
  start: Int,
  end: Int,
) -> Bool {
  every name in names {
    not start <= name < end or links.listed(name) == grouping.targets(name)
  }
}

pub proof fn lists_fit(groups: Groups, graph: Graph) {
  spec grouping = Grouping.of(graph.forward, groups.partition)

  require groups.partition.name_of.size == graph.forward.row_count()
    and groups.links.lists(grouping, groups.partition.names)

  claim groups_fit(groups, graph)

  prove every name in groups.partition.name_of {
    has_node(groups.partition.names, name) and every target: Int {
      has_node(groups.links.listed(name), target)
        == (target != name and grouping.joins(name, target))
    }
  } by {
    groupings.targets_are_rising(grouping, name)
  }
}
