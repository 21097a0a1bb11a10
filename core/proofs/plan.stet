// Why a plan's tables give the answers that its methods claim.
part of plan

spec fn are_sources(source_rows: GroupLinks, graph: Graph, name_of: [Node]) -> Bool {
  grouping = Grouping { links: graph.forward, name_of }
  every name in name_of {
    source_rows.has_row(name) and is_rising(source_rows.listed(name)) and every source: Int {
      has_node(source_rows.listed(name), source)
        == (source != name and grouping.joins(source, name))
    }
  }
}

spec fn are_heights(found: [Height], graph: Graph, name_of: [Node]) -> Bool {
  grouping = Grouping { links: graph.forward, name_of }
  every name in name_of {
    found.get(name) is some(height)
      and height.is_above(grouping.targets(name), target => level_in(found, target))
  }
}

// There's a row for each level up to the highest, which has just its groups, and no other items.
spec fn are_levels(levels: Rows, name_of: [Node], found: [Height]) -> Bool {
  count = levels.row_count()
  count >= 0
    and levels.starts.value(0) == 0
    and levels.starts.value(count) == levels.items.size
    and (every name in name_of { level_in(found, name) < count })
    and (count == 0 or any name in name_of { level_in(found, name) == count - 1 })
    and every level in 0..count {
      levels.has_row(level) and is_rising(levels.listed(level)) and every name: Int {
        has_node(levels.listed(level), name)
          == (is_named(name_of, name, name) and level_in(found, name) == level)
      }
    }
}

proof fn sources_are_right(graph: Graph, partition: Partition, source_rows: GroupLinks) {
  spec turned = Grouping.of(graph.backward, partition)

  require partition.name_of.size == graph.forward.row_count()
  require source_rows.holds(turned, partition.names)

  claim are_sources(source_rows, graph, partition.name_of)

  prove every name in partition.name_of {
    source_rows.has_row(name) and is_rising(source_rows.listed(name)) and every source: Int {
      has_node(source_rows.listed(name), source) == (source != name and turned.joins(name, source))
    }
  } by {
    prove has_node(partition.names, name)
    groupings.targets_are_rising(turned, name)
  }

  prove every name: Int {
    every source: Int {
      turned.joins(name, source) == Grouping.of(graph.forward, partition).joins(source, name)
    }
  }
}

proof fn heights_are_right(
  graph: Graph,
  partition: Partition,
  target_rows: GroupLinks,
  found: [Height],
) {
  require target_rows.lists(Grouping.of(graph.forward, partition), partition.names)
  require found.size == partition.name_of.size and every node, name in partition.name_of {
    if name == node {
      found[node].is_above(target_rows.listed(node), target => level_in(found, target))
    }
  }

  claim are_heights(found, graph, partition.name_of)

  prove every name in partition.name_of { has_node(partition.names, name) }
}

proof fn levels_are_right(
  partition: Partition,
  found: [Height],
  places: [Link],
  levels: Rows,
  count: Int,
) {
  require found.size == partition.name_of.size and places.size == partition.names.size
  require every k, name in partition.names {
    places[k].to == name and places[k].from == level_in(found, name)
  }

  require count >= 0 and every place in places { place.from < count }
  require count == 0 or any place in places { place.from == count - 1 }
  require spool.are_rows_of(levels, places, :from, count)
  claim are_levels(levels, partition.name_of, found)

  prove every name in partition.name_of { has_node(partition.names, name) }
  prove every name in partition.names {
    has_node(partition.names, name) and is_named(partition.name_of, name, name)
  }

  prove every level in 0..count {
    is_rising(levels.listed(level)) and every name: Int {
      has_node(levels.listed(level), name)
        == (has_node(partition.names, name) and level_in(found, name) == level)
    }
  } by {
    link_sort.rows_keep_order(places, level)
  }
}

proof fn order_is_right(levels: Rows, name_of: [Node], found: [Height]) {
  require is_naming(name_of) and are_levels(levels, name_of, found)
  claim is_in_working_order(levels.items, found)
  claim every name: Int {
    has_node(levels.items, name) == is_named(name_of, name, name)
  }

  levels_are_in_order(levels, name_of, found, levels.row_count())
}

// The lowest few levels, end to end.
proof fn levels_are_in_order(levels: Rows, name_of: [Node], found: [Height], count: Int) {
  spec end = levels.starts.value(count)

  require are_levels(levels, name_of, found) and 0 <= count <= levels.row_count()
  decreases count

  claim 0 <= end <= levels.items.size
  claim is_in_working_order(levels.items[..end], found)
  claim every name: Int {
    has_node(levels.items[..end], name)
      == (is_named(name_of, name, name) and level_in(found, name) < count)
  }

  if count > 0 { levels_are_in_order(levels, name_of, found, count - 1) }
}

proof fn step_is_right(plan: Plan, name: Int) {
  require plan.is_name(name)
  claim every target: Int {
    not plan.needs(name, target) or plan.level(target) < plan.level(name)
  }

  claim plan.level(name) == 0
    or (plan.is_name(plan.heights[name].next) and plan.is_step_down(name, plan.heights[name].next))

  grouping = Grouping { links: plan.graph.forward, name_of: plan.name_of }
  groupings.targets_are_rising(grouping, name)
  prove plan.heights[name].is_above(
    grouping.targets(name),
    target => level_in(plan.heights, target),
  )
  prove every target in grouping.targets(name) { has_node(grouping.targets(name), target) }
}

// Every path out of a group leads to a lower level.
proof fn paths_lead_down(plan: Plan, name: Int, other: Int) {
  require plan.is_name(name) and plan.is_name(other) and plan.graph.reaches(name, other)
  claim name == other or plan.level(other) < plan.level(name)

  groups.walk_is_path(plan.graph, name, other)
  prove every a, source in plan.name_of {
    every b, target in plan.name_of {
      if plan.graph.has_link(a, b) { source == target or plan.level(target) < plan.level(source) }
    }
  } by {
    step_is_right(plan, source)
  }

  paths.holds_along(plan.graph.forward, name, other, node => {
    plan.name_of.get(node) is some(own) and (own == name or plan.level(own) < plan.level(name))
  })
}

proof fn needs_come_first(plan: Plan, names: [Node]) {
  require is_in_working_order(names, plan.heights)
  require every name: Int { not has_node(names, name) or plan.is_name(name) }
  claim plan.has_needs_first(names)

  prove every j in 0..names.size {
    every i in 0..j { not plan.graph.reaches(names[i], names[j]) }
  } by {
    if plan.graph.reaches(names[i], names[j]) { paths_lead_down(plan, names[i], names[j]) }
  }
}

proof fn keys_are_in_order(
  names: [Node],
  found: [Height],
  unsorted: [u64],
  keys: [u64],
  listed: [Node],
) {
  require are_distinct(names) and unsorted.size == names.size and listed.size == keys.size
  require every k, name in names { unsorted[k] == level_in(found, name) * 0x1_0000_0000 + name }
  require is_permutation(keys, unsorted) and every i in 1..keys.size { keys[i - 1] <= keys[i] }
  require every k, key in keys { listed[k] == key % 0x1_0000_0000 }
  claim is_in_working_order(listed, found)
  claim every name: Int { has_node(listed, name) == has_node(names, name) }
}

// `starts` has the changed nodes' names, and `names` is what the search found from those.
proof fn affected_are_found(plan: Plan, changed: [Node], starts: [Node], names: [Node]) {
  spec forward = plan.graph.forward

  require plan.is_sound() and starts.size == changed.size
  require every k, node in changed { is_named(plan.name_of, node, starts[k]) }
  require affected.are_traced(names, starts, plan.source_rows)
    and every name in names { plan.is_name(name) }
  require every name: Int {
    if has_node(starts, name) or plan.source_rows.any_leads(names, name) { has_node(names, name) }
  }

  claim every name: Int {
    has_node(names, name)
      == (plan.is_name(name) and any node in changed { plan.graph.reaches(name, node) })
  }

  prove every k, name in names {
    any node in changed { paths.reaches(forward, name, node) }
  } by {
    change_is_reached(plan, changed, starts, names, k + 1)
  }

  prove every name: Int {
    every node in changed {
      plan.graph.reaches(name, node) == paths.reaches(forward, name, node)
    }
  } by {
    groups.walk_is_path(plan.graph, name, node)
  }

  prove every name: Int {
    every k, node in changed {
      if plan.is_name(name) and paths.reaches(forward, name, node) { has_node(names, name) }
    }
  } by {
    prove has_node(starts, starts[k])
    if plan.is_name(name) and paths.reaches(forward, name, node) {
      sources_are_found(plan, names, name, node)
    }
  }
}

// Each of the first few that were found can reach a changed node.
proof fn change_is_reached(plan: Plan, changed: [Node], starts: [Node], names: [Node], count: Int) {
  spec forward = plan.graph.forward

  require plan.is_sound() and starts.size == changed.size and 0 <= count <= names.size
  require every k, node in changed { is_named(plan.name_of, node, starts[k]) }
  require affected.are_traced(names, starts, plan.source_rows)
    and every name in names { plan.is_name(name) }
  decreases count

  claim every k in 0..count {
    any node in changed { paths.reaches(forward, names[k], node) }
  }

  if count > 0 {
    change_is_reached(plan, changed, starts, names, count - 1)
    paths.paths_join(forward)
    name = names[count - 1]
    prove every j in 0..count - 1 {
      if has_node(plan.source_rows.listed(names[j]), name) {
        paths.reaches(forward, name, names[j])
      }
    } by {
      if has_node(plan.source_rows.listed(names[j]), name) {
        needs_are_reached(plan, name, names[j])
      }
    }
  }
}

proof fn needs_are_reached(plan: Plan, source: Int, target: Int) {
  require plan.is_sound() and plan.needs(source, target)
  claim paths.reaches(plan.graph.forward, source, target)

  paths.paths_join(plan.graph.forward)
}

// If a list has all the sources of its groups, it has every group that can reach one of them.
proof fn sources_are_found(plan: Plan, names: [Node], name: Int, node: Int) {
  spec name_of = plan.name_of

  require plan.is_name(name) and paths.reaches(plan.graph.forward, name, node)
  require name_of.get(node) is some(own) and has_node(names, own)
  require every source: Int {
    if plan.source_rows.any_leads(names, source) { has_node(names, source) }
  }

  claim has_node(names, name)

  prove every a, source in name_of {
    every b, target in name_of {
      if plan.graph.has_link(a, b) and has_node(names, target) { has_node(names, source) }
    }
  } by {
    prove not plan.graph.has_link(a, b)
      or source == target
      or has_node(plan.source_rows.listed(target), source)
  }

  if not has_node(names, name) {
    paths.holds_along(
      plan.graph.forward,
      name,
      node,
      at => name_of.get(at) is some(group) and not has_node(names, group),
    )
  }
}

// A search that starts from nothing finds nothing.
proof fn none_is_traced(names: [Node], starts: [Node], source_rows: GroupLinks) {
  require affected.are_traced(names, starts, source_rows)
    and every name: Int { not has_node(starts, name) }
  claim names.is_empty()
}

proof fn parts_are_distinct(early: [Node], late: [Node], found: [Height]) {
  require is_in_working_order(early, found) and is_in_working_order(late, found)
  require every name: Int { not (has_node(early, name) and has_node(late, name)) }
  claim are_distinct(early + late)
  claim every name: Int {
    has_node(early + late, name) == (has_node(early, name) or has_node(late, name))
  }
}

proof fn reaches_join(graph: Graph) {
  claim every a: Int {
    every b: Int {
      every c: Int {
        if graph.reaches(a, b) and graph.reaches(b, c) { graph.reaches(a, c) }
      }
    }
  } by {
    // Each walk is a path, and paths join.
    groups.walk_is_path(graph, a, b)
    groups.walk_is_path(graph, b, c)
  }
}

proof fn names_are_reached(plan: Plan) {
  require plan.is_sound()
  claim every node, name in plan.name_of {
    plan.graph.reaches(node, name) and plan.graph.reaches(name, node)
  } by {
    groups.walk_is_path(plan.graph, node, name)
  }
}

// `starts` has the slow groups that are in the list, and `waiting` is what the search found from
// those.
proof fn late_are_found(
  plan: Plan,
  changed: [Node],
  slow: [Node],
  listed: [Node],
  starts: [Node],
  waiting: [Node],
) {
  require plan.is_sound() and every node in slow { node < plan.name_of.size }
  require every name: Int {
    has_node(listed, name) == (plan.is_name(name) and plan.is_affected(name, changed))
  }

  require every name: Int {
    has_node(starts, name)
      == (has_node(listed, name) and any node in slow { is_named(plan.name_of, node, name) })
  }

  require affected.are_traced(waiting, starts, plan.source_rows)
    and every name in waiting { plan.is_name(name) }
  require every name: Int {
    if has_node(starts, name) or plan.source_rows.any_leads(waiting, name) {
      has_node(waiting, name)
    }
  }

  claim every name: Int {
    has_node(waiting, name) == (plan.is_name(name) and plan.is_late(name, changed, slow))
  }

  prove every name in starts { has_node(starts, name) and plan.is_name(name) }

  affected_are_found(plan, starts, starts, waiting)
  reaches_join(plan.graph)
  names_are_reached(plan)
  prove every node in slow {
    has_node(starts, plan.name_of[node]) == plan.is_affected(node, changed)
  }
}

// Whatever can reach a late group is late too, so no early group needs one.
proof fn late_come_last(plan: Plan, changed: [Node], slow: [Node], early: [Node], late: [Node]) {
  require plan.is_sound()
  require is_in_working_order(early, plan.heights) and is_in_working_order(late, plan.heights)
  require every name: Int {
    if has_node(early, name) { plan.is_name(name) and not plan.is_late(name, changed, slow) }
  }

  require every name: Int {
    if has_node(late, name) { plan.is_name(name) and plan.is_late(name, changed, slow) }
  }

  claim plan.has_late_last(early + late, changed, slow)
  claim plan.has_needs_first(early + late)

  // Within each part, the working order is enough.
  needs_come_first(plan, early)
  needs_come_first(plan, late)

  prove every name in late { has_node(late, name) and plan.is_late(name, changed, slow) }
  prove every name in early {
    every other in late { not plan.graph.reaches(name, other) }
  } by {
    reaches_join(plan.graph)
  }

  prove (early + late)[..early.size] == early and (early + late)[early.size..] == late
}

// Only one link can lead from one lone node to another.
proof fn lone_link_is_lowest(plan: Plan, from: Node, to: Node) {
  spec grouping = Grouping { links: plan.graph.forward, name_of: plan.name_of }

  require plan.is_name(from) and not partition.is_tangle(plan.name_of, from)
  require plan.is_name(to) and not partition.is_tangle(plan.name_of, to)

  claim if has_node(plan.source_rows.listed(to), from) {
    crossings.is_lowest(Link { from, to }, grouping, from, to)
  } else {
    crossings.is_lowest(none, grouping, from, to)
  }
}
