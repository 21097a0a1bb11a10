// Why the place where the two searches meet closes a cycle, and why none is shorter.
part of cycles

// The members are one group of several nodes, lowest first.
spec fn is_group(links: Rows, members: [Node]) -> Bool {
  members.size > 1 and is_rising(members) and every node: Int {
    has_node(members, node) == are_together(links, members[0], node)
  }
}

proof fn members_are_a_group(links: Rows, name_of: [Node], name: Int, members: [Node]) {
  require is_graph(links)
    and are_group_names(links, name_of)
    and partition.is_tangle(name_of, name)
    and are_members(members, name_of, name)
  claim is_group(links, members) and members[0] == name

  paths.names_are_groups(links, name_of)
}

proof fn pair_is_a_cycle(links: Rows, members: [Node]) {
  require is_group(links, members) and members.size == 2
  claim is_example(links, members[0], members)

  paths.paths_join(links)

  if not links.leads(members[0], members[1]) { paths.has_way_on(links, members[0]) }
  if not links.leads(members[1], members[0]) { paths.has_way_on(links, members[1]) }
}

// Slots

spec fn Knot.is_sound(self) -> Bool {
  @members.size > 0
    and @name == @members[0]
    and @span == @members[@members.size - 1] - @name
    and are_members(@members, @name_of, @name)
}

spec fn Knot.slot_total(self) -> Int {
  if @is_dense { @span + 1 } else { @members.size }
}

spec fn Knot.node_in(self, slot: Int) -> Int {
  if @is_dense { @name + slot } else { @members.get(slot) else 0 }
}

spec fn Search.has(self, node: Int) -> Bool {
  any visit in @visits { visit.node == node }
}

// Each slot says which searches have seen its node, and only the name has been seen by both.
spec fn Search.is_marked_in(self, sides: [u8], other: Search, knot: Knot) -> Bool {
  ((@side == 1 and other.side == 2) or (@side == 2 and other.side == 1))
    and @is_apart_from(other, knot)
    and knot.slot_total() <= sides.size
    and every slot in 0..knot.slot_total() {
      node = knot.node_in(slot)
      sides[slot]
        == (if @has(node) { @side } else { 0 }) + (if other.has(node) { other.side } else { 0 })
    }
}

spec fn Search.is_apart_from(self, other: Search, knot: Knot) -> Bool {
  every node: Int {
    if @has(node) and other.has(node) { node == knot.name }
  }
}

proof fn mark_is_added(
  before: Search,
  after: Search,
  other: Search,
  knot: Knot,
  old_sides: [u8],
  sides: [u8],
  slot: Int,
) {
  require knot.is_sound()
    and before.is_marked_in(old_sides, other, knot)
    and 0 <= slot < knot.slot_total()
  require old_sides[slot] == 0
    and sides == old_sides.with_item_at(slot, before.side)
    and after.side == before.side
  require every node: Int {
    after.has(node) == (before.has(node) or node == knot.node_in(slot))
  }

  claim after.is_marked_in(sides, other, knot)
}

// Searching

// The visits that it has yet to follow, and those that it could still make.
spec fn Search.work_left(self, sides: [u8]) -> Int { @visits.size - @done + unmarked_in(sides) }

spec fn unmarked_in(sides: [u8]) -> Int { sides.count(side => side == 0) }

// Each visit marks a slot, so its position fits in a u32.
spec fn Search.has_room(self, sides: [u8]) -> Bool {
  @visits.size + unmarked_in(sides) <= sides.size <= 1 << 32
}

spec fn Search.has_parents(self) -> Bool {
  every k in 1..@visits.size { @visits[k].parent < k }
}

// It starts at the name, and each other visit is one link on from its parent.
spec fn Search.is_tree(self, links: Rows, knot: Knot) -> Bool {
  @visits.size > 0
    and @visits[0].node == knot.name
    and @visits[0].depth == 0
    and @has_parents()
    and every k in 1..@visits.size {
      (visit, parent) = (@visits[k], @visits[@visits[k].parent])
      visit.node != knot.name
        and has_node(knot.members, visit.node)
        and visit.depth == parent.depth + 1
        and links.leads(parent.node, visit.node)
    }
}

spec fn Search.has_within(self, node: Int, depth: Int) -> Bool {
  any visit in @visits { visit.node == node and visit.depth <= depth }
}

// A link from a node at this depth is of no use, or has led to a visit, and not back to the name.
spec fn Search.has_followed(self, knot: Knot, from: Int, to: Int, depth: Int) -> Bool {
  from == to or not has_node(knot.members, to) or (to != knot.name and @has_within(to, depth + 1))
}

spec fn Search.has_expanded(self, links: Rows, knot: Knot, count: Int) -> Bool {
  every k, visit in @visits {
    k >= count or every to: Int {
      if links.leads(visit.node, to) { @has_followed(knot, visit.node, to, visit.depth) }
    }
  }
}

// It has followed the links of the visits before `at`, which is in the level that it's on.
spec fn Search.is_under_way(self, links: Rows, knot: Knot, at: Int, level_end: Int) -> Bool {
  @is_tree(links, knot)
    and @has_expanded(links, knot, at)
    and @radius <= @done <= at <= level_end <= @visits.size
    and every k, visit in @visits {
      if k < @done { visit.depth < @radius } else { visit.depth == @radius + Int(k >= level_end) }
    }
}

spec fn Search.is_ready(self, links: Rows, knot: Knot) -> Bool {
  @is_under_way(links, knot, @done, @visits.size)
}

proof fn visit_is_added(
  before: Search,
  after: Search,
  links: Rows,
  knot: Knot,
  at: Int,
  level_end: Int,
  next: Node,
) {
  spec added = after.visits[before.visits.size]

  require before.is_under_way(links, knot, at, level_end) and at < level_end
  require (after.done, after.radius) == (before.done, before.radius)
  require after.visits.size == before.visits.size + 1 and after.visits == before.visits + [added]
  require added.node == next and added.parent == at and added.depth == before.radius + 1
  require next != knot.name
    and has_node(knot.members, next)
    and links.leads(before.visits[at].node, next)

  claim after.is_under_way(links, knot, at, level_end) and after.has_within(next, before.radius + 1)
  claim every node: Int { after.has(node) == (before.has(node) or node == next) }
  claim every node: Int {
    if before.has_within(node, before.radius + 1) { after.has_within(node, before.radius + 1) }
  }
}

proof fn group_turns_round(links: Rows, turned: Rows, members: [Node]) {
  require is_reverse(links, turned) and is_group(links, members)
  claim is_group(turned, members)

  paths.paths_turn_round(links, turned)
}

// If it had run out, it would have seen the whole knot, and so a link back to the name.
proof fn search_goes_on(links: Rows, knot: Knot, search: Search) {
  require knot.is_sound() and is_group(links, knot.members) and search.is_ready(links, knot)
  claim search.done < search.visits.size

  if search.done == search.visits.size {
    other = knot.members[1]
    paths.paths_join(links)

    paths.holds_in_group(links, knot.name, other, node => search.has(node))
    paths.holds_in_group(links, other, knot.name, node => search.has(node) and node != knot.name)
  }
}

// No cycle is shorter

proof fn path_stays_in_group(links: Rows, members: [Node], via: Int, node: Int, steps: Int) {
  require is_group(links, members)
    and has_node(members, node)
    and reaches_in(links, members[0], via, steps)
    and links.leads(via, node)
  claim has_node(members, via)

  paths.paths_join(links)
  paths.reaches_after(links, members[0], via, paths.Steps { count: steps })
}

proof fn search_has_near_nodes(links: Rows, knot: Knot, search: Search, node: Int, steps: Int) {
  require knot.is_sound() and is_group(links, knot.members) and search.is_ready(links, knot)
  require has_node(knot.members, node)
    and 0 <= steps <= search.radius
    and reaches_in(links, knot.name, node, steps)
  decreases steps
  claim search.has_within(node, steps)

  if steps > 0 {
    prove every via: Int {
      if links.leads(via, node) and reaches_in(links, knot.name, via, steps - 1) {
        search.has_within(node, steps)
      }
    } by {
      path_stays_in_group(links, knot.members, via, node, steps - 1)
      search_has_near_nodes(links, knot, search, via, steps - 1)
    }
  }
}

spec fn have_not_met(links: Rows, turned: Rows, knot: Knot, ahead: Search, behind: Search) -> Bool {
  is_reverse(links, turned)
    and knot.is_sound()
    and is_group(links, knot.members)
    and ahead.is_ready(links, knot)
    and behind.is_ready(turned, knot)
    and ahead.is_apart_from(behind, knot)
}

// A way out to a node that's known to be near home can't be short.
proof fn way_round_is_long(
  links: Rows,
  turned: Rows,
  knot: Knot,
  ahead: Search,
  behind: Search,
  node: Int,
  steps: Int,
  depth: Int,
) {
  require have_not_met(links, turned, knot, ahead, behind)
  require node != knot.name and has_node(knot.members, node) and behind.has_within(node, depth)
  require steps >= 0 and reaches_in(links, knot.name, node, steps)
  decreases steps
  claim steps + depth > ahead.radius + behind.radius

  if steps <= ahead.radius {
    search_has_near_nodes(links, knot, ahead, node, steps)
    prove ahead.has(node) and behind.has(node)
  } else if depth < behind.radius {
    prove every via: Int {
      if links.leads(via, node) and reaches_in(links, knot.name, via, steps - 1) {
        steps + depth > ahead.radius + behind.radius
      }
    } by {
      path_stays_in_group(links, knot.members, via, node, steps - 1)
      way_round_is_long(links, turned, knot, ahead, behind, via, steps - 1, depth + 1)
    }
  }
}

proof fn cycles_are_longer(links: Rows, turned: Rows, knot: Knot, ahead: Search, behind: Search) {
  require have_not_met(links, turned, knot, ahead, behind)
  claim has_no_cycle_below(links, knot.name, ahead.radius + behind.radius + 1)

  prove every last: Int {
    every steps in 0..ahead.radius + behind.radius {
      not (last != knot.name
        and links.leads(last, knot.name)
        and reaches_in(links, knot.name, last, steps))
    }
  } by {
    path_stays_in_group(links, knot.members, last, knot.name, steps)
    if behind.radius == 0 {
      search_has_near_nodes(links, knot, ahead, last, steps)
    } else {
      way_round_is_long(links, turned, knot, ahead, behind, last, steps, 1)
    }
  }
}

// The cycle

spec fn Search.way_back(self, from: Int) -> [Node] {
  decreases max(from, 0)

  visit = @visits.get(from) else return []
  if visit.parent < from { [visit.node] + @way_back(visit.parent) } else { [] }
}

spec fn Search.meets(self, links: Rows, ours: Int, other: Search, theirs: Int) -> Bool {
  @visits.get(ours) is some(near)
    and other.visits.get(theirs) is some(far)
    and near.node != far.node
    and links.leads(near.node, far.node)
}

spec fn joined(ahead: Search, last_out: Int, behind: Search, first_home: Int) -> [Node] {
  ahead.visits.first_items(1).map(visit => visit.node)
    + ahead.way_back(last_out).reversed()
    + behind.way_back(first_home)
}

proof fn way_back_is_a_path(search: Search, links: Rows, knot: Knot, from: Int) {
  spec way = search.way_back(from)

  require search.is_tree(links, knot) and 0 <= from < search.visits.size
  decreases from

  claim way.size == search.visits[from].depth
    and (way.get(0) else knot.name) == search.visits[from].node
  claim every k, node in way {
    node != knot.name
      and has_node(knot.members, node)
      and links.leads(way.get(k + 1) else knot.name, node)
  }

  if from > 0 {
    way_back_is_a_path(search, links, knot, search.visits[from].parent)
  }
}

proof fn meeting_is_a_cycle(
  links: Rows,
  turned: Rows,
  knot: Knot,
  ahead: Search,
  last_out: Int,
  behind: Search,
  first_home: Int,
  least: Int,
) {
  spec cycle = joined(ahead, last_out, behind, first_home)

  require is_reverse(links, turned) and knot.is_sound() and is_group(links, knot.members)
  require ahead.is_tree(links, knot)
    and behind.is_tree(turned, knot)
    and ahead.meets(links, last_out, behind, first_home)
  require ahead.visits[last_out].depth + behind.visits[first_home].depth < least
    and has_no_cycle_below(links, knot.name, least)

  claim is_example(links, knot.name, cycle)

  way_back_is_a_path(ahead, links, knot, last_out)
  way_back_is_a_path(behind, turned, knot, first_home)
  (out, home) = (ahead.way_back(last_out), behind.way_back(first_home))
  prove every k, node in cycle {
    node
      == if k == 0 {
        knot.name
      } else if k <= out.size {
        out[out.size - k]
      } else {
        home[k - out.size - 1]
      }
  }

  prove every k, from in cycle { links.leads(from, cycle.get(k + 1) else cycle[0]) }
}
