// Why the nodes that Tarjan's search closes together are exactly a group.
//
// A visit's *stretch* is the open nodes from its own up to the next visit's. The visit's node and
// its stretch can all reach each other, and no link that it has followed within their group leads
// below its `low`. So if that's its own rank, the stretch is the whole group.
part of tarjan

spec fn Search.has_ranks(self) -> Bool {
  (every k, node in @open { @rank_of(node) == k + 1 }) and every node: Int {
    @rank_of(node) == unseen or @rank_of(node) == closed or @is_open(node)
  }
}

spec fn Search.is_idle(self) -> Bool {
  @has_ranks() and @given_up == @open.size and @path.size == 0
}

spec fn Search.unseen_count(self) -> Int { @ranks.count(rank => rank == unseen) }

// No node is opened twice, so a rank fits in a u32.
spec fn Search.has_room(self) -> Bool { @open.size + @unseen_count() <= @ranks.size }

// The search steps down to each node once, and back up from it once.
spec fn Search.steps_left(self) -> Int { 2 * @unseen_count() + @path.size }

spec fn Search.ranked(self, rank: Int) -> Int { @open.get(rank - 1) else 0 }

// A link doesn't lead back below a rank, unless it's to another group.
spec fn Search.stays_above(self, links: Rows, from: Int, to: Int, low: Int) -> Bool {
  not are_together(links, from, to) or @rank_of(to) >= low
}

// The visit's stretch ends with the rank `top`.
spec fn Search.is_visit(self, links: Rows, visit: Visit, top: Int) -> Bool {
  node = @ranked(visit.rank)
  @given_up < visit.low <= visit.rank <= top <= @open.size
    and links.has_row(node)
    and links.starts.value(node) <= visit.next <= visit.end
    and visit.end == links.starts.value(node + 1)
    and reaches(links, node, @ranked(visit.low))
    and (every k in @given_up..top { reaches(links, @open[k], node) })
    and (every k in visit.rank..top { reaches(links, node, @open[k]) })
    and (every at in links.starts.value(node)..visit.next {
      @stays_above(links, node, links.items[at], visit.low)
    })
    and every k in visit.rank..top {
      every to: Int {
        if links.leads(@open[k], to) { @stays_above(links, @open[k], to, visit.low) }
      }
    }
}

// These visits lead down to the node of this rank.
spec fn Search.is_path(self, links: Rows, path: [Visit], rank: Int) -> Bool {
  decreases path.size

  last = path.last() else return rank == @given_up + 1
  @is_visit(links, last, rank - 1)
    and reaches(links, @ranked(last.rank), @ranked(rank))
    and @is_path(links, path[..path.size - 1], last.rank)
}

// It leaves out the search's own path, which can then change by itself.
spec fn Search.without_path(self) -> Search { Search { ..self, path: [] } }

spec fn Search.is_running_on(
  self,
  links: Rows,
  floor: Int,
  ways_out: [u64],
  path: [Visit],
  visit: Visit,
) -> Bool {
  @has_ranks()
    and @can_see(links, floor, ways_out)
    and @is_visit(links, visit, @open.size)
    and @without_path().is_path(links, path, visit.rank)
}

spec fn Search.is_running(self, links: Rows, floor: Int, ways_out: [u64], visit: Visit) -> Bool {
  @is_running_on(links, floor, ways_out, @path, visit)
}

// Like `has_named`, within one run.
spec fn Search.has_closed(
  self,
  before: Search,
  links: Rows,
  old_names: [Node],
  names: [Node],
) -> Bool {
  @given_up == before.given_up
    and @has_named(before, links, old_names, names)
    and every k, name in names {
      if @is_closed(@first + k) and not before.is_closed(@first + k) {
        is_name_of(links, @first + k, name)
      }
    }
}

spec fn Search.has_entered(self, before: Search, links: Rows, node: Node, visit: Visit) -> Bool {
  (@first, @given_up, @ranks.size) == (before.first, before.given_up, before.ranks.size)
    and @open == before.open + [node]
    and (every other: Int {
      @rank_of(other) == if other == node { @open.size } else { before.rank_of(other) }
    })
    and visit.rank == @open.size
    and visit.low == visit.rank
    and node < links.row_count()
    and visit.next == links.starts.value(node)
    and visit.end == links.starts.value(node + 1)
}

spec fn Search.is_closing_of(
  self,
  before: Search,
  start: Int,
  old_names: [Node],
  names: [Node],
) -> Bool {
  0 <= start < before.open.size and {
    group = before.open[start..]
    (@first, @given_up, @ranks.size, @path)
        == (before.first, before.given_up, before.ranks.size, before.path)
      and @open == before.open[..start]
      and (every i, rank in @ranks {
        rank == if has_node(group, @first + i) { closed } else { before.ranks[i] }
      })
      and names.size == old_names.size
      and every i, name in names {
        if has_node(group, @first + i) {
          has_node(group, name) and every node in group { name <= node }
        } else {
          name == old_names[i]
        }
      }
  }
}

// The first few open nodes are the same, and no rank has fallen.
spec fn Search.keeps(self, before: Search, count: Int) -> Bool {
  @given_up == before.given_up
    and count <= min(@open.size, before.open.size)
    and (every k in 0..count { @open[k] == before.open[k] })
    and every node: Int { @rank_of(node) >= before.rank_of(node) }
}

proof fn visit_is_kept(before: Search, after: Search, links: Rows, visit: Visit, top: Int) {
  require after.keeps(before, top) and before.is_visit(links, visit, top)
  claim after.is_visit(links, visit, top)
}

proof fn path_is_kept(before: Search, after: Search, links: Rows, path: [Visit], rank: Int) {
  require after.keeps(before, rank) and before.without_path().is_path(links, path, rank)
  decreases path.size
  claim after.without_path().is_path(links, path, rank)

  if path.last() is some(last) {
    visit_is_kept(before.without_path(), after.without_path(), links, last, rank - 1)
    path_is_kept(before, after, links, path[..path.size - 1], last.rank)
  }
}

proof fn run_starts(
  before: Search,
  after: Search,
  links: Rows,
  floor: Int,
  ways_out: [u64],
  names: [Node],
  root: Node,
  visit: Visit,
) {
  require is_graph(links)
    and before.is_at_rest()
    and before.is_unseen(root)
    and before.can_see(links, floor, ways_out)
  require after.has_entered(before, links, root, visit)
    and after.path.size == 0
    and names.size == before.ranks.size
  claim after.is_running(links, floor, ways_out, visit)
    and after.has_closed(before, links, names, names)

  paths.reaches_itself(links, root)
}

// The next link can be passed over, or may lower the visit's `low`.
proof fn link_is_followed(search: Search, links: Rows, floor: Int, ways_out: [u64], visit: Visit) {
  spec target = links.items[visit.next]
  spec rank = search.rank_of(target)

  require search.is_running(links, floor, ways_out, visit) and visit.next < visit.end

  claim links.leads(search.ranked(visit.rank), target)
  claim if target < floor or not (search.covers(target) or is_in(ways_out, target)) {
    search.is_running(links, floor, ways_out, Visit { ..visit, next: visit.next + 1 })
  }

  claim if rank > search.given_up {
    search.is_running(links, floor, ways_out, Visit {
      ..visit,
      next: visit.next + 1,
      low: u32(min(visit.low, rank)),
    })
  }

  node = search.ranked(visit.rank)
  paths.reaches_on(links, node, node, target)
}

proof fn run_descends(
  before: Search,
  after: Search,
  links: Rows,
  floor: Int,
  ways_out: [u64],
  parent: Visit,
  target: Node,
  visit: Visit,
) {
  require is_graph(links)
    and before.is_running(links, floor, ways_out, parent)
    and parent.next < parent.end
  require target == links.items[parent.next] and before.is_unseen(target)
  require after.has_entered(before, links, target, visit)
  require after.path == before.path + [Visit { ..parent, next: parent.next + 1 }]
  claim after.is_running(links, floor, ways_out, visit)
  claim every node: Int { after.is_closed(node) == before.is_closed(node) }

  node = before.ranked(parent.rank)
  prove links.listed(node)[parent.next - links.starts.value(node)] == target
  paths.paths_join(links)
  visit_is_kept(before, after, links, parent, before.open.size)
  path_is_kept(before, after, links, before.path, parent.rank)
  prove after.without_path()
    .is_visit(links, Visit { ..parent, next: parent.next + 1 }, before.open.size)
  prove after.without_path().is_path(links, after.path, visit.rank)
  prove after.is_visit(links, visit, after.open.size)
}

// A finished visit has followed all the links of its stretch.
proof fn stretch_is_finished(search: Search, links: Rows, visit: Visit) {
  require search.is_visit(links, visit, search.open.size) and visit.next >= visit.end
  claim every k in visit.rank - 1..search.open.size {
    every to: Int {
      if links.leads(search.open[k], to) {
        search.stays_above(links, search.open[k], to, visit.low)
      }
    }
  }
}

// The search can go on from the last visit of its path, which takes on what its child found.
spec fn Search.can_resume(self, links: Rows, floor: Int, ways_out: [u64], child: Visit) -> Bool {
  if @path.last() is some(parent) {
    @is_running_on(links, floor, ways_out, @path[..@path.size - 1], Visit {
      ..parent,
      low: min(parent.low, child.low),
    })
  } else {
    @is_idle()
  }
}

proof fn run_returns(search: Search, links: Rows, floor: Int, ways_out: [u64], visit: Visit) {
  require search.is_running(links, floor, ways_out, visit)
    and visit.next >= visit.end
    and visit.low != visit.rank
  claim search.can_resume(links, floor, ways_out, visit)

  stretch_is_finished(search, links, visit)
  paths.paths_join(links)
  if search.path.last() is some(parent) {
    prove search.without_path().is_visit(links, parent, visit.rank - 1)
    prove search.is_visit(
      links,
      Visit { ..parent, low: min(parent.low, visit.low) },
      search.open.size,
    )
  }
}

proof fn stretch_is_group(search: Search, links: Rows, floor: Int, ways_out: [u64], visit: Visit) {
  spec group = search.open[visit.rank - 1..]

  require search.is_running(links, floor, ways_out, visit)
    and visit.next >= visit.end
    and visit.low == visit.rank

  claim every a in group {
    every b: Int { are_together(links, a, b) == has_node(group, b) }
  }

  node = search.ranked(visit.rank)
  stretch_is_finished(search, links, visit)
  paths.paths_join(links)
  prove every member in group { are_together(links, node, member) and search.is_open(member) }

  prove every a in group {
    every b: Int {
      if links.leads(a, b) and are_together(links, a, b) { has_node(group, b) }
    }
  }

  prove every other: Int {
    if are_together(links, node, other) { has_node(group, other) }
  } by {
    paths.holds_in_group(links, node, other, member => has_node(group, member))
  }
}

proof fn run_closes(
  before: Search,
  after: Search,
  links: Rows,
  floor: Int,
  ways_out: [u64],
  visit: Visit,
  old_names: [Node],
  names: [Node],
) {
  require before.is_running(links, floor, ways_out, visit)
    and visit.next >= visit.end
    and visit.low == visit.rank
  require after.is_closing_of(before, visit.rank - 1, old_names, names)
    and names.size == before.ranks.size
  claim after.can_resume(links, floor, ways_out, visit)
    and after.has_closed(before, links, old_names, names)

  group = before.open[visit.rank - 1..]
  stretch_is_group(before, links, floor, ways_out, visit)
  prove every node: Int {
    has_node(group, node) == (before.is_open(node) and before.rank_of(node) >= visit.rank)
  }

  prove every node: Int {
    after.is_closed(node) == (before.is_closed(node) or has_node(group, node))
  }

  prove after.has_ranks() and after.can_see(links, floor, ways_out)
  if before.path.last() is some(parent) {
    visit_is_kept(before.without_path(), after, links, parent, visit.rank - 1)
    path_is_kept(before, after, links, before.path[..before.path.size - 1], parent.rank)
  }
}

proof fn closings_join(
  start: Search,
  middle: Search,
  end: Search,
  links: Rows,
  first_names: [Node],
  middle_names: [Node],
  names: [Node],
) {
  require middle.has_closed(start, links, first_names, middle_names)
    and end.has_closed(middle, links, middle_names, names)
  claim end.has_closed(start, links, first_names, names)
}
