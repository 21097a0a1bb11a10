// What it means for nodes to share a group. These words and lemmas are only for claims.
import ./digraph { max_nodes }
import ./node_set { NodeSet, has_node }
import ./rows { Rows }

// Each row can be read, and each link leads to a row.
pub spec fn is_graph(links: Rows) -> Bool {
  0 <= links.row_count() <= max_nodes
    and (every row in 0..links.row_count() { links.has_row(row) })
    and every from: Int {
      every to: Int {
        if links.leads(from, to) { to < links.row_count() }
      }
    }
}

pub spec fn is_reverse(links: Rows, turned: Rows) -> Bool {
  links.row_count() == turned.row_count() and every from: Int {
    every to: Int { links.leads(from, to) == turned.leads(to, from) }
  }
}

// Node k of `small` stands for `nodes[k]`, and it has all of the links among those.
pub spec fn is_restriction(small: Rows, links: Rows, nodes: [u32]) -> Bool {
  small.row_count() == nodes.size and every a, from in nodes {
    every b, to in nodes { small.leads(a, b) == links.leads(from, to) }
  }
}

// The row has the positions in `listed` of those of a node's targets that are there.
pub spec fn is_restricted_row(row: [u32], links: Rows, listed: [u32], node: Int) -> Bool {
  every to: Int {
    has_node(row, to) == (listed.get(to) is some(target) and links.leads(node, target))
  }
}

pub spec data Steps { count: Int }

pub spec fn reaches_in(links: Rows, from: Int, to: Int, steps: Int) -> Bool {
  decreases steps

  if steps <= 0 { return from == to }
  any via in 0..links.row_count() {
    links.leads(via, to) and reaches_in(links, from, via, steps - 1)
  }
}

pub spec fn reaches(links: Rows, from: Int, to: Int) -> Bool {
  opaque
  any steps: Steps { reaches_in(links, from, to, steps.count) }
}

pub spec fn are_together(links: Rows, a: Int, b: Int) -> Bool {
  reaches(links, a, b) and reaches(links, b, a)
}

// `name` is the lowest node of a node's group.
pub spec fn is_name_of(links: Rows, node: Int, name: Int) -> Bool {
  are_together(links, node, name) and every other: Int {
    if are_together(links, node, other) { name <= other }
  }
}

// Each node has the name of its group.
pub spec fn are_group_names(links: Rows, names: [u32]) -> Bool {
  names.size == links.row_count() and every node, name in names { is_name_of(links, node, name) }
}

pub spec fn is_alone(links: Rows, node: Int) -> Bool {
  every other: Int {
    if are_together(links, node, other) { other == node }
  }
}

// The set has all of a group, or none of it.
pub spec fn is_whole(links: Rows, nodes: NodeSet) -> Bool {
  every a: Int {
    every b: Int {
      if nodes.holds(a) and are_together(links, a, b) { nodes.holds(b) }
    }
  }
}

// The living nodes are whole groups, which still have their own numbers. The others have their
// names.
pub spec fn is_progress(links: Rows, living: NodeSet, names: [u32]) -> Bool {
  living.is_over(links.row_count())
    and names.size == links.row_count()
    and is_whole(links, living)
    and every node, name in names {
      if living.holds(node) { name == node } else { is_name_of(links, node, name) }
    }
}

// The links of the nodes in `start..end` are one stretch of the items, and each is a node.
pub proof fn rows_hold_nodes(links: Rows, start: Int, end: Int) {
  spec first = links.starts.value(start)
  spec last = links.starts.value(end)

  require is_graph(links) and 0 <= start < end <= links.row_count()
  decreases end

  claim 0 <= first <= last <= links.items.size
  claim every row in start..end + 1 { first <= links.starts.value(row) <= last }
  claim every at in first..last { links.items[at] < links.row_count() }

  if start < end - 1 { rows_hold_nodes(links, start, end - 1) }
  prove every at in links.starts.value(end - 1)..last {
    links.listed(end - 1)[at - links.starts.value(end - 1)] == links.items[at]
      and links.leads(end - 1, links.items[at])
  }
}

pub proof fn targets_are_nodes(links: Rows) {
  require is_graph(links)
  claim every row in 0..links.row_count() {
    every at in links.starts.value(row)..links.starts.value(row + 1) {
      links.items.get(at) is some(to) and to < links.row_count()
    }
  }
}

pub proof fn reaches_after(links: Rows, from: Int, to: Int, steps: Steps) {
  require reaches_in(links, from, to, steps.count)
  claim reaches(links, from, to)
}

pub proof fn reaches_itself(links: Rows, node: Int) { claim reaches(links, node, node) }

pub proof fn reaches_on(links: Rows, from: Int, via: Int, to: Int) {
  require reaches(links, from, via) and links.leads(via, to)
  claim reaches(links, from, to)

  unfold reaches(links, from, via)
  prove every steps: Steps {
    if reaches_in(links, from, via, steps.count) { reaches(links, from, to) }
  } by {
    prove reaches_in(links, from, via, max(steps.count, 0))
    reaches_after(links, from, to, Steps { count: max(steps.count, 0) + 1 })
  }
}

// What's true of a node, and is passed on along every link, is true of all that it reaches.
pub proof fn holds_along(links: Rows, from: Int, to: Int, is_true: fn(Int) -> Bool) {
  require reaches(links, from, to) and is_true(from)
  require every a: Int {
    every b: Int {
      if links.leads(a, b) and reaches(links, from, a) and is_true(a) { is_true(b) }
    }
  }

  claim is_true(to)

  prove every steps: Steps {
    if reaches_in(links, from, to, steps.count) { is_true(to) }
  } by {
    holds_for_steps(links, from, to, steps.count, is_true)
  }
}

proof fn holds_for_steps(links: Rows, from: Int, to: Int, steps: Int, is_true: fn(Int) -> Bool) {
  require reaches_in(links, from, to, steps) and is_true(from)
  require every a: Int {
    every b: Int {
      if links.leads(a, b) and reaches(links, from, a) and is_true(a) { is_true(b) }
    }
  }

  decreases steps
  claim is_true(to)

  if steps > 0 {
    prove every via in 0..links.row_count() {
      if links.leads(via, to) and reaches_in(links, from, via, steps - 1) { is_true(to) }
    } by {
      holds_for_steps(links, from, via, steps - 1, is_true)
    }
  }
}

pub proof fn reaches_through(links: Rows, from: Int, via: Int, to: Int) {
  require reaches(links, from, via) and reaches(links, via, to)
  claim reaches(links, from, to)

  prove every a: Int {
    every b: Int {
      if links.leads(a, b) and reaches(links, from, a) { reaches(links, from, b) }
    }
  } by {
    if links.leads(a, b) and reaches(links, from, a) { reaches_on(links, from, a, b) }
  }

  holds_along(links, via, to, node => reaches(links, from, node))
}

// These three are all that most proofs need to know.
pub proof fn paths_join(links: Rows) {
  claim every a: Int { reaches(links, a, a) }
  claim every a: Int {
    every b: Int {
      if links.leads(a, b) { reaches(links, a, b) }
    }
  } by {
    if links.leads(a, b) { reaches_on(links, a, a, b) }
  }

  claim every a: Int {
    every b: Int {
      every c: Int {
        if reaches(links, a, b) and reaches(links, b, c) { reaches(links, a, c) }
      }
    }
  } by {
    if reaches(links, a, b) and reaches(links, b, c) { reaches_through(links, a, b, c) }
  }
}

// A path between two nodes of a group never leaves it, so only the group's own links matter.
pub proof fn holds_in_group(links: Rows, from: Int, to: Int, is_true: fn(Int) -> Bool) {
  require are_together(links, from, to) and is_true(from)
  require every a: Int {
    every b: Int {
      if links.leads(a, b)
          and are_together(links, from, a)
          and are_together(links, from, b)
          and is_true(a) {
        is_true(b)
      }
    }
  }

  claim is_true(to)

  paths_join(links)
  holds_along(links, from, to, node => is_true(node) or not reaches(links, node, from))
}

pub proof fn groups_are_in_graph(links: Rows) {
  require is_graph(links)
  claim every a: Int {
    every b: Int {
      if reaches(links, a, b) { a == b or 0 <= b < links.row_count() }
    }
  }
}

proof fn path_turns_round(links: Rows, turned: Rows, from: Int, to: Int) {
  require is_reverse(links, turned) and reaches(links, from, to)
  claim reaches(turned, to, from)

  paths_join(turned)
  reaches_itself(turned, from)
  holds_along(links, from, to, node => reaches(turned, node, from))
}

pub proof fn paths_turn_round(links: Rows, turned: Rows) {
  require is_reverse(links, turned)
  claim every a: Int {
    every b: Int { reaches(links, a, b) == reaches(turned, b, a) }
  } by {
    if reaches(turned, b, a) { path_turns_round(turned, links, b, a) }
  }
}

// A node that isn't alone has a link to another node of its group.
pub proof fn has_way_on(links: Rows, node: Int) {
  require every next: Int {
    if links.leads(node, next) and are_together(links, node, next) { next == node }
  }

  claim is_alone(links, node)

  prove every other: Int {
    if are_together(links, node, other) { other == node }
  } by {
    holds_in_group(links, node, other, member => member == node)
  }
}

// `left` is `living` without some nodes that are alone in their groups.
pub spec fn is_trimmed(links: Rows, living: NodeSet, left: NodeSet) -> Bool {
  left.is_over(links.row_count()) and every node: Int {
    if left.holds(node) {
      living.holds(node)
    } else {
      not living.holds(node) or is_alone(links, node)
    }
  }
}

pub proof fn trimming_is_progress(links: Rows, living: NodeSet, left: NodeSet, names: [u32]) {
  require is_progress(links, living, names) and is_trimmed(links, living, left)
  claim is_progress(links, left, names)

  paths_join(links)
}

// Two nodes have the same name exactly when they're together.
pub proof fn names_are_groups(links: Rows, names: [u32]) {
  require is_graph(links) and are_group_names(links, names)
  claim every node, name in names { name <= node and names[name] == name }
  claim every a, name in names {
    every b, other in names { (name == other) == are_together(links, a, b) }
  }

  paths_join(links)
}
