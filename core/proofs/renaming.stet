// Why every node gets its group's name, whichever loop gives it.
part of renaming

// The picked nodes are as they were, and the others have been renamed.
spec fn are_picked(picked: [u32], name_of: [Node], old_nodes: [Node], nodes: [Node]) -> Bool {
  is_rising(picked)
    and nodes.size == old_nodes.size
    and (every at in picked { at < nodes.size })
    and every at, node in nodes {
      if has_node(picked, at) {
        node == old_nodes[at]
      } else {
        is_renamed(name_of, old_nodes[at], node)
      }
    }
}

spec fn is_kept(at: Int, marks: [u64], nodes: [Node], if_marked: Bool) -> Bool {
  nodes.get(at) is some(node) and is_in(marks, node) == if_marked
}

spec fn are_kept(kept: [u32], picked: [u32], marks: [u64], nodes: [Node], if_marked: Bool) -> Bool {
  is_rising(kept) and every at: Int {
    has_node(kept, at) == (has_node(picked, at) and is_kept(at, marks, nodes, if_marked))
  }
}

proof fn keeping_grows(
  before: [u32],
  after: [u32],
  picked: [u32],
  k: Int,
  marks: [u64],
  nodes: [Node],
  if_marked: Bool,
) {
  require 0 <= k < picked.size
    and is_rising(picked)
    and are_kept(before, picked[..k], marks, nodes, if_marked)
  require after
    == before + if is_kept(picked[k], marks, nodes, if_marked) { [picked[k]] } else { [] }
  claim are_kept(after, picked[..k + 1], marks, nodes, if_marked)
}

spec fn are_named(
  name: Node,
  members: [u64],
  picked: [u32],
  old_nodes: [Node],
  nodes: [Node],
) -> Bool {
  nodes.size == old_nodes.size and every at, node in nodes {
    node
      == if has_node(picked, at) and is_in(members, old_nodes[at]) { name } else { old_nodes[at] }
  }
}

// Like `are_picked`, and no picked node is in one of these giants.
spec fn are_outside(
  picked: [u32],
  giants: [Giant],
  name_of: [Node],
  old_nodes: [Node],
  nodes: [Node],
) -> Bool {
  are_picked(picked, name_of, old_nodes, nodes) and every at, node in nodes {
    if has_node(picked, at) and name_of.get(node) is some(name) { not is_giant(giants, name) }
  }
}

proof fn giant_is_named(
  giants: [Giant],
  k: Int,
  name_of: [Node],
  first: [Node],
  before: [Node],
  after: [Node],
  picked: [u32],
  kept: [u32],
) {
  require 0 <= k < giants.size and is_set_of(giants[k].nodes, name_of, giants[k].name)
  require are_outside(picked, giants[..k], name_of, first, before)
  require are_kept(kept, picked, giants[k].nodes.words, before, false)
  require are_named(giants[k].name, giants[k].nodes.words, picked, before, after)
  claim are_outside(kept, giants[..k + 1], name_of, first, after)
}

proof fn others_keep_their_names(
  partition: Partition,
  first: [Node],
  nodes: [Node],
  picked: [u32],
  kept: [u32],
) {
  require are_outside(picked, partition.giants, partition.name_of, first, nodes)
  require are_kept(kept, picked, partition.renamed.words, nodes, true)
  claim are_picked(kept, partition.name_of, first, nodes)
}
