// Replaces the nodes in a list with their groups' names, with as few cache misses as it can.
import ./digraph { Node }
import ./node_set { covers, has_node, is_in, is_rising }
import ./partition { Giant, Partition, is_giant, is_set_of }

part proofs/renaming

// Nodes are renamed this many at a time, to stay in the nearest cache.
pub const most_picks = 2048

// Room for some positions in the list, which a caller keeps from one call to the next.
pub type Picks = [u32; most_picks]

pub spec fn is_renamed(name_of: [Node], node: Node, name: Node) -> Bool {
  node >= name_of.size or name_of[node] == name
}

// Replaces each node with its group's name. The sets are asked first, since they fit in the cache.
// Each loop picks out the positions that the next has to look at, with no branches.
pub simd fn rename(partition: Partition, edit nodes: [Node], edit picked: Picks) {
  proved require every node in nodes { node < partition.name_of.size }
  claim every k, name in nodes { is_renamed(partition.name_of, (old nodes)[k], name) }

  for number in 0..nodes.size.ceil_div(most_picks) {
    invariant every k, name in nodes {
      if k < number * most_picks {
        is_renamed(partition.name_of, (old nodes)[k], name)
      } else {
        name == (old nodes)[k]
      }
    }

    rename_run(partition, edit nodes.chunk_up_to(number, most_picks), edit picked)
  }
}

inline fn rename_run(partition: Partition, edit nodes: [Node], edit picked: Picks) {
  proved require nodes.size <= most_picks and every node in nodes { node < partition.name_of.size }
  claim every k, name in nodes { is_renamed(partition.name_of, (old nodes)[k], name) }

  (renamed, name_of) = (partition.renamed.words[..], partition.name_of[..])
  var count: Size = 0
  if partition.giants.is_empty() {
    for at, node in nodes {
      invariant count <= at and is_rising(picked[..count])
      invariant every k: Int {
        has_node(picked[..count], k) == (0 <= k < at and is_in(renamed, nodes[k]))
      }

      invariant every earlier in picked[..count] { earlier < at }

      picked[count] = u32(at)
      count += Int(node_set.is_marked(renamed, node))
    }
  } else {
    count = name_giants(partition, edit nodes, edit picked[..nodes.size])
    spec unnamed = picked[..count]
    count = keep_marked(renamed, nodes, edit picked[..count])
    proof others_keep_their_names(partition, old nodes, nodes, unnamed, picked[..count])
  }

  for k, at in picked[..count] {
    invariant are_picked(picked[k..count], name_of, old nodes, nodes)

    nodes[at] = name_of[nodes[at]]
  }
}

// Renames the nodes that are in giants, and picks the others.
inline fn name_giants(partition: Partition, edit nodes: [Node], edit picked: [u32]) -> Size {
  proved require picked.size == nodes.size <= most_picks
  proved require every node in nodes { node < partition.name_of.size }
  claim every node in nodes { node < partition.name_of.size }
  claim result <= picked.size
    and are_outside(picked[..result], partition.giants, partition.name_of, old nodes, nodes)

  for at in 0..picked.size { picked[at] = u32(at) }
  prove every at in 0..picked.size { picked[at] == at and has_node(picked, at) }

  var count = picked.size
  for k, giant in partition.giants {
    invariant 0 <= count <= picked.size
      and are_outside(picked[..count], partition.giants[..k], partition.name_of, old nodes, nodes)

    invariant every node in nodes { node < partition.name_of.size }

    spec old_picks = picked[..count]
    spec earlier = nodes
    count = name_members(giant.name, giant.nodes.words, edit nodes, edit picked[..count])
    proof giant_is_named(
      partition.giants,
      k,
      partition.name_of,
      old nodes,
      earlier,
      nodes,
      old_picks,
      picked[..count],
    )
  }

  count
}

// Gives a name to the picked nodes that are its members, and keeps the other picks.
inline fn name_members(name: Node, members: [u64], edit nodes: [Node], edit picked: [u32]) -> Size {
  proved require is_rising(picked)
    and covers(members, nodes)
    and every at in picked { at < nodes.size }
  claim result <= picked.size and are_kept(picked[..result], old picked, members, old nodes, false)
  claim are_named(name, members, old picked, old nodes, nodes)

  var count: Size = 0
  for k in 0..picked.size {
    invariant every j in k..picked.size { picked[j] == (old picked)[j] }
    invariant are_named(name, members, (old picked)[..k], old nodes, nodes)

    spec before = picked[..count]
    at = picked[k]
    is_member = node_set.is_marked(members, nodes[at])
    nodes[at] = either(is_member, name, nodes[at])
    picked[count] = at
    count += Int(not is_member)

    proof keeping_grows(before, picked[..count], old picked, k, members, old nodes, false)
  }

  count
}

// An `if` that's sure to have no branch.
inline fn either(is_first: Bool, first: Node, second: Node) -> Node {
  claim result == if is_first { first } else { second }

  second ^ ((second ^ first) * u32(is_first))
}

// Keeps the picks whose nodes are marked.
inline fn keep_marked(marks: [u64], nodes: [Node], edit picked: [u32]) -> Size {
  proved require is_rising(picked)
    and covers(marks, nodes)
    and every at in picked { at < nodes.size }
  claim result <= picked.size and are_kept(picked[..result], old picked, marks, nodes, true)

  var count: Size = 0
  for k in 0..picked.size {
    spec before = picked[..count]
    at = picked[k]
    picked[count] = at
    count += Int(node_set.is_marked(marks, nodes[at]))
    proof keeping_grows(before, picked[..count], old picked, k, marks, nodes, true)
  }

  count
}
