// Copies the links of a run of groups end to end, so that they can be renamed in one loop.
import ./digraph { Node }
import ./groupings { Grouping }
import ./node_set { has_node }
import ./partition { Partition, is_giant, is_named }
import ./paths { is_graph }
import ./row_room { room_of, room_of_group }
import ./rows { Rows, short_row }

// Groups are handled a few at a time, about this many links' worth, to stay in the nearest cache.
pub const run_links = 2048

pub spec fn start_of(ends: [Int], k: Int) -> Int { ends.get(k - 1) else 0 }

pub spec fn are_ends(ends: [Int], count: Int, room: Int) -> Bool {
  count <= ends.size
    and every k in 0..count { 0 <= start_of(ends, k) <= ends[k] <= ends[count - 1] <= room }
}

pub spec fn are_copied_links(
  grouping: Grouping,
  names: [Node],
  links: [Node],
  ends: [Int],
) -> Bool {
  are_ends(ends, names.size, links.size) and every k, name in names {
    every node: Int {
      has_node(links[start_of(ends, k)..ends[k]], node) == grouping.leads(name, node)
    }
  }
}

// The first `count` links are those of these groups, and there are some slots to spare after them.
pub spec fn is_run(
  along: Rows,
  partition: Partition,
  names: [Node],
  links: [Node],
  count: Int,
) -> Bool {
  count == room_of(along, partition, names)
    and 0 <= count <= links.size
    and (names.is_empty() or count + short_row <= links.size)
    and every at in 0..count { links[at] < along.row_count() }
}

// Copies the links of the first few groups, and returns how many groups that was. Their ends in
// `links` go in `ends`. It stops before a giant.
pub simd fn copy_links(
  along: Rows,
  partition: Partition,
  names: [Node],
  edit links: List<Node>,
  edit ends: [Int],
) -> Size {
  spec grouping = Grouping { links: along, name_of: partition.name_of }

  proved require every name in names { is_named(partition.name_of, name, name) }
  proved require is_graph(along) and along.row_count() == partition.name_of.size
  proved require ends.size > 0 and names.size > 0 and not is_giant(partition.giants, names[0])
  claim 0 < result <= names.size and are_copied_links(grouping, names[..result], links, ends)
  claim is_run(along, partition, names[..result], links, ends[result - 1])

  var count: Size = 0
  for k, name in names.first_items(ends.size) {
    invariant count == start_of(ends, k)
      and count <= links.size
      and are_copied_links(grouping, names[..k], links, ends)
    invariant is_run(along, partition, names[..k], links, count)

    if count >= run_links { return k }
    along.prefetch_ahead(names, k)
    spec old_links = links
    spec old_ends = ends
    if partition.tangles.set.has(name) {
      listed = partition.tangle_members
      number = partition.tangles.of(name)
      prove has_node(listed.listed(number), name) != is_giant(partition.giants, name)
      if listed.size_of(number) == 0 { return k }
      count = copy_members(along, listed, number, edit links, count)
    } else {
      count = along.copy_row(name, edit links, count)
    }

    ends[k] = count
    prove every node: Int {
      has_node(links[start_of(old_ends, k)..count], node) == grouping.leads(name, node)
    }

    prove every node in links[start_of(old_ends, k)..count] {
      has_node(links[start_of(old_ends, k)..count], node) and node < along.row_count()
    }

    prove count == start_of(old_ends, k) + room_of_group(along, partition, name)
    proof copy_grows(grouping, names, k, old_links, old_ends, links, ends)
  }

  min(names.size, ends.size)
}

// Copies the links of a tangle's members into `links` from `start` on, and returns where they end.
inline fn copy_members(
  along: Rows,
  members: Rows,
  tangle: u32,
  edit links: List<Node>,
  start: Size,
) -> Size {
  proved require members.listed(tangle).size > 0
    and along.has_rows(members.items)
    and start <= links.size
  claim result == start + along.total_size(members.listed(tangle))
    and result + short_row <= links.size
  claim start <= result <= links.size and links[..start] == (old links)[..start]
  claim every node: Int {
    has_node(links[start..result], node) == along.any_leads(members.listed(tangle), node)
  }

  var count = start
  first = members.starts.at(tangle)
  for at in first..members.starts.at(Int(tangle) + 1) {
    invariant count == start + along.total_size(members.items[first..at])
    invariant every node: Int {
      has_node(links[start..count], node) == along.any_leads(members.items[first..at], node)
    }

    along.prefetch_ahead(members.items, at)
    count = along.copy_row(members.items[at], edit links, count)
  }

  count
}

proof fn copy_grows(
  grouping: Grouping,
  names: [Node],
  k: Int,
  old_links: [Node],
  old_ends: [Int],
  links: [Node],
  ends: [Int],
) {
  spec start = start_of(old_ends, k)

  require 0 <= k < min(names.size, ends.size)
    and are_copied_links(grouping, names[..k], old_links, old_ends)
  require old_ends.size == ends.size and every j in 0..k { ends[j] == old_ends[j] }
  require 0 <= start <= ends[k] <= links.size
    and start <= old_links.size
    and links[..start] == old_links[..start]
  require every node: Int {
    has_node(links[start..ends[k]], node) == grouping.leads(names[k], node)
  }

  claim are_copied_links(grouping, names[..k + 1], links, ends)
}
