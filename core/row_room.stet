// Works out how much room a batch of groups needs for its rows of links to other groups.
import ./batches
import ./digraph { Node }
import ./groupings { Grouping }
import ./node_set { has_node, is_rising, rank }
import ./partition { Giant, Partition, is_giant }
import ./paths { is_graph }
import ./rows { Rows }
import ./small_sort

part proofs/row_room

pub spec fn is_batch(partition: Partition, start: Int, end: Int) -> Bool {
  0 <= start < end and start % 64 == 0 and partition.name_numbers.set.is_batch_end(end)
}

// There's a row for each giant, which has the other groups that it links to.
pub spec fn are_giant_rows(giant_rows: [List<Node>], along: Rows, partition: Partition) -> Bool {
  grouping = Grouping { links: along, name_of: partition.name_of }
  is_graph(along)
    and partition.name_of.size == along.row_count()
    and every k, giant in partition.giants {
      giant_rows.get(k) is some(row) and row == grouping.targets(giant.name)
    }
}

// A group's row is no longer than this.
pub spec fn room_of_group(along: Rows, partition: Partition, name: Int) -> Int {
  if is_giant(partition.giants, name) {
    Grouping { links: along, name_of: partition.name_of }.targets(name).size
  } else if partition.tangles.set.holds(name) {
    along.total_size(partition.tangle_members.listed(rank(partition.tangles.set.words, name)))
  } else {
    along.listed(name).size
  }
}

pub spec fn room_of(along: Rows, partition: Partition, names: [Node]) -> Int {
  names.sum(name => room_of_group(along, partition, name))
}

pub spec fn room_needed(along: Rows, partition: Partition, start: Int, end: Int) -> Int {
  small_sort.width + room_of(along, partition, partition.name_numbers.set.members_in(start, end))
}

// The most that a batch could write, which is all of its groups' links before repeats are dropped.
pub simd fn room_for(
  along: Rows,
  partition: Partition,
  giant_rows: [List<Node>],
  start: Size,
  end: Size,
) -> Size {
  proved require are_giant_rows(giant_rows, along, partition) and is_batch(partition, start, end)
  claim result <= batches.most_size
  claim result == batches.most_size or result >= room_needed(along, partition, start, end)

  names = partition.name_numbers.set.list_in(start, end)
  proof node_set.members_are_known(partition.name_numbers.set, names, start, end)
  var room: Size = small_sort.width
  for k, name in names {
    invariant room == capped(small_sort.width + along.total_size(names[..k]))

    prove has_node(names, name)
    room = add_room(room, along.size_of(name))
  }

  listed = partition.tangle_members
  (first, last) = (partition.tangles.of(u32(start)), partition.tangles.count_below(end))
  proof room_is_enough(along, partition, start, end)
  members = listed.items[listed.starts.at(first)..listed.starts.at(last)]
  spec for_names = small_sort.width + along.total_size(names)
  for k, member in members {
    invariant room == capped(for_names + renamed_size(along, partition, members[..k]))

    room = add_room(room, along.size_of(member) * Int(partition.renamed.has(member)))
  }

  spec for_members = for_names + renamed_size(along, partition, members)
  spec grouping = Grouping.of(along, partition)
  for k, giant in partition.giants {
    invariant room == capped(for_members + giants_size(grouping, partition.giants[..k], start, end))

    if start <= giant.name < end { room = add_room(room, giant_rows[k].size) }
  }

  room
}

// The sum stops at a size that no list could have.
inline fn add_room(room: Size, more: Size) -> Size { min(room + more, batches.most_size) }
