// Why a batch has room for its rows.
part of row_room

spec fn capped(room: Int) -> Int { min(room, batches.most_size) }

spec fn renamed_size(along: Rows, partition: Partition, members: [Node]) -> Int {
  members.sum(member => if partition.renamed.holds(member) { along.listed(member).size } else { 0 })
}

spec fn giants_size(grouping: Grouping, giants: [Giant], start: Int, end: Int) -> Int {
  giants.sum(giant => if start <= giant.name < end { grouping.targets(giant.name).size } else { 0 })
}

// Where the members of the tangles from this node on start.
spec fn members_from(partition: Partition, node: Int) -> Int {
  partition.tangle_members.starts.value(rank(partition.tangles.set.words, node))
}

pub proof fn rooms_add_up(along: Rows, partition: Partition, names: [Node], start: Int, end: Int) {
  require 0 <= start <= end <= names.size
  claim room_of(along, partition, names[..start]) + room_of(along, partition, names[start..end])
    == room_of(along, partition, names[..end])
  claim room_of(along, partition, names[..end]) <= room_of(along, partition, names)

  prove every name in names[end..] { room_of_group(along, partition, name) >= 0 }
}

proof fn next_giant(grouping: Grouping, giants: [Giant], start: Int, name: Int) {
  require start <= name
  decreases giants.size
  claim giants_size(grouping, giants, start, name + 1)
    >= giants_size(grouping, giants, start, name)
      + if is_giant(giants, name) { grouping.targets(name).size } else { 0 }

  if giants.size > 0 { next_giant(grouping, giants[..giants.size - 1], start, name) }
}

proof fn others_are_renamed(along: Rows, partition: Partition, members: [Node], name: Int) {
  require is_rising(members)
    and every member in members { member == name or partition.renamed.holds(member) }
  decreases members.size
  claim along.total_size(members)
    <= renamed_size(along, partition, members)
      + if has_node(members, name) { along.listed(name).size } else { 0 }

  if members.size > 0 {
    others_are_renamed(along, partition, members[..members.size - 1], name)
  }
}

// What one node adds to a batch's members and to the room that it needs.
proof fn next_members(along: Rows, partition: Partition, node: Int) {
  spec from = members_from(partition, node)
  spec to = members_from(partition, node + 1)

  require 0 <= node < partition.name_of.size

  claim 0 <= from <= to <= partition.tangle_members.items.size
  claim is_giant(partition.giants, node)
    or room_of_group(along, partition, node)
      <= along.listed(node).size
        + renamed_size(along, partition, partition.tangle_members.items[from..to])

  (listed, words) = (partition.tangle_members, partition.tangles.set.words)
  node_set.next_rank(words, node)
  node_set.rank_is_within_count(words, node)
  prove listed.has_row(rank(words, node))
    or listed.has_row(rank(words, node) - 1)
    or rank(words, node) == 0
  if partition.tangles.set.holds(node) and not is_giant(partition.giants, node) {
    members = listed.listed(rank(words, node))

    others_are_renamed(along, partition, members, node)
  }
}

proof fn room_is_enough(along: Rows, partition: Partition, start: Int, end: Int) {
  spec grouping = Grouping { links: along, name_of: partition.name_of }
  spec names = partition.name_numbers.set.members_in(start, end)
  spec items = partition.tangle_members.items
  spec from = members_from(partition, start)
  spec to = members_from(partition, end)

  require 0 <= start < partition.name_of.size and start <= end <= partition.name_of.size
  decreases end

  claim 0 <= from <= to <= items.size
  claim 0 <= rank(partition.tangles.set.words, start) <= partition.tangle_members.row_count()
  claim 0 <= rank(partition.tangles.set.words, end) <= partition.tangle_members.row_count()
  claim room_of(along, partition, names)
    <= along.total_size(names)
      + renamed_size(along, partition, items[from..to])
      + giants_size(grouping, partition.giants, start, end)

  set = partition.name_numbers.set
  node_set.rank_is_within_count(partition.tangles.set.words, end)
  unfold set.members_in(start, end)
  if start < end {
    node = end - 1
    room_is_enough(along, partition, start, node)
    next_members(along, partition, node)
    next_giant(grouping, partition.giants, start, node)
    middle = members_from(partition, node)
    prove names == set.members_in(start, node) + if set.holds(node) { [u32(node)] } else { [] }
    prove items[from..to] == items[from..middle] + items[middle..to]
    prove renamed_size(along, partition, items[middle..to]) >= 0
  }
}
