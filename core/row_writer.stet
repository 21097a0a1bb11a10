// Writes each group's row of the other groups that it links to, for a batch of groups at a time.
import ./digraph { Node }
import ./groupings { Grouping, are_both_ways }
import ./link_runs { are_copied_links, are_ends, run_links, start_of }
import ./node_set { NodeSet, has_node }
import ./partition { Giant, Partition, is_named, is_set_of }
import ./paths { is_graph, is_reverse }
import ./probe
import ./renaming { is_renamed }
import ./row_room { are_giant_rows, is_batch, room_needed, room_of }
import ./rows { Rows }
import ./small_sort

part proofs/row_writer

// What a batch has written: the size of each of its groups' rows, and their total.
pub data Written { sizes: List<u32>, total: Size, self_linked: List<Node> }

pub spec fn are_sizes(grouping: Grouping, names: [Node], sizes: [u32]) -> Bool {
  names.size <= sizes.size and every k, name in names { sizes[k] == grouping.targets(name).size }
}

pub spec fn are_lone_knots(grouping: Grouping, names: [Node], knots: [Node]) -> Bool {
  every node: Int {
    has_node(knots, node) == (has_node(names, node) and grouping.is_lone_knot(node))
  }
}

pub spec fn Written.describes(self, grouping: Grouping, names: [Node]) -> Bool {
  @total == grouping.rows_of(names).size
    and are_sizes(grouping, names, @sizes)
    and are_lone_knots(grouping, names, @self_linked)
}

// All that's worked out once, before any batch is written.
pub type RowWriter {
  pub readonly along: read Rows,
  pub readonly partition: read Partition,
  giant_rows: List<List<Node>>,
}
  claim are_giant_rows(@giant_rows, @along, @partition)

// The rows follow the links in `along`, and `against` has the same links turned round.
pub fn RowWriter.new(along: Rows, against: Rows, partition: Partition) -> RowWriter {
  proved require are_both_ways(along, against, partition.name_of.size)
  claim identical(result.along, along) and identical(result.partition, partition)

  giant_rows = partition.giants.map(giant => row_of_giant(along, against, partition, giant))
  RowWriter { along, partition, giant_rows }
}

// Most of a giant's links stay inside it. So this never reads them, and has the other nodes look
// for a link from the giant, in parallel.
fn row_of_giant(along: Rows, against: Rows, partition: Partition, giant: Giant) -> List<Node> {
  proved require are_both_ways(along, against, partition.name_of.size)
    and is_set_of(giant.nodes, partition.name_of, giant.name)
  claim result == Grouping.of(along, partition).targets(giant.name)

  outside = NodeSet.full(along.count()).without(giant.nodes)
  linked = probe.linked_to(against, giant.nodes, outside)
  spec grouping = Grouping.of(along, partition)
  proof giant_leads_there(grouping, against, giant)
  prove every node, name in partition.name_of {
    linked.holds(node) == (name != giant.name and grouping.leads(giant.name, node))
  }

  targets = linked.image(partition.name_of).list()
  proof groupings.targets_are_known(grouping, giant.name, targets)
  targets
}

// The room that `write_batch` needs for a batch.
pub inline fn RowWriter.room_for(self, start: Size, end: Size) -> Size {
  proved require is_batch(@partition, start, end)

  row_room.room_for(@along, @partition, @giant_rows, start, end)
}

// Writes the rows of the groups whose names are in `start..end`.
pub simd fn RowWriter.write_batch(self, start: Size, end: Size, edit out: [Node]) -> Written {
  spec grouping = Grouping.of(@along, @partition)
  spec own_names = @partition.name_numbers.set.members_in(start, end)

  proved require is_batch(@partition, start, end)
  proved require out.size >= room_needed(@along, @partition, start, end)
  claim result.describes(grouping, own_names)
    and result.total <= out.size
    and out[..result.total] == grouping.rows_of(own_names)

  var self_linked = List<Node>(), links = List<Node>(), picked = [u32(0); renaming.most_picks]
  names = @partition.name_numbers.set.list_in(start, end)
  proof node_set.members_are_known(@partition.name_numbers.set, names, start, end)
  prove every name in names {
    has_node(names, name) and is_named(@partition.name_of, name, name)
  }

  var sizes = List.filled(names.size, u32(0))
  var ends = List.filled(run_links, 0)
  var total: Size = 0
  var done: Size = 0
  while done < names.size {
    invariant done <= names.size
      and total <= out.size
      and out[..total] == grouping.rows_of(names[..done])
    invariant are_sizes(grouping, names[..done], sizes)
      and are_lone_knots(grouping, names[..done], self_linked)
    invariant total <= room_of(@along, @partition, names[..done])

    spec earlier = out[..total]
    if @partition.giants.find_where(giant => giant.name == names[done]) is some(k) {
      proof row_room.rooms_add_up(@along, @partition, names, done, done + 1)
      proof groupings.targets_are_few(grouping, names[done])
      out[total..total + @giant_rows[k].size].copy_from(@giant_rows[k])
      sizes[done] = u32(@giant_rows[k].size)
      total += @giant_rows[k].size
      prove out[..total] == earlier + grouping.targets(names[done])
      prove names[..done + 1] == names[..done] + [names[done]]
      done += 1
      continue
    }

    run = link_runs.copy_links(@along, @partition, names[done..], edit links, edit ends)
    spec copied = links
    renaming.rename(@partition, edit links[..ends[run - 1]], edit picked)
    proof renaming_finds_groups(grouping, names[done..done + run], copied, links, ends)
    proof row_room.rooms_add_up(@along, @partition, names, done, done + run)

    total += sort_rows(
      @partition,
      names[done..done + run],
      links,
      ends,
      edit out[total..],
      edit sizes[done..],
      edit self_linked,
      proof_only(@along),
    )
    prove out[..total] == earlier + grouping.rows_of(names[done..done + run])
    prove names[..done + run] == names[..done] + names[done..done + run]
    done += run
  }

  Written { sizes, total, self_linked }
}

// Writes a row for each name, from the names that it links to, and returns their total size.
simd fn sort_rows(
  partition: Partition,
  names: [Node],
  links: [Node],
  ends: [Int],
  edit out: [Node],
  edit sizes: [u32],
  edit self_linked: List<Node>,
  along: ProofOnly<Rows>,
) -> Size {
  spec grouping = Grouping { links: along, name_of: partition.name_of }

  proved require are_renamed_links(grouping, names, links, ends)
  proved require names.size <= sizes.size and every name in names { name < partition.name_of.size }
  proved require start_of(ends, names.size) + small_sort.width <= min(links.size, out.size)
  claim result <= start_of(ends, names.size)
    and out[..result] == grouping.rows_of(names)
    and are_sizes(grouping, names, sizes)
  claim every node: Int {
    has_node(self_linked, node)
      == (has_node(old self_linked, node)
        or (has_node(names, node) and grouping.is_lone_knot(node)))
  }

  var from: Size = 0, total: Size = 0
  for k, name in names {
    invariant from == start_of(ends, k)
      and total <= from <= start_of(ends, names.size)
      and out[..total] == grouping.rows_of(names[..k])
    invariant every node: Int {
      has_node(self_linked, node)
        == (has_node(old self_linked, node)
          or (has_node(names[..k], node) and grouping.is_lone_knot(node)))
    }

    out.prefetch(total + 256)
    (size, has_own) =
      small_sort.sort_distinct(links[from..], ends[k] - from, name, edit out[total..])
    prove links[from..][..ends[k] - from] == links[from..ends[k]]
    proof groupings.targets_are_known(grouping, name, out[total..][..size])
    prove every target in out[total..][..size] { has_node(out[total..][..size], target) }
    proof node_set.rising_part_is_short(out[total..][..size], links[from..ends[k]])
    proof groupings.targets_are_few(grouping, name)
    if has_own and not partition.tangles.set.has(name) { self_linked.push(name) }
    sizes[k] = u32(size)
    total += size
    from = ends[k]
  }

  total
}
