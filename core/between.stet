// Builds the smaller graph whose nodes are the groups.
//
// Each batch of nodes writes its groups' links straight into its own part of one list, which has
// room for all of their members' links. So there's a gap after each part.
import parallel
import ./batches
import ./digraph { Node }
import ./groupings { Grouping, are_both_ways }
import ./node_set { NodeSet, has_node }
import ./partition { Partition, is_naming, is_set_of_names }
import ./row_layout { batch_names, can_start }
import ./row_writer { RowWriter, Written }
import ./rows { Rows }
import ./starts

part proofs/between

// A table of each group's targets, or of its sources.
//
// `rows` has a row for each node, which only means anything if it's a name. After each batch of
// `1 << batch_bits` nodes it has one more, which is the gap.
pub type GroupLinks {
  pub readonly rows: Rows,
  batch_bits: Int where 0 <= it <= 48,
  pub readonly count: Size,

  // The lone nodes that link to themselves, which turn up along the way.
  pub readonly self_linked: NodeSet,
}

pub spec fn GroupLinks.holds(self, grouping: Grouping, names: [Node]) -> Bool {
  @count == names.sum(name => grouping.targets(name).size)
    and @self_linked.is_over(grouping.name_of.size)
    and (every node: Int { @self_linked.holds(node) == grouping.is_lone_knot(node) })
    and every name in names {
      @rows.has_row(name + (Int(name) >> @batch_bits)) and @listed(name) == grouping.targets(name)
    }
}

// Each group's row has just the other groups that its members link to, lowest first.
pub spec fn GroupLinks.lists(self, grouping: Grouping, names: [Node]) -> Bool {
  every name in names { @listed(name) == grouping.targets(name) }
}

pub spec fn GroupLinks.has_row(self, name: Int) -> Bool {
  @rows.has_row(name + (name >> @batch_bits))
}

pub spec fn GroupLinks.listed(self, name: Int) -> [Node] {
  @rows.listed(name + (name >> @batch_bits))
}

pub spec fn GroupLinks.any_leads(self, names: [Node], target: Int) -> Bool {
  any name in names { has_node(@listed(name), target) }
}

// A group's targets or its sources, whichever this table has, lowest first.
pub inline fn GroupLinks.row(self, name: Node) -> [Node] {
  claim result == @listed(name)

  row = @rows.row(@row_number(name))

  // Callers mostly read the groups in order.
  row.prefetch(256)
  row
}

// Replaces what `out` has with the rows of a few groups, end to end. All of them are asked for
// before any is read, so that the waits for memory overlap.
pub fn GroupLinks.copy_rows(self, names: [Node], edit out: List<Node>) {
  claim every target: Int { has_node(out, target) == @any_leads(names, target) }

  for name in names { @rows.starts.prefetch(@row_number(name)) }
  for name in names { @rows.items.prefetch(@rows.starts.at(@row_number(name))) }

  out.clear()
  for k, name in names {
    invariant every target: Int { has_node(out, target) == @any_leads(names[..k], target) }

    out.extend(@rows.row(@row_number(name)))
  }
}

// The position of a group's row in `rows`.
pub inline fn GroupLinks.row_number(self, name: Node) -> Int {
  Int(name) + (Int(name) >> @batch_bits)
}

// Each group's row has the other groups that `along` leads to from its members. So a graph's
// forward links give the targets, and its backward links the sources. `against` is the other
// direction.
pub fn GroupLinks.of(along: Rows, against: Rows, partition: Partition) -> GroupLinks {
  proved require are_both_ways(along, against, partition.name_of.size)
  claim never panics
  claim result.holds(Grouping.of(along, partition), partition.names)

  node_count = along.count()
  size = batches.size_for(node_count)
  names = partition.name_numbers.set
  spec batching = Batching { grouping: Grouping.of(along, partition), names, size }
  (spaced, spaced_bounds, written) = write_batches(along, against, partition, size)

  proof totals_fit(written, spaced_bounds, written.size)
  count = total_of(written)
  proof totals_add_up(batching, written, partition.names)
  var items = spaced, bounds = spaced_bounds
  if count < items.size / 2 {
    (items, bounds) = row_layout.without_gaps(items, bounds, written)
  }

  proof sizes_fit(batching, written, items, bounds)
  firsts = if starts.is_narrow(items.size) {
    row_layout.row_starts<u32>(names, size, bounds, written)
  } else {
    row_layout.row_starts<Int>(names, size, bounds, written)
  }

  rows = Rows { starts: firsts, items }
  batch_bits = batches.bits_for(node_count)
  prove every name in partition.names {
    rows.has_row(name + (Int(name) >> batch_bits))
      and rows.listed(name + (Int(name) >> batch_bits)) == batching.grouping.targets(name)
  } by {
    row_is_found(batching, written, bounds, rows, name)
  }

  proof lone_knots_are_found(batching, written)
  prove every batch in written {
    every node in batch.self_linked { has_node(batch.self_linked, node) and node < node_count }
  }

  self_linked = lone_knots(node_count, written)
  GroupLinks { rows, batch_bits, count, self_linked }
}

fn total_of(written: [Written]) -> Size {
  proved require written.sum(batch => batch.total) <= 1 << 48
  claim result == written.sum(batch => batch.total)

  written.sum(batch => batch.total)
}

// Returns all the rows, where each batch's start, and what each batch has written.
fn write_batches(
  along: Rows,
  against: Rows,
  partition: Partition,
  size: Size,
) -> (List<Node>, List<Int>, List<Written>) {
  spec batching = Batching {
    grouping: Grouping.of(along, partition),
    names: partition.name_numbers.set,
    size,
  }

  proved require are_both_ways(along, against, partition.name_of.size)
    and size > 0
    and size % 64 == 0
  proved require partition.name_of.size.ceil_div(size) <= batches.most_batches
  claim never panics
  claim result.1[0] == 0
    and every k, batch in result.2 { result.1[k] + batch.total <= result.1[k + 1] }
  claim result.1.size == result.2.size + 1
    and batching.is_written(result.2)
    and batching.is_placed(result.0, result.1, result.2.size)

  node_count = along.count()
  writer = RowWriter(along, against, partition)
  rooms = parallel.filled_by(node_count.ceil_div(size), k => {
    writer.room_for(k * size, min(k * size + size, node_count))
  })

  bounds = batches.bounds_of(rooms)
  var items = List.filled(bounds[bounds.size - 1], u32(0))
  written = parallel.map_parts(edit items, bounds, (k, edit own) => {
    writer.write_batch(k * size, min(k * size + size, node_count), edit own)
  })

  (items, bounds, written)
}

fn lone_knots(node_count: Size, written: [Written]) -> NodeSet {
  proved require every batch in written {
    every node in batch.self_linked { node < node_count }
  }

  claim result.node_count == node_count and result.words.size == node_count.ceil_div(64)
  claim every node: Int {
    result.holds(node) == any batch in written { has_node(batch.self_linked, node) }
  }

  var knots = NodeSet.empty(node_count)
  for batch in written { node_set.mark_all(edit knots.words, batch.self_linked) }

  knots
}
