// Why each group's row is found in the table, once the batches' rows are put together.
part of between

// How the groups are cut into batches.
spec data Batching { grouping: Grouping, names: NodeSet, size: Int }

spec fn Batching.names_in(self, k: Int) -> [Node] { batch_names(@names, @size, k) }

spec fn Batching.is_written(self, written: [Written]) -> Bool {
  @size > 0
    and written.size == (@names.node_count + @size - 1) / @size
    and every k, batch in written { batch.describes(@grouping, @names_in(k)) }
}

// The first few batches' rows are in place.
spec fn Batching.is_placed(self, items: [Node], bounds: [Int], count: Int) -> Bool {
  count < bounds.size and every k in 0..count {
    own = @grouping.rows_of(@names_in(k))
    0 <= bounds[k]
      and bounds[k] + own.size <= bounds[count] <= items.size
      and items[bounds[k]..bounds[k] + own.size] == own
  }
}

proof fn name_has_batch(batching: Batching, written: [Written], name: Int) {
  require batching.is_written(written)
    and batching.names.is_over(batching.names.node_count)
    and batching.names.node_count <= 1 << 32
  require batching.names.holds(name)
  claim 0 <= name / batching.size < written.size
    and has_node(batching.names_in(name / batching.size), name)

  k = name / batching.size
  node_set.members_are_rising(
    batching.names,
    k * batching.size,
    min(k * batching.size + batching.size, batching.names.node_count),
  )
}

proof fn row_is_found(
  batching: Batching,
  written: [Written],
  bounds: [Int],
  rows: Rows,
  name: Int,
) {
  require batching.is_written(written) and batching.is_placed(rows.items, bounds, written.size)
  require batching.names.is_over(batching.names.node_count)
    and batching.names.node_count <= 1 << 32
    and batching.names.holds(name)
  require rows.starts.count() == batching.names.node_count + written.size
  require every k, batch in written {
    every j, own in batching.names_in(k) {
      j < batch.sizes.size
        and rows.starts.value(own + k) == bounds[k] + batch.sizes[..j].sum()
        and rows.starts.value(own + k + 1) == bounds[k] + batch.sizes[..j + 1].sum()
    }
  }

  claim rows.has_row(name + name / batching.size)
    and rows.listed(name + name / batching.size) == batching.grouping.targets(name)

  name_has_batch(batching, written, name)
  k = name / batching.size
  if batching.names_in(k).find_where(own => own == name) is some(j) {
    row_writer.row_is_in_rows(batching.grouping, batching.names_in(k), written[k].sizes, j)
  }
}

proof fn lone_knots_are_found(batching: Batching, written: [Written]) {
  require batching.is_written(written)
    and is_naming(batching.grouping.name_of)
    and is_set_of_names(batching.names, batching.grouping.name_of)
  claim every node: Int {
    batching.grouping.is_lone_knot(node)
      == any batch in written { has_node(batch.self_linked, node) }
  } by {
    if batching.grouping.is_lone_knot(node) { name_has_batch(batching, written, node) }
  }
}

proof fn batches_add_up(batching: Batching, written: [Written], count: Int) {
  require batching.is_written(written) and 0 <= count <= written.size
  decreases count
  claim written[..count].sum(batch => batch.total)
    == batching.grouping.rows_of(
      batching.names.members_in(0, min(count * batching.size, batching.names.node_count))
    ).size

  if count > 0 {
    batches_add_up(batching, written, count - 1)
    start = (count - 1) * batching.size
    node_set.members_join(
      batching.names,
      0,
      start,
      min(start + batching.size, batching.names.node_count),
    )
  }
}

proof fn rows_add_up(grouping: Grouping, names: [Node]) {
  claim grouping.rows_of(names).size == names.sum(name => grouping.targets(name).size)
}

proof fn totals_add_up(batching: Batching, written: [Written], names: [Node]) {
  require batching.is_written(written)
    and batching.names.is_over(batching.names.node_count)
    and batching.names.is_listed_in(names)
  claim written.sum(batch => batch.total) == names.sum(name => batching.grouping.targets(name).size)

  batches_add_up(batching, written, written.size)
  rows_add_up(batching.grouping, names)
  node_set.members_are_known(batching.names, names, 0, batching.names.node_count)
}

proof fn totals_fit(written: [Written], bounds: [Int], count: Int) {
  require 0 <= count <= written.size < bounds.size and bounds[0] == 0
  require every k, batch in written { bounds[k] + batch.total <= bounds[k + 1] }
  decreases count
  claim written[..count].sum(batch => batch.total) <= bounds[count]

  if count > 0 { totals_fit(written, bounds, count - 1) }
}

proof fn sizes_fit(batching: Batching, written: [Written], items: [Node], bounds: [Int]) {
  require batching.is_written(written) and batching.is_placed(items, bounds, written.size)
  claim every k, batch in written {
    can_start(batching.names_in(k).size, batch.sizes, bounds[k], items.size)
  } by {
    names = batching.names_in(k)
    prove every j in 0..names.size + 1 {
      0 <= batch.sizes[..j].sum() <= batching.grouping.rows_of(names).size
    } by {
      if j > 0 {
        row_writer.row_is_in_rows(batching.grouping, names, batch.sizes, j - 1)
      }
    }
  }
}
