// Whether a plan's groups fit its graph, since they may have been found in another. `Plan.of`
// refuses them if their nodes or their links differ, and nothing else does.
import ./batches
import ./between { GroupLinks }
import ./digraph { Graph, Node }
import ./groupings { Grouping }
import ./groups { Groups }
import ./node_set { has_node, is_rising }
import ./partition { Partition }
import ./paths { is_reverse }
import ./row_room { is_batch }
import ./row_writer { RowWriter }
import ./rows { Rows }

part proofs/fit

// Ticking off a link between groups takes about as long as planning one node, or this many links.
const tick_cost = 16

// They have the graph's number of nodes, and its links lead from one group to another for exactly
// the pairs that their targets list.
pub spec fn groups_fit(groups: Groups, graph: Graph) -> Bool {
  name_of = groups.partition.name_of
  name_of.size == graph.forward.row_count() and every name in name_of {
    every target: Int {
      has_node(groups.links.listed(name), target)
        == (target != name and Grouping { links: graph.forward, name_of }.joins(name, target))
    }
  }
}

pub fn refuse_groups() -> never { panic("these groups don't fit the graph") }

pub fn has_same_nodes(groups: Groups, graph: Graph) -> Bool {
  groups.partition.name_of.size == graph.node_count()
}

// Whether the groups' targets are the graph's own links between them. `source_rows` has the true
// ones, turned round.
//
// Finding them again costs as much as finding `source_rows` did, even if there are very few.
// Ticking them off costs nothing for the graph's other links, but misses the cache for each of
// these.
pub fn has_same_links(groups: Groups, graph: Graph, source_rows: GroupLinks) -> Bool {
  spec names = groups.partition.names

  proved require has_same_nodes(groups, graph)
    and source_rows.holds(Grouping.of(graph.backward, groups.partition), names)
  claim result == groups.links.lists(Grouping.of(graph.forward, groups.partition), names)

  partition = groups.partition
  if source_rows.count <= graph.node_count() + graph.link_count() / tick_cost {
    proof sources_are_turned(graph.forward, graph.backward, partition, source_rows)
    return are_ticked_off(groups.links, source_rows, partition, proof_only(graph.forward))
  }

  are_found_again(groups.links, graph, partition)
}

// Goes through the targets in order, so each has to be the next in the rows of its sources.
fn are_ticked_off(
  target_rows: GroupLinks,
  source_rows: GroupLinks,
  partition: Partition,
  forward: ProofOnly<Rows>,
) -> Bool {
  spec grouping = Grouping.of(forward, partition)

  proved require are_turned(source_rows, grouping, partition.names)
  claim result == target_rows.lists(grouping, partition.names)

  names = partition.names
  var ticks = List.filled(partition.name_of.size, u32(0))
  for done, target in names {
    invariant every name in names {
      is_ticked(
        target_rows.listed(name),
        grouping.targets(name),
        ticks[name],
        names.get(done) else ticks.size,
      )
    }

    first = source_rows.rows.starts.at(source_rows.row_number(target))
    row = source_rows.row(target)
    for k, source in row {
      invariant every name in names {
        limit = target + Int(has_node(row[..k], name))
        is_ticked(target_rows.listed(name), grouping.targets(name), ticks[name], limit)
      }

      prove has_node(row, source) and not has_node(row[..k], source) and has_node(names, source)
      proof next_is_ticked(
        target_rows.listed(source),
        grouping.targets(source),
        ticks[source],
        target,
      )
      prefetch_ticks(target_rows, source_rows.rows.items, first + k, ticks)
      if target_rows.rows.row(target_rows.row_number(source)).get(ticks[source]) != target {
        return false
      }

      ticks[source] += 1
    }
  }

  prove every name in names {
    (ticks[name] == target_rows.listed(name).size)
      == (target_rows.listed(name) == grouping.targets(name))
  } by {
    all_are_ticked(target_rows.listed(name), grouping.targets(name), ticks[name], ticks.size)
  }

  names.all(name => ticks[name] == target_rows.row(name).size)
}

// Starts loading what the sources soon after `at` will look up. In a gap, they may not be nodes.
inline fn prefetch_ticks(target_rows: GroupLinks, sources: [Node], at: Int, ticks: [u32]) {
  if sources.get(at + 32) is some(source) {
    ticks.prefetch(source)
    target_rows.rows.starts.prefetch(target_rows.row_number(source))
  }

  if sources.get(at + 16) is some(source) and ticks.get(source) is some(ticked) {
    target_rows.rows.items.prefetch(
      target_rows.rows.starts.at(target_rows.row_number(source)) + ticked
    )
  }
}

// It keeps only a batch of rows at a time.
fn are_found_again(target_rows: GroupLinks, graph: Graph, partition: Partition) -> Bool {
  proved require partition.name_of.size == graph.forward.row_count()
  claim result == target_rows.lists(Grouping.of(graph.forward, partition), partition.names)

  writer = RowWriter(graph.forward, graph.backward, partition)
  agreed =
    batches.map(graph.node_count(), (start, end) => has_batch(target_rows, writer, start, end))

  proof batches_cover(target_rows, graph.forward, partition, agreed)
  not agreed.has(false)
}

fn has_batch(target_rows: GroupLinks, writer: RowWriter, start: Size, end: Size) -> Bool {
  spec grouping = Grouping.of(writer.along, writer.partition)

  proved require is_batch(writer.partition, start, end)
  claim result == lists_in(target_rows, grouping, writer.partition.names, start, end)

  var found = List.filled(writer.room_for(start, end), u32(0))
  sizes = writer.write_batch(start, end, edit found).sizes
  names = writer.partition.name_numbers.set.list_in(start, end)
  proof node_set.members_are_known(writer.partition.name_numbers.set, names, start, end)
  var at: Size = 0
  for k, name in names {
    invariant at == sizes[..k].sum() and target_rows.lists(grouping, names[..k])

    proof row_writer.row_is_in_rows(grouping, names, sizes, k)
    if target_rows.row(name) != found[at..at + sizes[k]] { return false }
    at += sizes[k]
  }

  true
}
