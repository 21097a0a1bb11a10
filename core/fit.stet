// Checks that the links between groups, which may have been found in another graph, are this one's.
part of between

// Ticking off a link between groups takes about as long as planning one node, or this many links.
const tick_cost = 16

// Each group's row has just the other groups that its members link to, lowest first.
pub spec fn GroupLinks.lists(self, grouping: Grouping, names: [Node]) -> Bool {
  every name in names { @listed(name) == grouping.targets(name) }
}

// Whether these are the graph's links between the groups. `sources` has its true ones, turned
// round.
//
// Finding them again costs as much as finding `sources` did, even if there are very few. Ticking
// them off costs nothing for the graph's other links, but misses the cache for each of these.
pub fn GroupLinks.fit(
  self,
  forward: Rows,
  backward: Rows,
  partition: Partition,
  sources: GroupLinks,
) -> Bool {
  proved require are_both_ways(forward, backward, partition.name_of.size)
    and sources.holds(Grouping.of(backward, partition), partition.names)
  claim result == @lists(Grouping.of(forward, partition), partition.names)

  if sources.count <= forward.count() + forward.items.size / tick_cost {
    proof sources_are_turned(forward, backward, partition, sources)
    return @are_ticked_off(sources, partition, proof_only(forward))
  }

  @are_found_again(forward, backward, partition)
}

// Goes through the targets in order, so each has to be the next in the rows of its sources.
fn GroupLinks.are_ticked_off(
  self,
  sources: GroupLinks,
  partition: Partition,
  forward: ProofOnly<Rows>,
) -> Bool {
  spec grouping = Grouping.of(forward, partition)

  proved require are_turned(sources, grouping, partition.names)
  claim result == @lists(grouping, partition.names)

  names = partition.names
  var ticks = List.filled(partition.name_of.size, u32(0))
  for done, target in names {
    invariant every name in names {
      is_ticked(@listed(name), grouping.targets(name), ticks[name], names.get(done) else ticks.size)
    }

    first = sources.rows.starts.at(sources.row_number(target))
    row = sources.row(target)
    for k, source in row {
      invariant every name in names {
        limit = target + Int(has_node(row[..k], name))
        is_ticked(@listed(name), grouping.targets(name), ticks[name], limit)
      }

      prove has_node(row, source) and not has_node(row[..k], source) and has_node(names, source)
      proof next_is_ticked(@listed(source), grouping.targets(source), ticks[source], target)
      @prefetch_ticks(sources.rows.items, first + k, ticks)
      if @rows.row(@row_number(source)).get(ticks[source]) != target { return false }
      ticks[source] += 1
    }
  }

  prove every name in names {
    (ticks[name] == @listed(name).size) == (@listed(name) == grouping.targets(name))
  } by {
    all_are_ticked(@listed(name), grouping.targets(name), ticks[name], ticks.size)
  }

  names.all(name => ticks[name] == @row(name).size)
}

// Starts loading what the sources soon after `at` will look up. In a gap, they may not be nodes.
inline fn GroupLinks.prefetch_ticks(self, sources: [Node], at: Int, ticks: [u32]) {
  if sources.get(at + 32) is some(source) {
    ticks.prefetch(source)
    @rows.starts.prefetch(@row_number(source))
  }

  if sources.get(at + 16) is some(source) and ticks.get(source) is some(ticked) {
    @rows.items.prefetch(@rows.starts.at(@row_number(source)) + ticked)
  }
}

// It keeps only a batch of rows at a time.
fn GroupLinks.are_found_again(self, forward: Rows, backward: Rows, partition: Partition) -> Bool {
  proved require are_both_ways(forward, backward, partition.name_of.size)
  claim result == @lists(Grouping.of(forward, partition), partition.names)

  writer = RowWriter(forward, backward, partition)
  agreed = batches.map(forward.count(), (start, end) => @has_batch(writer, start, end))

  proof batches_cover(self, forward, partition, agreed)
  not agreed.has(false)
}

fn GroupLinks.has_batch(self, writer: RowWriter, start: Size, end: Size) -> Bool {
  spec grouping = Grouping.of(writer.along, writer.partition)

  proved require is_batch(writer.partition, start, end)
  claim result == @lists_in(grouping, writer.partition.names, start, end)

  var found = List.filled(writer.room_for(start, end), u32(0))
  sizes = writer.write_batch(start, end, edit found).sizes
  names = writer.partition.name_numbers.set.list_in(start, end)
  proof node_set.members_are_known(writer.partition.name_numbers.set, names, start, end)
  var at: Size = 0
  for k, name in names {
    invariant at == sizes[..k].sum() and @lists(grouping, names[..k])

    proof row_writer.row_is_in_rows(grouping, names, sizes, k)
    if @row(name) != found[at..at + sizes[k]] { return false }
    at += sizes[k]
  }

  true
}
