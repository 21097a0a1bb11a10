// Builds the smaller graph whose nodes are the groups.
//
// Each batch of nodes writes its groups' links straight into its own part of one list, which has
// room for all of their members' links. So there's a gap after each part.
import parallel
import ./batches
import ./digraph { Graph, Node }
import ./node_set { NodeSet }
import ./partition { Giant, Partition }
import ./probe
import ./rows { Rows }
import ./sieve { keep_if }
import ./small_sort
import ./starts { Start, Starts }

// Groups are handled a few at a time, about this many links' worth, to stay in the nearest cache.
const run_links = 2048

// `rows` has a row for each node, which only means anything if it's a name. After each batch of
// `1 << batch_bits` nodes it has one more, which is the gap.
pub type GroupLinks {
  rows: Rows,
  batch_bits: Int where 0 <= it < 32,
  pub readonly count: Size,

  // The lone nodes that link to themselves, which turn up along the way.
  pub readonly self_linked: NodeSet,
}

// The names of the other groups that a group links to, lowest first.
pub inline fn GroupLinks.targets(self, name: Node) -> [Node] {
  row = @rows.row(Int(name) + (name >> @batch_bits))

  // Callers mostly read the groups in order.
  row.prefetch(256)
  row
}

// What a batch has written: the size of each of its groups' rows, and their total.
type Written { sizes: List<u32>, total: Size, self_linked: List<Node> }

pub fn GroupLinks.of(graph: Graph, partition: Partition) -> GroupLinks {
  node_count = graph.node_count()
  size = batches.size_for(node_count)
  from_giants = partition.giants.map(giant => targets_of_giant(graph, partition, giant))

  var bounds = batches.bounds_of(
    batches.map(node_count, (start, end) => room_for(graph, partition, from_giants, start, end))
  )
  var items = List.filled(bounds[bounds.size - 1], u32(0))
  written = parallel.map_parts(edit items, bounds, (k, edit own) => {
    write_batch(graph, partition, from_giants, k * size, min(k * size + size, node_count), edit own)
  })

  count = written.sum(batch => batch.total)
  if count < items.size / 2 { (items, bounds) = without_gaps(items, bounds, written) }

  var self_linked = NodeSet.empty(node_count)
  for batch in written {
    for node in batch.self_linked { self_linked.add(node) }
  }

  names = partition.name_numbers.set
  firsts = if starts.is_narrow(items.size) {
    row_starts<u32>(names, node_count, bounds, written)
  } else {
    row_starts<Int>(names, node_count, bounds, written)
  }

  GroupLinks {
    rows: Rows { starts: firsts, items },
    batch_bits: size.trailing_zeros(),
    count,
    self_linked,
  }
}

// Most of a giant's links stay inside it. So this never reads them, and has the other nodes look
// for a link from the giant, in parallel.
fn targets_of_giant(graph: Graph, partition: Partition, giant: Giant) -> List<Node> {
  outside = NodeSet.full(graph.node_count()).without(giant.nodes)
  probe.linked_to(graph.backward, giant.nodes, outside).image(partition.name_of).list()
}

// The most that a batch could write, which is all of its groups' links before repeats are dropped.
simd fn room_for(
  graph: Graph,
  partition: Partition,
  from_giants: [List<Node>],
  start: Int,
  end: Int,
) -> Int {
  var room = small_sort.width
  partition.name_numbers.set.each_in(start, end, name => { room += graph.forward.size_of(name) })

  listed = partition.tangle_members
  (first, last) = (partition.tangles.of(u32(start)), partition.tangles.count_below(end))
  members = listed.items[listed.starts.at(first)..listed.starts.at(last)]
  for member in members {
    room += graph.forward.size_of(member) * Int(partition.renamed.has(member))
  }

  for k, giant in partition.giants {
    if start <= giant.name < end { room += from_giants[k].size }
  }

  room
}

// Writes the rows of the groups whose names are in `start..end`.
simd fn write_batch(
  graph: Graph,
  partition: Partition,
  from_giants: [List<Node>],
  start: Int,
  end: Int,
  edit out: [Node],
) -> Written {
  proved require start >= 0 and start % 64 == 0

  var self_linked = List<Node>(), links = List<Node>(), picked = [u32(0); run_links]
  names = partition.name_numbers.set.list_in(start, end)

  var sizes = List.filled(names.size, u32(0))
  var ends = List.filled(run_links, 0)
  var total: Size = 0
  var done = 0
  while done < names.size {
    if partition.giants.find_where(giant => giant.name == names[done]) is some(k) {
      out[total..total + from_giants[k].size].copy_from(from_giants[k])
      sizes[done] = u32(from_giants[k].size)
      total += from_giants[k].size
      done += 1
      continue
    }

    run = copy_links(graph.forward, partition, names[done..], edit links, edit ends)
    rename(partition, edit links[..ends[run - 1]], edit picked)

    total += sort_rows(
      partition,
      names[done..done + run],
      links,
      ends,
      edit out[total..],
      edit sizes[done..],
      edit self_linked,
    )
    done += run
  }

  Written { sizes, total, self_linked }
}

// Writes a row for each name, from the names that it links to, and returns their total size.
simd fn sort_rows(
  partition: Partition,
  names: [Node],
  links: [Node],
  ends: [Int],
  edit out: [Node],
  edit sizes: [u32],
  edit self_linked: List<Node>,
) -> Size {
  var from: Size = 0, total: Size = 0
  for k, name in names {
    out.prefetch(total + 256)
    (size, has_own) =
      small_sort.sort_distinct(links[from..], ends[k] - from, name, edit out[total..])
    if has_own and not partition.tangles.set.has(name) { self_linked.push(name) }
    sizes[k] = u32(size)
    total += size
    from = ends[k]
  }

  total
}

// Copies the links of the first few groups, and returns how many groups that was. Their ends in
// `links` go in `ends`. It stops before a giant.
simd fn copy_links(
  forward: Rows,
  partition: Partition,
  names: [Node],
  edit links: List<Node>,
  edit ends: [Int],
) -> Int {
  var count: Size = 0
  for k, name in names.first_items(ends.size) {
    if count >= run_links { return k }
    forward.prefetch_ahead(names, k)
    if partition.tangles.set.has(name) {
      listed = partition.tangle_members
      number = partition.tangles.of(name)
      if listed.size_of(number) == 0 { return k }
      for at in listed.starts.at(number)..listed.starts.at(Int(number) + 1) {
        forward.prefetch_ahead(listed.items, at)
        count = forward.copy_row(listed.items[at], edit links, count)
      }
    } else {
      count = forward.copy_row(name, edit links, count)
    }

    ends[k] = count
  }

  min(names.size, ends.size)
}

// Replaces each node with its group's name. The sets are asked first, since they fit in the cache.
// Each loop picks out the positions that the next has to look at, with no branches.
simd fn rename(partition: Partition, edit nodes: [Node], edit picked: [u32; run_links]) {
  (renamed, name_of) = (partition.renamed.words[..], partition.name_of[..])
  for start in 0..nodes.size by run_links {
    edit run = nodes[start..].first_items(run_links)
    var count: Size = 0
    if partition.giants.is_empty() {
      for at, node in run {
        picked[count] = u32(at)
        count += Int(node_set.is_marked(renamed, node))
      }
    } else {
      for at in 0..run.size { picked[at] = u32(at) }
      count = run.size
      for giant in partition.giants {
        (name, members) = (giant.name, giant.nodes.words[..])
        count = keep_if(edit picked[..count], at => {
          is_member = node_set.is_marked(members, run[at])
          run[at] ^= (run[at] ^ name) * u32(is_member)
          not is_member
        })
      }

      count = keep_if(edit picked[..count], at => node_set.is_marked(renamed, run[at]))
    }

    for at in picked[..count] { run[at] = name_of[run[at]] }
  }
}

fn without_gaps(items: [Node], bounds: [Int], written: [Written]) -> (List<Node>, List<Int>) {
  closed = batches.bounds_of(written.map(batch => batch.total))
  var kept = List.filled(closed[written.size], u32(0))
  parallel.parts(
    edit kept,
    closed,
    (k, edit own) => own.copy_from(items[bounds[k]..].first_items(own.size)),
  )
  (kept, closed)
}

// Batch k's rows start at `bounds[k]`.
fn row_starts<S: Start + Plain>(
  names: NodeSet,
  node_count: Size,
  bounds: [Int],
  written: [Written],
) -> Starts {
  size = batches.size_for(node_count)
  var firsts = List.filled(node_count + written.size, S.from_int(0))
  firsts.parallel_chunks(size + 1, (slot, edit own) => {
    k = slot / (size + 1)
    var at = bounds[k], done = 0
    sizes = written[k].sizes[..]
    names.each_in(k * size, k * size + own.size - 1, name => {
      own[name - k * size] = S.from_int(at)
      at += sizes[done]
      done += 1
      own[name - k * size + 1] = S.from_int(at)
    })
  })

  S.pack(firsts)
}
