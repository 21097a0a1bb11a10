// A directed graph that can be walked along its links or against them.
import parallel
import ./batches
import ./link_sort
import ./node_set { NodeSet, Numbering, has_node }
import ./paths { is_graph, is_restricted_row, is_restriction, is_reverse }
import ./rows { RowBatch, Rows }
import ./spool { OutOfRange, Side, Spool, are_rows_of, key_of, value_of }

// Nodes are numbered from 0.
pub type Node = u32

// A count of nodes has to fit in a u32 too.
pub const max_nodes = 0xffff_ffff

pub data Link { from: Node, to: Node }

pub type GraphError = bad_node_count(Int) | unknown_node(UnknownNode)

// The link at this position in the list has an end that isn't in the graph.
pub data UnknownNode { position: Int, node: Node }

GraphError is Shown {
  fn text(self) -> Text {
    match self {
      :bad_node_count(count) => "a graph has from 0 to {max_nodes} nodes, and not {count}"
      :unknown_node(bad) => "link {bad.position} names node {bad.node}, which isn't in the graph"
    }
  }
}

pub type Graph { internal readonly forward: Rows, internal readonly backward: Rows }
  claim is_graph(@forward) and is_graph(@backward) and is_reverse(@forward, @backward)

pub spec fn Graph.has_link(self, from: Int, to: Int) -> Bool { @forward.leads(from, to) }

// Each of a walk's nodes links to the next.
pub spec data Walk { nodes: List<Int> }

pub spec fn Graph.has_walk(self, walk: Walk, from: Int, to: Int) -> Bool {
  walk.nodes.first() == from
    and walk.nodes.last() == to
    and every k in 1..walk.nodes.size { @has_link(walk.nodes[k - 1], walk.nodes[k]) }
}

pub spec fn Graph.reaches(self, from: Int, to: Int) -> Bool {
  opaque
  any walk: Walk { @has_walk(walk, from, to) }
}

// Builds the graph of the nodes in `0..node_count`, on all cores. Links may come in any order, be
// repeated, or lead from a node to itself. If several are bad, the failure names the first.
pub fn Graph.new(node_count: Int, links: [Link]) -> Graph fails GraphError {
  claim never panics
  claim terminates

  // It's refused exactly when it's bad.
  claim succeeds
    == (0 <= node_count <= max_nodes
      and every link in links { link.from < node_count and link.to < node_count })

  // The failure names the bad count, or else the first bad end.
  claim if fails :bad_node_count(count) { count == node_count and not 0 <= count <= max_nodes }
  claim if fails :unknown_node(bad) {
    0 <= node_count <= max_nodes
      and links.get(bad.position) is some(link)
      and bad.node >= node_count
      and bad.node == (if link.from >= node_count { link.from } else { link.to })
      and every earlier in links[..bad.position] {
        earlier.from < node_count and earlier.to < node_count
      }
  }

  // It has every link that it was given, both ways and in order, and no others.
  claim if succeeds {
    result.node_count() == node_count and result.link_count() == links.size
  }

  claim if succeeds {
    every node in 0..node_count {
      result.targets(u32(node)) returns _ and result.sources(u32(node)) returns _
    }
  }

  claim if succeeds {
    every node in 0..node_count {
      result.targets(u32(node)) == links.filter(link => link.from == node).map(link => link.to)
        and result.sources(u32(node))
          == links.filter(link => link.to == node).map(link => link.from)
    }
  }

  claim if succeeds {
    every from: Int {
      every to: Int {
        result.has_link(from, to) == any link in links { link.from == from and link.to == to }
      }
    }
  }

  if not 0 <= node_count <= max_nodes { fail :bad_node_count(node_count) }

  // The links are checked as they're sorted, to save reading them all once more.
  both_ways(node_count, links) catch _ { fail first_unknown(node_count, links) }
}

fn both_ways(node_count: Size, links: [Link]) -> Graph fails OutOfRange {
  proved require node_count <= max_nodes
  claim succeeds == every link in links { link.from < node_count and link.to < node_count }
  claim if succeeds {
    are_rows_of(result.forward, links, :from, node_count)
      and are_rows_of(result.backward, links, :to, node_count)
  }

  claim if succeeds {
    every from: Int {
      every to: Int {
        result.has_link(from, to) == any link in links { link.from == from and link.to == to }
      }
    }
  }

  var spool = Spool.new()
  forward = link_sort.rows_of(links, :from, node_count, node_count, edit spool)
  backward = link_sort.rows_of(links, :to, node_count, node_count, edit spool)
  proof rows_have_links(forward, links, :from, node_count)
  proof rows_have_links(backward, links, :to, node_count)
  Graph { forward, backward }
}

proof fn rows_have_links(rows: Rows, links: [Link], side: Side, node_count: Int) {
  require are_rows_of(rows, links, side, node_count) and spool.keys_below(links, side, node_count)
  claim every key: Int {
    every value: Int {
      rows.leads(key, value)
        == any link in links { key_of(link, side) == key and value_of(link, side) == value }
    }
  }
}

fn first_unknown(node_count: Int, links: [Link]) -> GraphError {
  proved require any link in links { max(link.from, link.to) >= node_count }

  position = parallel.find_where(links, link => max(link.from, link.to) >= node_count)
    else panic("a link was refused")
  link = links[position]
  :unknown_node(UnknownNode {
    position,
    node: if link.from >= node_count { link.from } else { link.to },
  })
}

pub fn Graph.node_count(self) -> Size { @forward.count() }

pub fn Graph.link_count(self) -> Size { @forward.items.size }

// The nodes that a node links to, in the order that the links were given.
pub inline fn Graph.targets(self, node: Node) -> [Node] { @forward.row(node) }

// The nodes that link to a node, in the order that the links were given.
pub inline fn Graph.sources(self, node: Node) -> [Node] { @backward.row(node) }

// The node that each link leaves.
internal fn Graph.all_sources(self) -> [Node] {
  claim never panics
  claim every source in result { source < @forward.row_count() }

  if @node_count() == 0 { return [] }
  proof paths.rows_hold_nodes(@backward, 0, @node_count())
  @backward.items[@backward.starts.at(0)..@backward.starts.at(@node_count())]
}

// The graph of just these nodes, numbered from 0 in the same order. `listed` is `nodes.list()`.
internal fn Graph.restricted_to(self, nodes: NodeSet, listed: [Node]) -> Graph {
  proved require nodes.is_over(@node_count()) and nodes.is_listed_in(listed)
  claim never panics
  claim is_restriction(result.forward, @forward, listed)

  numbering = Numbering(nodes)
  Graph {
    forward: restrict(@forward, numbering, listed),
    backward: restrict(@backward, numbering, listed),
  }
}

fn restrict(links: Rows, numbering: Numbering, listed: [Node]) -> Rows {
  proved require is_graph(links) and numbering.set.is_over(links.row_count())
  proved require numbering.set.is_listed_in(listed) and listed.size <= max_nodes
  claim is_graph(result) and is_restriction(result, links, listed)

  built =
    batches.map(listed.size, (start, end) => restrict_batch(links, numbering, listed, start, end))
  Rows.join(listed.size, built)
}

fn restrict_batch(
  links: Rows,
  numbering: Numbering,
  listed: [Node],
  start: Size,
  end: Size,
) -> RowBatch {
  proved require is_graph(links) and numbering.set.is_over(links.row_count())
  proved require numbering.set.is_listed_in(listed) and start <= end <= listed.size
  claim result.spans(start, end)
  claim every row in start..end {
    is_restricted_row(result.listed(row), links, listed, listed[row])
  }

  var batch = RowBatch { first: start }
  batch.ends.reserve(end - start)
  for row in start..end {
    invariant every done in start..row {
      is_restricted_row(batch.listed(done), links, listed, listed[done])
    }

    spec before = batch
    links.prefetch_ahead(listed, row)
    prove every target in links.listed(listed[row]) { links.leads(listed[row], target) }
    add_numbers(numbering, links.row(listed[row]), edit batch.items)
    batch.end_row()
    proof rows.row_is_added(before, batch)
  }

  batch
}

// Adds the numbers of those nodes that have one.
inline fn add_numbers(numbering: Numbering, nodes: [Node], edit numbers: List<u32>) {
  proved require node_set.covers(numbering.set.words, nodes)
  claim (old numbers).is_prefix_of(numbers)
  claim every number: Int {
    has_node(numbers[old numbers.size..], number)
      == any node in nodes { numbering.gives(node, number) }
  }

  for node in nodes {
    if numbering.set.has(node) { numbers.push(numbering.of(node)) }
  }
}
