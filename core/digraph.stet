// A directed graph that can be walked along its links or against them.
import parallel
import ./link_sort
import ./node_set { NodeSet, Numbering }
import ./rows { Rows }
import ./spool { KeyOutOfRange, Spool, are_rows_of }

// Nodes are numbered from 0.
pub type Node = u32

// A count of nodes has to fit in a u32 too.
pub const max_nodes = 0xffff_ffff

pub data Link { from: Node, to: Node }

pub type GraphError = bad_node_count(Int) | unknown_node(UnknownNode)

// The link at this position in the list has an end that isn't in the graph.
pub data UnknownNode { position: Int, node: Node }

GraphError is Shown {
  fn text(self) -> Text {
    match self {
      :bad_node_count(count) => "a graph has from 0 to {max_nodes} nodes, and not {count}"
      :unknown_node(bad) => "link {bad.position} names node {bad.node}, which isn't in the graph"
    }
  }
}

pub type Graph { internal readonly forward: Rows, internal readonly backward: Rows }

// Each node's rows have the far ends of all of its links, in order, and nothing else.
internal spec fn Graph.holds(self, node_count: Int, links: [Link]) -> Bool {
  are_rows_of(@forward, links, :from, node_count) and are_rows_of(@backward, links, :to, node_count)
}

// Builds the graph of the nodes in `0..node_count`, on all cores. Links may come in any order, be
// repeated, or lead from a node to itself. If several are bad, the failure names the first.
pub fn Graph.new(node_count: Int, links: [Link]) -> Graph fails GraphError {
  claim succeeds
    == (0 <= node_count <= max_nodes
      and every link in links { link.from < node_count and link.to < node_count })
  claim if succeeds { result.holds(node_count, links) }

  if not 0 <= node_count <= max_nodes { fail :bad_node_count(node_count) }

  // The links are checked as they're sorted, to save reading them all once more.
  both_ways(node_count, links) catch _ { fail first_unknown(node_count, links) }
}

fn both_ways(node_count: Size, links: [Link]) -> Graph fails KeyOutOfRange {
  claim succeeds == every link in links { link.from < node_count and link.to < node_count }
  claim if succeeds { result.holds(node_count, links) }

  var spool = Spool.new()
  forward = link_sort.rows_of(links, :from, node_count, node_count, edit spool)
  backward = link_sort.rows_of(links, :to, node_count, node_count, edit spool)
  Graph { forward, backward }
}

fn first_unknown(node_count: Int, links: [Link]) -> GraphError {
  position = parallel.find_where(links, link => max(link.from, link.to) >= node_count)
    else panic("a link was refused")
  link = links[position]
  :unknown_node(UnknownNode {
    position,
    node: if link.from >= node_count { link.from } else { link.to },
  })
}

pub fn Graph.node_count(self) -> Size { @forward.count() }

pub fn Graph.link_count(self) -> Size { @forward.items.size }

// The nodes that a node links to, in the order that the links were given.
pub inline fn Graph.targets(self, node: Node) -> [Node] { @forward.row(node) }

// The nodes that link to a node, in the order that the links were given.
pub inline fn Graph.sources(self, node: Node) -> [Node] { @backward.row(node) }

// The graph of just these nodes, numbered from 0 in the same order. `listed` is `nodes.list()`.
internal fn Graph.restricted_to(self, nodes: NodeSet, listed: [Node]) -> Graph {
  Graph { forward: restrict(@forward, nodes, listed), backward: restrict(@backward, nodes, listed) }
}

fn restrict(links: Rows, nodes: NodeSet, listed: [Node]) -> Rows {
  numbering = Numbering(nodes)
  Rows.build(listed.size, (row, edit kept) => {
    links.prefetch_ahead(listed, row)
    for other in links.row(listed[row]) {
      if nodes.has(other) { kept.push(numbering.of(other)) }
    }
  })
}
