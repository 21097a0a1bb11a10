// Splits a graph into islands, which have no links between them in either direction. A group is
// never on two islands, so each island can be searched by itself.
//
// A node's label is a node of its own island that's no higher than itself. So the labels always
// form a forest, whose roots are their own labels.
import parallel
import ./batches
import ./digraph { Graph, Link, Node }
import ./rows { Rows }

// Spreading alone could take a round for each node of a long island. After this many, most links
// have the same label at both ends, and it's cheaper to join the others one by one.
const spreading_rounds = 2

// Labels each node with the lowest node of its island.
pub fn label(graph: Graph) -> List<Node> {
  var labels = parallel.filled_by(graph.node_count(), node => u32(node))
  for _ in 0..spreading_rounds { labels = shortcut(spread(graph, labels)) }

  for seams in find_seams(graph.forward, labels) {
    for at, seam in seams {
      if seams.get(at + 16) is some(later) {
        labels.prefetch(later.from)
        labels.prefetch(later.to)
      }

      join(edit labels, seam.from, seam.to)
    }
  }

  while parallel.find_where(labels, label => labels[label] != label) is not none {
    labels = shortcut(labels)
  }

  labels
}

// Gives each node the lowest label among itself and its neighbors.
fn spread(graph: Graph, labels: [Node]) -> List<Node> {
  var next = parallel.map(labels, label => label)
  next.parallel_chunks(batches.size_for(labels.size), (start, edit own) => {
    lower_labels(graph.forward, labels, start, edit own)
    lower_labels(graph.backward, labels, start, edit own)
  })

  next
}

fn lower_labels(links: Rows, labels: [Node], start: Int, edit own: [Node]) {
  each_far_label(links, labels, start, start + own.size, (node, label) => {
    own[node - start] = min(own[node - start], label)
  })
}

// Gives each node its label's label, which halves its distance from its root.
fn shortcut(labels: [Node]) -> List<Node> { parallel.map(labels, label => labels[label]) }

// The two labels of each link whose ends disagree.
fn find_seams(links: Rows, labels: [Node]) -> List<List<Link>> {
  batches.map(labels.size, (start, end) => {
    var seams = List<Link>()
    each_far_label(links, labels, start, end, (node, label) => {
      if label != labels[node] { seams.push(Link { from: labels[node], to: label }) }
    })

    seams
  })
}

// Calls `visit(node, label)` with the label at the far end of each link of the nodes in
// `start..end`. The labels are fetched first, in a loop with no branches, so their loads overlap.
inline fn each_far_label(links: Rows, labels: [Node], start: Int, end: Int, visit: fn(Int, Node)) {
  first = links.starts.at(start)
  far_labels = links.items[first..links.starts.at(end)].map(other => labels[other])
  for node in start..end {
    for at in links.starts.at(node)..links.starts.at(node + 1) {
      visit(node, far_labels[at - first])
    }
  }
}

inline fn join(edit labels: [Node], a: Node, b: Node) {
  root_a = find_root(edit labels, a)
  root_b = find_root(edit labels, b)
  labels[max(root_a, root_b)] = min(root_a, root_b)
}

// It halves the path as it goes, which keeps later searches short.
inline fn find_root(edit labels: [Node], start: Node) -> Node {
  var node = start
  while labels[node] != node {
    labels[node] = labels[labels[node]]
    node = labels[node]
  }

  node
}
