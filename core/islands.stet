// Splits the living nodes into islands, which have no links between them in either direction. A
// group is never on two islands, so each island can be searched by itself.
//
// A node's label is a node of its own island that's no higher than itself. So the labels always
// form a forest, whose roots are their own labels.
import parallel
import ./batches
import ./digraph { Graph, Node, no_node }
import ./node_set { NodeSet }
import ./scatter { Pair }

// Spreading alone could take a round for each node of a long island. After this many, most links
// have the same label at both ends, and it's cheaper to join the others one by one.
const spreading_rounds = 3

// Labels each living node with the lowest node of its island, and the others with `no_node`.
pub fn label(graph: Graph, living: NodeSet) -> List<Node> {
  var labels = parallel.filled_by(graph.node_count(), node => {
    if living.has(u32(node)) { u32(node) } else { no_node }
  })

  var next = parallel.filled_by(graph.node_count(), _ => no_node)
  for _ in 0..spreading_rounds {
    living.assign(edit next, node => labels[lowest_label_near(graph, labels, node)])
    swap(edit labels, edit next)
  }

  for seams in find_seams(graph, living, labels) {
    for seam in seams { join(edit labels, seam.key, seam.value) }
  }

  // Each round halves every node's distance from its root.
  while living.sum(node => Int(labels[labels[node]] != labels[node])) > 0 {
    living.assign(edit next, node => labels[labels[node]])
    swap(edit labels, edit next)
  }

  labels
}

// A neighbor that isn't living has the highest label of all, so it needs no test.
inline fn lowest_label_near(graph: Graph, labels: [Node], node: Node) -> Node {
  var lowest = labels[node]
  for target in graph.targets(node) { lowest = min(lowest, labels[target]) }
  for source in graph.sources(node) { lowest = min(lowest, labels[source]) }
  lowest
}

// The two labels of each link whose living ends disagree.
fn find_seams(graph: Graph, living: NodeSet, labels: [Node]) -> List<List<Pair>> {
  batches.map(graph.node_count(), (start, end) => {
    var seams = List<Pair>()
    living.each_in(start, end, node => {
      for target in graph.targets(node) {
        other = labels[target]
        if other != labels[node] and other != no_node {
          seams.push(Pair { key: labels[node], value: other })
        }
      }
    })

    seams
  })
}

inline fn join(edit labels: [Node], a: Node, b: Node) {
  root_a = find_root(edit labels, a)
  root_b = find_root(edit labels, b)
  labels[max(root_a, root_b)] = min(root_a, root_b)
}

// It halves the path as it goes, which keeps later searches short.
inline fn find_root(edit labels: [Node], start: Node) -> Node {
  var node = start
  while labels[node] != node {
    labels[node] = labels[labels[node]]
    node = labels[node]
  }

  node
}
