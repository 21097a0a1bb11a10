// Splits a graph into islands, which have no links between them in either direction. A group is
// never on two islands, so each island can be searched by itself.
//
// A node's label is a node of its own island that's no higher than itself. So the labels always
// form a forest, whose roots are their own labels.
import parallel
import ./batches
import ./digraph { Graph, Link, Node }
import ./paths { is_graph }
import ./rows { Rows }

part proofs/islands

// Spreading alone could take a round for each node of a long island. After this many, most links
// have the same label at both ends, and it's cheaper to join the others one by one.
const spreading_rounds = 2

pub spec fn labels_agree(links: Rows, labels: [Node]) -> Bool {
  labels.size == links.row_count() and every from, own in labels {
    every to, other in labels {
      if links.leads(from, to) { own == other }
    }
  }
}

// Labels each node with the lowest node of its island.
pub fn label(graph: Graph) -> List<Node> {
  claim never panics
  claim labels_agree(graph.forward, result) and every node, own in result { own <= node }

  var labels = parallel.filled_by(graph.node_count(), node => u32(node))
  for _ in 0..spreading_rounds { labels = shortcut(spread(graph, labels)) }

  spec spread_labels = labels
  seams = find_seams(graph.forward, labels)
  for k, batch in seams {
    invariant is_coarser(labels, spread_labels) and every j in 0..k { are_joined(labels, seams[j]) }

    join_all(batch, edit labels)
  }

  spec joined = labels
  proof links_are_joined(graph.forward, spread_labels, seams, joined)
  while parallel.find_where(labels, label => labels[label] != label) is not none {
    invariant has_same_roots(labels, joined)
    decreases labels.sum(own => Int(own))

    labels = shortcut(labels)
  }

  prove every node, own in labels { own == root_of(labels, node) } by {
    unfold root_of(labels, node) 2
  }

  labels
}

// Gives each node the lowest label among itself and its neighbors.
fn spread(graph: Graph, labels: [Node]) -> List<Node> {
  proved require labels.size == graph.forward.row_count()
  claim result.size == labels.size and every node, own in result { own <= labels[node] }

  var next = parallel.map(labels, label => label)
  next.parallel_chunks(batches.size_for(labels.size), (start, edit own) => {
    lower_labels(graph.forward, labels, start, edit own)
    lower_labels(graph.backward, labels, start, edit own)
  })

  next
}

fn lower_labels(links: Rows, labels: [Node], start: Size, edit own: [Node]) {
  proved require is_batch(links, labels, start, start + own.size)
  claim every k, lowered in own { lowered <= (old own)[k] }

  proof paths.rows_hold_nodes(links, start, start + own.size)
  first = links.starts.at(start)
  far = far_labels(links, labels, start, start + own.size)
  for k, edit lowered in own {
    for at in links.starts.at(start + k)..links.starts.at(start + k + 1) {
      lowered = min(lowered, far[at - first])
    }
  }
}

// Gives each node its label's label, which halves its distance from its root.
fn shortcut(labels: [Node]) -> List<Node> {
  proved require is_forest(labels)
  claim has_same_roots(result, labels)
  claim if any own in labels { labels[own] != own } {
    result.sum(own => Int(own)) < labels.sum(own => Int(own))
  }

  next = parallel.map(labels, label => labels[label])
  proof shortcuts_keep_roots(labels, next)
  next
}

// The two labels of each link whose ends disagree.
fn find_seams(links: Rows, labels: [Node]) -> List<List<Link>> {
  proved require is_graph(links) and labels.size == links.row_count() and is_forest(labels)
  claim every seams in result { are_in(seams, labels) }
  claim every from in 0..labels.size {
    any seams in result { has_seams_of(seams, links, labels, from) }
  }

  found = batches.map(labels.size, (start, end) => seams_in(links, labels, start, end))
  spec size = batches.size_for(labels.size)
  prove every from in 0..labels.size {
    0 <= from / size < found.size and has_seams_of(found[from / size], links, labels, from)
  }

  found
}

fn seams_in(links: Rows, labels: [Node], start: Size, end: Size) -> List<Link> {
  proved require is_batch(links, labels, start, end) and is_forest(labels)
  claim are_in(result, labels)
    and every from in start..end { has_seams_of(result, links, labels, from) }

  proof paths.rows_hold_nodes(links, start, end)
  first = links.starts.at(start)
  far = far_labels(links, labels, start, end)
  var seams = List<Link>()
  for node in start..end {
    for at in links.starts.at(node)..links.starts.at(node + 1) {
      invariant are_in(seams, labels)
        and every from in start..node { has_seams_of(seams, links, labels, from) }
      invariant every done in links.starts.value(node)..at {
        links.items.get(done) is some(to) and has_seam(seams, labels, node, to)
      }

      if far[at - first] != labels[node] {
        seams.push(Link { from: labels[node], to: far[at - first] })
      }
    }
  }

  seams
}

// The label at the far end of each link of the nodes in `start..end`. They're fetched first, in a
// loop with no branches, so their loads overlap.
inline fn far_labels(links: Rows, labels: [Node], start: Size, end: Size) -> List<Node> {
  proved require is_batch(links, labels, start, end)
  claim result.size == links.starts.value(end) - links.starts.value(start)
  claim every k, far in result {
    links.items.get(links.starts.value(start) + k) is some(to) and labels.get(to) == far
  }

  proof paths.rows_hold_nodes(links, start, end)
  links.items[links.starts.at(start)..links.starts.at(end)].map(other => labels[other])
}

fn join_all(seams: [Link], edit labels: [Node]) {
  proved require is_forest(labels) and are_in(seams, labels)
  claim is_coarser(labels, old labels) and are_joined(labels, seams)

  for at, seam in seams {
    if seams.get(at + 16) is some(later) {
      labels.prefetch(later.from)
      labels.prefetch(later.to)
    }

    join(edit labels, seam.from, seam.to)
  }
}

inline fn join(edit labels: [Node], a: Node, b: Node) {
  proved require is_forest(labels) and a < labels.size and b < labels.size
  claim is_coarser(labels, old labels) and root_of(labels, a) == root_of(labels, b)

  root_a = find_root(edit labels, a)
  root_b = find_root(edit labels, b)
  spec apart = labels
  proof root_is_a_root(apart, a)
  proof root_is_a_root(apart, b)
  labels[max(root_a, root_b)] = min(root_a, root_b)
  proof roots_merge(apart, labels, max(root_a, root_b), min(root_a, root_b))
}

// It halves the path as it goes, which keeps later searches short.
inline fn find_root(edit labels: [Node], start: Node) -> Node {
  proved require is_forest(labels) and start < labels.size
  claim has_same_roots(labels, old labels) and result == root_of(labels, start)

  var node = start
  while labels[node] < node {
    invariant has_same_roots(labels, old labels) and node <= start
    invariant root_of(old labels, node) == root_of(old labels, start)
    decreases node

    spec before = labels
    parent = labels[node]
    labels[node] = min(labels[parent], parent)
    proof shortcuts_keep_roots(before, labels)
    node = labels[node]
  }

  node
}
