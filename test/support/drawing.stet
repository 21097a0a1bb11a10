// Short ways to write down links and graphs in tests.
import knots { Graph, Link, Node }

pub fn link(from: Int, to: Int) -> Link { Link { from: u32(from), to: u32(to) } }

pub fn links_of(pairs: [(Node, Node)]) -> List<Link> {
  pairs.map(((from, to)) => Link { from, to })
}

pub fn graph_of(node_count: Int, pairs: [(Node, Node)]) -> Graph {
  Graph.new(node_count, links_of(pairs))
}

// The same links, each leading the other way.
pub fn turned(links: [Link]) -> List<Link> {
  links.map(given => Link { from: given.to, to: given.from })
}

// Each node in `start..end` links to the next, and the last links to the first.
pub fn ring(start: Int, end: Int) -> List<Link> {
  List.filled_by(end - start, k => link(start + k, start + (k + 1) % (end - start)))
}
