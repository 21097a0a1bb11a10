// Families of graphs that are built to sit on a threshold, where the package changes how it works.
//
// A family has a graph for each size, which sets a width, a length or a share. The thresholds are
// all powers of two, so trying the sizes around every power meets them, even if they're tuned
// again.
import knots { Link }
import ./drawing { link }

pub type Family =
  | tube    // A ring of levels that are each this wide, so a search stays at one width.
  | beads   // The same with a lone node between levels, so a search keeps changing its width.
  | hubs    // A ring, in which one node in this many repeats its link that many times.
  | funnel  // Levels that shrink by one part in this many, so each trim gains just that share.
  | knots   // A line of knots, each of which has one part in this many of the nodes that are left.
  | combs   // Interleaved rings, so that each spans this many nodes for each member.
  | rings   // The same, where each ring also links to the one before at every node.
  | leaps   // A falling path, where one node in this many links back up that far, in a cycle.
  | fans    // No cycles, and one node in this many has that many links, which rise and then fall.
  | tails   // Half lead through one node to one in this many of the rest, and on to a long path.

// Each power of two up to a quarter of the nodes, and the numbers beside it.
pub fn sizes(node_count: Size) -> List<Size> {
  var found = Set<Size>(), power = 2
  while power <= node_count / 4 {
    for size in [power - 1, power, power + 1] { found.add(size) }
    power *= 2
  }

  found.keys()
}

pub fn Family.links(self, node_count: Size, size: Size) -> List<Link> {
  require 1 <= size <= node_count / 2

  var links = List<Link>()
  match self {
    :tube => for node in 0..node_count {
      for step in [size, size + 1] { links.push(link(node, (node + step) % node_count)) }
    }
    :beads => for lone in 0..node_count - size - 1 by size + 1 {
      next = if lone + 2 * (size + 1) < node_count { lone + size + 1 } else { 0 }
      for node in lone + 1..=lone + size { links.extend([link(lone, node), link(node, next)]) }
    }
    :hubs => for node in 0..node_count {
      links.grow_by(if node % size == 0 { size } else { 1 }, link(node, (node + 1) % node_count))
    }
    :funnel => each_share(node_count, size, (start, end) => {
      for node in start..end {
        links.push(link(node, if end < node_count { end } else { start }))
        if start > 0 { links.push(link(start - 1, node)) }
      }
    })
    :knots => each_share(node_count, size, (start, end) => {
      for node in start..end { links.extend([link(start, node), link(node, start)]) }
      if start > 0 { links.push(link(start - 1, start)) }
    })
    :combs | :rings => for node in 0..node_count {
      links.push(link(node, if node + size < node_count { node + size } else { node % size }))
      if self is :rings and node % size != 0 { links.push(link(node, node - 1)) }
    }
    :leaps => for node in 1..node_count {
      links.push(link(node, node - 1))
      if node % (size + 1) == size { links.push(link(node - size, node)) }
    }
    :fans => for node in 0..node_count - size by size {
      for k in 0..size {
        links.push(link(node, node + 1 + min(2 * k, 2 * (size - k) - 1)))
      }
    }
    :tails => {
      waist = node_count / 2
      tail = min(waist + 1 + waist / size, node_count - 1)
      for node in 1..waist { links.extend([link(0, node), link(node, waist)]) }
      for node in waist + 1..tail { links.extend([link(waist, node), link(node, tail)]) }
      for node in tail + 1..node_count { links.push(link(node - 1, node)) }
    }
  }

  links
}

// Cuts the nodes into runs, each of which has one part in `share` of those that are left.
fn each_share(node_count: Size, share: Size, visit: fn(Int, Int)) {
  var start = 0
  while start < node_count {
    end = start + (node_count - start).ceil_div(share)
    visit(start, end)
    start = end
  }
}
