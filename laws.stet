// The package's main rules, as claims. This file has no "pub module" line, so users can't import
// it.
//
// The claims are on a function of plain links, so that they cover building the graph too. They're
// only tested, since the steps were written for speed and have no proofs yet.
import ./knots { Graph, Groups, Link, Node }

// Testing a claim tries every pair of nodes, so the graphs are small.
const node_count = 8

pub type SmallLink = Link where it.from < node_count and it.to < node_count

// The nodes that are at most `steps` links from a start.
spec fn nodes_within(links: [SmallLink], start: Int, steps: Int) -> [Int] {
  if steps <= 0 { return [start] }
  nearer = nodes_within(links, start, steps - 1)
  range_list(0, node_count).filter(node => {
    nearer.has(node) or links.any(link => link.to == node and nearer.has(link.from))
  })
}

spec fn reaches(links: [SmallLink], from: Int, to: Int) -> Bool {
  nodes_within(links, from, node_count).has(to)
}

pub fn groups_of(links: [SmallLink]) -> Groups {
  tested claim succeeds

  // Two nodes share a group exactly when each can reach the other.
  tested claim if succeeds {
    every a in 0..node_count {
      every b in 0..a {
        (result.group_of(u32(a)) == result.group_of(u32(b)))
          == (reaches(links, a, b) and reaches(links, b, a))
      }
    }
  }

  // A group's name is in the group, and no member is lower.
  tested claim if succeeds {
    every node in 0..node_count {
      name = result.group_of(u32(node))
      name <= node and result.group_of(name) == name
    }
  }

  // Nobody is sent to break a cycle that isn't there.
  tested claim if succeeds {
    every name in result.knots() {
      cycle = result.cycle(name)
      cycle.size > 0 and every k, from in cycle {
        links.any(link => link.from == from and link.to == cycle[(k + 1) % cycle.size])
      }
    }
  }

  // A link between groups is listed once, and there's no way back along it.
  tested claim if succeeds {
    every name in result.names() {
      every target in result.targets(name) {
        result.targets(name).count(other => other == target) == 1
          and reaches(links, name, target)
          and not reaches(links, target, name)
      }
    }
  }

  Groups.of(Graph.new(node_count, links))
}
