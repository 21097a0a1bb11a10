// Graphs of any size for tests and timing. Each shape is hard for a different step. For graphs that
// also have a width or a share to vary, see families.stet.
import knots { Link }
import random
import ./drawing { link, ring }

// A heavy shape is there for the rules on memory, and is too slow for every test to try.
pub table Shape | is_heavy: Bool {
  web           | false  // One giant knot, with hubs, and thin fringes that lead in and out.
  dense         | false  // Eight random links from each node.
  sparse        | false  // So few random links that a giant knot barely forms.
  crumbs        | false  // Small knots, in small islands.
  ladder        | false  // Small knots, each of which leads to the next.
  layers        | false  // No cycles at all.
  ring          | false  // One cycle through every node.
  chain         | false  // One path through every node.
  grid          | false  // Two-way streets, where the giant knot is wide and far across.
  twins         | false  // Two giant knots, of which one leads to the other.
  star          | false  // A hub in a knot with half of the nodes, which links to a path of the rest.
  decoy         | false  // A giant knot, beside a hub in a tiny knot that makes a bad pivot.
  crawl         | false  // Pages in order, which mostly link within their own site.
  social        | false  // Followers of a few huge hubs, with nodes and links in no order.
  deps          | false  // Dependencies on older nodes, apart from the links that close small knots.
  roads         | false  // Streets between neighbors, of which some are missing and some one-way.
  recent        | true  // No cycles, and ten random links from each node to the thousand before it.
  band          | true  // A ring, where each node links to the next ten.
  into          | true  // A giant knot around node 1, and ten links from node 0 to each member.
  forks         | true  // The same with two knots, so that node 0's links have to be sorted.
  out_of        | true  // Those links turned round.
  spray         | true  // No cycles, and ten links for each node, which all lead from node 0.
  drain         | true  // Those links turned round.
  clumps        | true  // Nine knots that are just too small to be giants, with ten links a node.
}

pub type LightShape = Shape where not it.is_heavy

pub const light: List<Shape> = Shape.all.filter(shape => not shape.is_heavy)

// The shapes with these names, or the usual ones if there are no names. It's none if one is
// unknown.
pub fn named(names: [Text], usual: [Shape]) -> List<Shape>? {
  if names.is_empty() { return usual }

  var found = List<Shape>()
  for name in names { found.push(try Shape.from_name(name)) }
  found
}

// The shape's links, with its nodes numbered in a random order.
pub fn Shape.shuffled_links(self, node_count: Size, seed: Int) -> List<Link> {
  shuffled(node_count, @links(node_count, seed), seed)
}

// The same graph, with its nodes numbered in a random order.
pub fn shuffled(node_count: Size, take links: List<Link>, seed: Int) -> List<Link> {
  var rng = random.stream(seed, 1), numbers = List.filled_by(node_count, node => u32(node))
  rng.shuffle(edit numbers)
  for edit link in links {
    link = Link { from: numbers[link.from], to: numbers[link.to] }
  }

  links
}

// The shape's links, with its nodes numbered in the order that they're laid out.
pub fn Shape.links(self, node_count: Size, seed: Int) -> List<Link> {
  require node_count >= if self is :clumps { 18 } else { 4 }

  var sketch = Sketch { links: [], rng: random.new(seed) }
  half = node_count / 2
  match self {
    :web => sketch.add_web(node_count)
    :dense => sketch.add_random(0, node_count, 8 * node_count)
    :sparse => sketch.add_random(0, node_count, node_count + node_count / 4)
    :crumbs => sketch.add_small_knots(node_count, 0.6)
    :ladder => sketch.add_small_knots(node_count, 1.0)
    :layers => for node in 1..node_count {
      for _ in 0..4 { sketch.add(node, sketch.rng.below(node)) }
    }
    :ring => sketch.add_ring(0, node_count)
    :chain => for node in 1..node_count { sketch.add(node - 1, node) }
    :grid => sketch.add_grid(node_count)
    :twins => {
      sketch.add_random(0, half, 6 * half)
      sketch.add_random(half, node_count, 6 * half)
      for node in 0..half by 16 { sketch.add(node, half + node) }
    }
    :star => for node in 1..node_count {
      sketch.add(0, node)
      if node < half { sketch.add(node, 0) } else { sketch.add(node - 1, node) }
    }
    :decoy => {
      sketch.add_random(2, node_count, 6 * node_count)
      for _ in 0..100 { sketch.add_both_ways(0, 1) }
      sketch.add(1, half)
    }
    :crawl => sketch.add_crawl(node_count)
    :social => sketch.add_followers(node_count)
    :deps => sketch.add_dependencies(node_count)
    :roads => sketch.add_roads(node_count)
    :recent => for node in 1..node_count {
      for _ in 0..10 {
        sketch.add(node, node - 1 - sketch.rng.below(min(node, 1000)))
      }
    }
    :band => for node in 0..node_count {
      for step in 1..=10 { sketch.add(node, (node + step) % node_count) }
    }
    :into => for node in 1..node_count {
      if node > 1 { sketch.add_both_ways(1, node) }
      sketch.links.grow_by(10, link(0, node))
    }
    :forks | :out_of => for node in 3..node_count {
      sketch.add_both_ways(1 + node % 2, node)
      sketch.links.grow_by(10, if self is :forks { link(0, node) } else { link(node, 0) })
    }
    :spray | :drain => for _ in 0..10 * node_count {
      other = 1 + sketch.rng.below(node_count - 1)
      if self is :spray { sketch.add(0, other) } else { sketch.add(other, 0) }
    }
    :clumps => for node in 0..node_count {
      for _ in 0..10 {
        sketch.add(node, 9 * sketch.rng.below(node_count / 9 - 1) + node % 9)
      }
    }
  }

  sketch.links
}

type Sketch { links: List<Link>, rng: random.Rng }

fn Sketch.add(edit self, from: Int, to: Int) { @links.push(link(from, to)) }

fn Sketch.add_both_ways(edit self, from: Int, to: Int) {
  @add(from, to)
  @add(to, from)
}

fn Sketch.add_random(edit self, start: Int, end: Int, link_count: Int) {
  for _ in 0..link_count {
    @add(start + @rng.below(end - start), start + @rng.below(end - start))
  }
}

// Half of the nodes link to each other, most of all to the first few. The others are small knots
// and lone nodes, which lead into that half or hang from it.
fn Sketch.add_web(edit self, node_count: Int) {
  half = node_count / 2
  for _ in 0..7 * node_count { @add(@rng.below(half), @rng.below(1 + @rng.below(half))) }

  var start = half
  while start < node_count {
    end = min(start + if @rng.chance(0.1) { 2 + @rng.below(5) } else { 1 }, node_count)
    if end - start > 1 { @add_ring(start, end) }
    leads_in = @rng.chance(0.5)
    for _ in 0..2 {
      other = @rng.below(half)
      if leads_in { @add(start, other) } else { @add(other, start) }
    }

    start = end
  }
}

// Rings of up to 12 nodes with a chord each. A ring of one is a node that links to itself.
fn Sketch.add_small_knots(edit self, node_count: Int, chance_of_bridge: F64) {
  var start = 0
  while start < node_count {
    end = min(start + 1 + @rng.below(12), node_count)
    @add_ring(start, end)
    @add_random(start, end, 1)
    if start > 0 and @rng.chance(chance_of_bridge) { @add(start - 1, start) }
    start = end
  }
}

fn Sketch.add_ring(edit self, start: Int, end: Int) { @links.append(ring(start, end)) }

fn Sketch.add_grid(edit self, node_count: Int) {
  width = node_count.isqrt()
  for node in 0..node_count {
    for step in [1, width] {
      if node + step >= node_count or (step == 1 and (node + 1) % width == 0) { continue }
      @add_both_ways(node, node + step)
    }
  }
}

// A number below `limit`. Each of the `draws` makes low numbers likelier.
fn Sketch.skewed(edit self, limit: Int, draws: Int) -> Int {
  var number = limit - 1
  for _ in 0..draws { number = @rng.below(number + 1) }
  number
}

// A fifth of the pages link nowhere, and some of the small sites never link to another.
fn Sketch.add_crawl(edit self, node_count: Int) {
  var start = 0
  while start < node_count {
    size = min(1 + @skewed(2000, 4), node_count - start)
    chance_of_leaving = if size < 100 and @rng.chance(0.6) { 0.0 } else { 0.15 }
    for page in start..start + size {
      if @rng.chance(0.2) { continue }
      for _ in 0..1 + @skewed(37, 2) {
        is_leaving = @rng.chance(chance_of_leaving)
        @add(page, if is_leaving { @rng.below(node_count) } else { start + @skewed(size, 2) })
      }
    }

    start += size
  }
}

// A tenth of the links go to a few hubs. A quarter of the nodes have no followers.
fn Sketch.add_followers(edit self, node_count: Int) {
  var by_fame = List.filled_by(node_count, node => node)
  @rng.shuffle(edit by_fame)
  for _ in 0..10 * node_count {
    followed = @skewed(node_count - node_count / 4, if @rng.chance(0.1) { 20 } else { 3 })
    @add(by_fame[@skewed(node_count, 2)], by_fame[followed])
  }
}

// Half of the links are to recent nodes. A knot is a ring of two to six nodes in a row.
fn Sketch.add_dependencies(edit self, node_count: Int) {
  var start = 1
  while start < node_count {
    end = min(start + if @rng.chance(0.06) { 2 + @rng.below(5) } else { 1 }, node_count)
    for node in start..end {
      for _ in 0..1 + @rng.below(9) - Int(end - start > 1) {
        @add(node, start - 1 - @rng.below(if @rng.chance(0.5) { min(start, 1000) } else { start }))
      }
    }

    if end - start > 1 { @add_ring(start, end) }
    start = end
  }
}

fn Sketch.add_roads(edit self, node_count: Int) {
  width = node_count.isqrt()
  for node in 0..node_count {
    for step in [1, width] {
      if node + step >= node_count or (step == 1 and (node + 1) % width == 0) { continue }
      if @rng.chance(0.32) { continue }
      ways = @rng.below(9)
      if ways != 0 { @add(node, node + step) }
      if ways != 1 { @add(node + step, node) }
    }
  }
}
