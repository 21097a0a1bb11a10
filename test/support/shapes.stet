// Graphs of any size for tests and timing. Each shape is hard for a different step.
import knots { Link }
import random
import ./drawing { link }

pub type Shape =
  | web     // One giant knot, with hubs, and thin fringes that lead in and out.
  | dense   // Eight random links from each node.
  | sparse  // So few random links that a giant knot barely forms.
  | crumbs  // Small knots, in small islands.
  | ladder  // Small knots, each of which leads to the next.
  | layers  // No cycles at all.
  | ring    // One cycle through every node.
  | chain   // One path through every node.
  | grid    // Two-way streets, where the giant knot is wide and far across.
  | twins   // Two giant knots, of which one leads to the other.
  | star    // One hub, which shares a knot with half of the nodes and links to a path of the rest.
  | decoy   // A giant knot, beside a hub in a tiny knot that makes a bad pivot.
  | crawl   // Pages in order, which mostly link within their own site.
  | social  // Followers of a few huge hubs, with nodes and links in no order.
  | deps    // Dependencies on older nodes, apart from the links that close small knots.
  | roads   // Streets between neighbors, of which some are missing and some one-way.

// The shapes with these names, or all of them if there are no names. It's none if one is unknown.
pub fn named(names: [Text]) -> List<Shape>? {
  if names.is_empty() { return Shape.all.list() }

  var found = List<Shape>()
  for name in names { found.push(try Shape.from_name(name)) }
  found
}

// The shape's links, with its nodes numbered in a random order.
pub fn Shape.shuffled_links(self, node_count: Size, seed: Int) -> List<Link> {
  shuffled(node_count, @links(node_count, seed), seed)
}

// The same graph, with its nodes numbered in a random order.
pub fn shuffled(node_count: Size, take links: List<Link>, seed: Int) -> List<Link> {
  var rng = random.stream(seed, 1), numbers = List.filled_by(node_count, node => u32(node))
  rng.shuffle(edit numbers)
  for edit link in links {
    link = Link { from: numbers[link.from], to: numbers[link.to] }
  }

  links
}

// The shape's links, with its nodes numbered in the order that they're laid out.
pub fn Shape.links(self, node_count: Size, seed: Int) -> List<Link> {
  require node_count >= 4

  var sketch = Sketch { links: [], rng: random.new(seed) }
  half = node_count / 2
  match self {
    :web => sketch.add_web(node_count)
    :dense => sketch.add_random(0, node_count, 8 * node_count)
    :sparse => sketch.add_random(0, node_count, node_count + node_count / 4)
    :crumbs => sketch.add_small_knots(node_count, 0.6)
    :ladder => sketch.add_small_knots(node_count, 1.0)
    :layers => for node in 1..node_count {
      for _ in 0..4 { sketch.add(node, sketch.rng.below(node)) }
    }
    :ring => for node in 0..node_count { sketch.add(node, (node + 1) % node_count) }
    :chain => for node in 1..node_count { sketch.add(node - 1, node) }
    :grid => sketch.add_grid(node_count)
    :twins => {
      sketch.add_random(0, half, 6 * half)
      sketch.add_random(half, node_count, 6 * half)
      for node in 0..half by 16 { sketch.add(node, half + node) }
    }
    :star => for node in 1..node_count {
      sketch.add(0, node)
      if node < half { sketch.add(node, 0) } else { sketch.add(node - 1, node) }
    }
    :decoy => {
      sketch.add_random(2, node_count, 6 * node_count)
      for _ in 0..100 {
        sketch.add(0, 1)
        sketch.add(1, 0)
      }

      sketch.add(1, half)
    }
    :crawl => sketch.add_crawl(node_count)
    :social => sketch.add_followers(node_count)
    :deps => sketch.add_dependencies(node_count)
    :roads => sketch.add_roads(node_count)
  }

  sketch.links
}

type Sketch { links: List<Link>, rng: random.Rng }

fn Sketch.add(edit self, from: Int, to: Int) { @links.push(link(from, to)) }

fn Sketch.add_random(edit self, start: Int, end: Int, link_count: Int) {
  for _ in 0..link_count {
    @add(start + @rng.below(end - start), start + @rng.below(end - start))
  }
}

// Half of the nodes link to each other, most of all to the first few. The others are small knots
// and lone nodes, which lead into that half or hang from it.
fn Sketch.add_web(edit self, node_count: Int) {
  half = node_count / 2
  for _ in 0..7 * node_count { @add(@rng.below(half), @rng.below(1 + @rng.below(half))) }

  var start = half
  while start < node_count {
    end = min(start + if @rng.chance(0.1) { 2 + @rng.below(5) } else { 1 }, node_count)
    if end - start > 1 { @add_ring(start, end) }
    leads_in = @rng.chance(0.5)
    for _ in 0..2 {
      other = @rng.below(half)
      if leads_in { @add(start, other) } else { @add(other, start) }
    }

    start = end
  }
}

// Rings of up to 12 nodes with a chord each. A ring of one is a node that links to itself.
fn Sketch.add_small_knots(edit self, node_count: Int, chance_of_bridge: F64) {
  var start = 0
  while start < node_count {
    end = min(start + 1 + @rng.below(12), node_count)
    @add_ring(start, end)
    @add_random(start, end, 1)
    if start > 0 and @rng.chance(chance_of_bridge) { @add(start - 1, start) }
    start = end
  }
}

fn Sketch.add_ring(edit self, start: Int, end: Int) {
  for node in start..end {
    @add(node, if node + 1 < end { node + 1 } else { start })
  }
}

fn Sketch.add_grid(edit self, node_count: Int) {
  width = node_count.isqrt()
  for node in 0..node_count {
    for step in [1, width] {
      if node + step >= node_count or (step == 1 and (node + 1) % width == 0) { continue }
      @add(node, node + step)
      @add(node + step, node)
    }
  }
}

// A number below `limit`. Each of the `draws` makes low numbers likelier.
fn Sketch.skewed(edit self, limit: Int, draws: Int) -> Int {
  var number = limit - 1
  for _ in 0..draws { number = @rng.below(number + 1) }
  number
}

// A fifth of the pages link nowhere, and some of the small sites never link to another.
fn Sketch.add_crawl(edit self, node_count: Int) {
  var start = 0
  while start < node_count {
    size = min(1 + @skewed(2000, 4), node_count - start)
    chance_of_leaving = if size < 100 and @rng.chance(0.6) { 0.0 } else { 0.15 }
    for page in start..start + size {
      if @rng.chance(0.2) { continue }
      for _ in 0..1 + @skewed(37, 2) {
        is_leaving = @rng.chance(chance_of_leaving)
        @add(page, if is_leaving { @rng.below(node_count) } else { start + @skewed(size, 2) })
      }
    }

    start += size
  }
}

// A tenth of the links go to a few hubs. A quarter of the nodes have no followers.
fn Sketch.add_followers(edit self, node_count: Int) {
  var by_fame = List.filled_by(node_count, node => node)
  @rng.shuffle(edit by_fame)
  for _ in 0..10 * node_count {
    followed = @skewed(node_count - node_count / 4, if @rng.chance(0.1) { 20 } else { 3 })
    @add(by_fame[@skewed(node_count, 2)], by_fame[followed])
  }
}

// Half of the links are to recent nodes. A knot is a ring of two to six nodes in a row.
fn Sketch.add_dependencies(edit self, node_count: Int) {
  var start = 1
  while start < node_count {
    end = min(start + if @rng.chance(0.06) { 2 + @rng.below(5) } else { 1 }, node_count)
    for node in start..end {
      for _ in 0..1 + @rng.below(9) - Int(end - start > 1) {
        @add(node, start - 1 - @rng.below(if @rng.chance(0.5) { min(start, 1000) } else { start }))
      }
    }

    if end - start > 1 { @add_ring(start, end) }
    start = end
  }
}

fn Sketch.add_roads(edit self, node_count: Int) {
  width = node_count.isqrt()
  for node in 0..node_count {
    for step in [1, width] {
      if node + step >= node_count or (step == 1 and (node + 1) % width == 0) { continue }
      if @rng.chance(0.32) { continue }
      ways = @rng.below(9)
      if ways != 0 { @add(node, node + step) }
      if ways != 1 { @add(node + step, node) }
    }
  }
}
