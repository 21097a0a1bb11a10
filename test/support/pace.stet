// Checks that each graph's time is linear in its nodes and links, and that its answer is right.
//
// The arguments are a number of nodes, and then "shapes" or the name of an edge. Run it with
// STET_CORES=1, since it counts one thread's processor time, which a busy machine changes little.
import knots { Graph, Groups, Link }
import unix { Process }
import ./edges { Edge }
import ./plain
import ./shapes { Shape }

// The yardstick is what the plain version takes for each node and link of a shuffled ring, where
// every step misses the cache. The package's slowest graphs take about as long.
const most_yardsticks = 3

// A graph only fails if it's too slow this many times in a row.
const tries = 3

data Failure { title: Text, why: Text }

// The times are in nanoseconds for each node and link.
type Pace { node_count: Size, yardstick: Int, slowest: Int = 0, slowest_title: Text = "" }

fn Pace.new(node_count: Size) -> Pace { Pace { node_count, yardstick: yardstick_for(node_count) } }

fn yardstick_for(node_count: Size) -> Int {
  links = Shape.ring.shuffled_links(node_count, 7)
  groups = Groups.of(Graph.new(node_count, links) catch _ { panic("a shape's links are in range") })
  start = Process.read_clock(:thread)
  if plain.first_mistake(node_count, links, groups) is not none {
    panic("a ring's answer is wrong")
  }

  (Process.read_clock(:thread) - start) / (node_count + links.size)
}

fn Pace.check(edit self, title: Str, links: [Link]) {
  for _ in 0..tries {
    start = Process.read_clock(:thread)
    groups = Groups.of(Graph.new(@node_count, links))
    time = (Process.read_clock(:thread) - start) / (@node_count + links.size)
    if plain.first_mistake(@node_count, links, groups) is some(why) { fail Failure { title, why } }

    if time <= most_yardsticks * @yardstick {
      if time > @slowest { (@slowest, @slowest_title) = (time, title) }
      return
    }

    // The machine may have slowed down.
    @yardstick = yardstick_for(@node_count)
  }

  fail Failure { title, why: "it takes over {most_yardsticks} times the yardstick" }
}

fn Pace.check_both_orders(edit self, title: Str, links: [Link]) {
  @check(title, links)
  @check("{title}, shuffled", shapes.shuffled(@node_count, links, 7))
}

fn main() -> u8 {
  [count, name] = Env.args() else return 2
  node_count = count.to_int() else return 2

  var pace = Pace(node_count)
  if "{name}" == "shapes" {
    for shape in Shape.all {
      pace.check_both_orders("{shape}", shape.links(node_count, 7))
    }
  } else {
    edge = Edge.from_name("{name}") else return 2
    for size in edges.sizes(node_count) {
      pace.check_both_orders("{edge} {size}", edge.links(node_count, size))
    }
  }

  Console.print("{pace.slowest_title}: {pace.slowest} ns, against a yardstick of {pace.yardstick}")
  0
}
