// Checks that linked rings, numbered at random, take at most a third longer to group than one ring.
//
// The argument is a number of nodes. It goes by the clock, so it needs four cores to itself.
import knots { Graph, Groups }
import ./families { Family }
import ./shapes

const usual_counts: List<Size> = [2, 15, 50, 200]

// A number of rings only fails if it's too slow this many times in a row.
const tries = 3

data Failure { ring_count: Size, why: Text }

// A power of two is a threshold, so there's a number just past each.
fn ring_counts(node_count: Size) -> List<Size> {
  usual_counts
    + families.sizes(node_count).filter(size => size > 2 and (size - 1).is_power_of_two())
}

fn time_of(most_nodes: Size, ring_count: Size) -> Duration {
  ring_size = most_nodes / ring_count
  node_count = ring_size * ring_count
  links = shapes.shuffled(node_count, Family.rings.links(node_count, ring_count), 7)
  graph = Graph.new(node_count, links)

  start = Clock.monotonic()
  groups = Groups.of(graph)
  time = Clock.monotonic() - start

  is_right = groups.names().size == ring_count
    and groups.knots() == groups.names()
    and groups.knots().all(knot => groups.cycle(knot).size == ring_size)
    and groups.link_count() == ring_count - 1
  if not is_right { fail Failure { ring_count, why: "the groups are wrong" } }
  time
}

fn check(node_count: Size, ring_count: Size, edit one_ring: Duration) {
  for _ in 0..tries {
    time = time_of(node_count, ring_count)
    Console.print("{ring_count} rings: {time.ms()} ms, against {one_ring.ms()} for one")
    if time * 3 <= one_ring * 4 { return }

    // The machine may have slowed down.
    one_ring = time_of(node_count, 1)
  }

  fail Failure { ring_count, why: "they take over a third longer than one" }
}

fn main() -> u8 {
  [count] = Env.args() else return 2
  node_count = count.to_int() else return 2

  var one_ring = min(time_of(node_count, 1), time_of(node_count, 1))
  for ring_count in ring_counts(node_count) { check(node_count, ring_count, edit one_ring) }
  0
}
