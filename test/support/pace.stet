// Checks that each graph's time is linear in its nodes and links, and that its answer is right.
//
// The arguments are a number of nodes, and then "shapes" or the name of a family. With none, it
// lists those names. Run it with STET_CORES=1, since it counts one thread's processor time, which a
// busy machine changes little.
import knots { Graph, Groups, Link, Plan }
import unix { Process }
import ./families { Family }
import ./plain
import ./plain_plan
import ./shapes { Shape }

// The yardstick is what the plain version takes for each node and link of a shuffled ring, where
// every step misses the cache. The package's slowest graphs take about as long.
const most_yardsticks = 3

// A graph only fails if it's too slow this many times in a row.
const tries = 3

data Failure { title: Text, why: Text }

// The times are in nanoseconds for each node and link.
type Pace { node_count: Size, yardstick: Int, slowest: Int = 0, slowest_title: Text = "" }

fn Pace.new(node_count: Size) -> Pace { Pace { node_count, yardstick: yardstick_for(node_count) } }

fn yardstick_for(node_count: Size) -> Int {
  links = Shape.ring.shuffled_links(node_count, 7)
  groups = Groups.of(Graph.new(node_count, links) catch _ { panic("a shape's links are in range") })
  start = Process.read_clock(:thread)
  if plain.first_mistake(node_count, links, groups) is not none {
    panic("a ring's answer is wrong")
  }

  (Process.read_clock(:thread) - start) / (node_count + links.size)
}

// Finding the groups has a limit of its own, and so does making a plan and asking it everything.
fn Pace.check(edit self, title: Str, links: [Link]) {
  node_count = @node_count
  (graph, groups) = @run_in_time(title, links.size, () => {
    built = Graph.new(node_count, links) catch _ { panic("a shape's links are in range") }
    found = Groups.of(built)
    (built, found)
  })

  if plain.first_mistake(node_count, links, groups) is some(why) { fail Failure { title, why } }

  plan = @run_in_time("{title}, planned", links.size, () => plan_and_ask(graph, groups))
  if plain_plan.first_mistake(node_count, links, groups, plan) is some(why) {
    fail Failure { title, why }
  }
}

// Asks for the link behind every step, the longest chain, and all that depends on level 0, first
// with no slow groups and then with only slow ones.
fn plan_and_ask(graph: Graph, groups: Groups) -> Plan {
  plan = Plan.of(graph, groups)
  for name in groups.names() {
    for target in groups.targets(name) {
      if plan.link_behind(name, target) is none { panic("each step has a link behind it") }
    }
  }

  top = plan.groups_on(plan.level_count() - 1)[0]
  if plan.chain(top).size != plan.level_count() { panic("a chain has a group on each level") }
  listed = plan.redo(plan.groups_on(0)) catch _ { panic("a level's groups are in the graph") }
  if listed != plan.order() { panic("every group is on level 0, or needs one that is") }

  all_slow = plan.redo_slow_last(listed, listed) catch _ { panic("those groups are in the graph") }
  if all_slow != listed { panic("the groups that move keep their working order") }
  plan
}

fn Pace.run_in_time<T>(edit self, title: Str, link_count: Size, run: fn() -> T) -> T {
  for _ in 0..tries {
    start = Process.read_clock(:thread)
    answer = run()
    time = (Process.read_clock(:thread) - start) / (@node_count + link_count)
    if time <= most_yardsticks * @yardstick {
      if time > @slowest { (@slowest, @slowest_title) = (time, title) }
      return answer
    }

    // The machine may have slowed down.
    @yardstick = yardstick_for(@node_count)
  }

  fail Failure { title, why: "it takes over {most_yardsticks} times the yardstick" }
}

fn Pace.check_both_orders(edit self, title: Str, links: [Link]) {
  @check(title, links)
  @check("{title}, shuffled", shapes.shuffled(@node_count, links, 7))
}

fn main() -> u8 {
  args = Env.args()
  if args.is_empty() {
    for family in Family.all { Console.print(family.name) }
    Console.print("shapes")
    return 0
  }

  [count, name] = args else return 2
  node_count = count.to_int() else return 2

  var pace = Pace(node_count)
  if "{name}" == "shapes" {
    for shape in shapes.light {
      pace.check_both_orders("{shape}", shape.links(node_count, 7))
    }
  } else {
    family = Family.from_name("{name}") else return 2
    for size in families.sizes(node_count) {
      pace.check_both_orders("{family} {size}", family.links(node_count, size))
    }
  }

  Console.print("{pace.slowest_title}: {pace.slowest} ns, against a yardstick of {pace.yardstick}")
  0
}
