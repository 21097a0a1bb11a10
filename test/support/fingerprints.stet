// Prints a hash of the whole answer for each shape, and one of its plan, so that a script can
// compare thread counts.
//
// The arguments are "hash" or "check", a number of nodes, and any shapes to use in place of the
// light ones. "check" also compares each answer with the plain version's.
import knots { Graph, Groups, Link, Node, Plan }
import ./plain
import ./plain_plan
import ./shapes { Shape }

fn mix(hash: u64, nodes: [Node]) -> u64 {
  var mixed = (hash ^ u64(nodes.size)) *% 0x9e37_79b9_7f4a_7c15
  for node in nodes {
    mixed = (mixed.rotate_left(23) ^ u64(node)) *% 0x9e37_79b9_7f4a_7c15
  }

  mixed
}

fn fingerprint(node_count: Size, groups: Groups) -> u64 {
  var hash = mix(0, List.filled_by(node_count, node => groups.group_of(u32(node))))
  hash = mix(mix(hash, groups.names()), groups.knots())
  for name in groups.names() {
    hash = mix(mix(mix(hash, groups.members(name)), groups.cycle(name)), groups.targets(name))
  }

  hash
}

// The chains and the lists to redo may each be as long as the graph, so there are only a few.
fn plan_fingerprint(node_count: Size, groups: Groups, plan: Plan) -> u64 {
  var hash = mix(0, plan.order())
  for name in groups.names() {
    hash = mix(mix(hash, [u32(plan.level_of(name))]), plan.sources(name))
    for target in groups.targets(name) {
      link = plan.link_behind(name, target) else panic("each step has a link behind it")
      hash = mix(hash, [link.from, link.to])
    }
  }

  for node in 0..node_count by node_count / 4 {
    hash = mix(mix(hash, plan.chain(u32(node))), plan.redo([u32(node)]))
  }

  mix(hash, plan.redo_slow_last(plan.groups_on(0), groups.knots()))
}

fn first_mistake(node_count: Size, links: [Link], groups: Groups, plan: Plan) -> Text? {
  plain.first_mistake(node_count, links, groups)
    else plain_plan.first_mistake(node_count, links, groups, plan)
}

fn main() -> u8 {
  args = Env.args()
  [mode, count, ..] = args else return 2
  should_check = "{mode}" == "check"
  node_count = count.to_int() else return 2
  chosen = shapes.named(args[2..].map(name => "{name}"), shapes.light) else return 2
  for shape in chosen {
    for is_shuffled in [false, true] {
      links = if is_shuffled {
        shape.shuffled_links(node_count, 7)
      } else {
        shape.links(node_count, 7)
      }

      graph = Graph.new(node_count, links)
      groups = Groups.of(graph)
      plan = Plan.of(graph, groups)
      if should_check and first_mistake(node_count, links, groups, plan) is some(mistake) {
        Log.line("{shape}, with is_shuffled = {is_shuffled}: {mistake}")
        return 1
      }

      hashes = [fingerprint(node_count, groups), plan_fingerprint(node_count, groups, plan)]
      Console.print("{shape} {is_shuffled} {hashes[0].hex(16)} {hashes[1].hex(16)}")
    }
  }

  0
}
