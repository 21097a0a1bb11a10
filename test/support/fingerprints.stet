// Prints a hash of the whole answer for each shape, so that a script can compare thread counts.
//
// The arguments are "hash" or "check", a number of nodes, and any shapes to use in place of all of
// them. "check" also compares each answer with the plain version's.
import knots { Graph, Groups, Node }
import ./plain
import ./shapes { Shape }

fn mix(hash: u64, nodes: [Node]) -> u64 {
  var mixed = (hash ^ u64(nodes.size)) *% 0x9e37_79b9_7f4a_7c15
  for node in nodes {
    mixed = (mixed.rotate_left(23) ^ u64(node)) *% 0x9e37_79b9_7f4a_7c15
  }

  mixed
}

fn fingerprint(node_count: Size, groups: Groups) -> u64 {
  var hash = mix(0, List.filled_by(node_count, node => groups.group_of(u32(node))))
  hash = mix(mix(hash, groups.names()), groups.knots())
  for name in groups.names() {
    hash = mix(mix(mix(hash, groups.members(name)), groups.cycle(name)), groups.targets(name))
  }

  hash
}

fn main() -> u8 {
  args = Env.args()
  [mode, count, ..] = args else return 2
  should_check = "{mode}" == "check"
  node_count = count.to_int() else return 2
  chosen = shapes.named(args[2..].map(name => "{name}")) else return 2
  for shape in chosen {
    for is_shuffled in [false, true] {
      links = if is_shuffled {
        shape.shuffled_links(node_count, 7)
      } else {
        shape.links(node_count, 7)
      }

      groups = Groups.of(Graph.new(node_count, links))
      if should_check and plain.first_mistake(node_count, links, groups) is some(mistake) {
        Log.line("{shape}, with is_shuffled = {is_shuffled}: {mistake}")
        return 1
      }

      Console.print("{shape} {is_shuffled} {fingerprint(node_count, groups).hex(16)}")
    }
  }

  0
}
