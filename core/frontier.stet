// The nodes that a search has reached, but whose links it has yet to follow.
import ./digraph { Node }
import ./rows { Rows }

// A step stops taking nodes once it has this many links.
const step_links = 1024

// The nodes are `queue[done..]`, oldest first.
pub type Frontier { queue: List<Node>, done: Size = 0, buffer: List<Node> = [] }

pub fn Frontier.of(take nodes: List<Node>) -> Frontier { Frontier { queue: nodes } }

pub fn Frontier.nodes(self) -> [Node] { @queue[@done..] }

pub fn Frontier.push(edit self, node: Node) { @queue.push(node) }

// Follows the links of the oldest nodes, and returns how many links that was. `unseen` has a bit
// for each node from `first` on, and a target that it doesn't cover is passed to `elsewhere`.
pub inline fn Frontier.step(
  edit self,
  along: Rows,
  first: Node,
  edit unseen: [u64],
  elsewhere: fn(Node),
) -> Int {
  if @done * 2 > @queue.size {
    @queue.remove_range(0, @done)
    @done = 0
  }

  @buffer.grow_to(min(step_links, 32 * @nodes().size), 0)
  (node_count, link_count) = along.copy_some(@queue[@done..], edit @buffer)
  links = if node_count == 0 { along.row(@queue[@done]) } else { @buffer[..link_count] }
  @done += max(node_count, 1)
  sift(links, first, edit unseen, edit @queue, elsewhere)
  links.size
}

// Adds the candidates that are unseen. `unseen` has to cover them, as in `step`.
pub inline fn Frontier.admit(edit self, candidates: [Node], first: Node, edit unseen: [u64]) {
  sift(candidates, first, edit unseen, edit @queue, _ => panic("a candidate has a bit"))
}

// Whether a node is unseen can't be predicted, so every one is written, and only some are kept.
inline fn sift(
  candidates: [Node],
  first: Node,
  edit unseen: [u64],
  edit queue: List<Node>,
  elsewhere: fn(Node),
) {
  var end = queue.size
  queue.grow_by(candidates.size, 0)
  edit slots = queue[..]
  for node in candidates {
    if edit unseen.get((Int(node) - first) >> 6) is some(word) {
      slots[end] = node
      end += Int((word >> (node % 64)) & 1)
      word &= ~(u64(1) << (node % 64))
    } else {
      elsewhere(node)
    }
  }

  queue.truncate(end)
}
