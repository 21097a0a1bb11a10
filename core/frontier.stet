// The nodes that a search has reached, but whose links it has yet to follow.
import ./digraph { Node }
import ./node_set { count_of, has_node, is_in }
import ./paths { is_graph, reaches }
import ./rows { Rows }

// A step stops taking nodes once it has this many links.
const step_links = 1024

// The nodes are `queue[done..]`, oldest first.
pub type Frontier { queue: List<Node>, done: Size = 0, buffer: List<Node> = [] }
  where done <= queue.size

pub fn Frontier.of(take nodes: List<Node>) -> Frontier { Frontier { queue: nodes } }

pub fn Frontier.nodes(self) -> [Node] { @queue[@done..] }

pub fn Frontier.push(edit self, node: Node) {
  claim @nodes() == (old self).nodes() + [node]

  @queue.push(node)
}

// How many more nodes' links a search could have to follow. Each step lowers it.
pub spec fn Frontier.work_left(self, unseen: [u64]) -> Int { @nodes().size + count_of(unseen) }

// The nodes of `within` that have been seen are all reached from the origin. Each is either in the
// frontier, or has no link to one that's unseen.
pub spec fn is_search(
  along: Rows,
  origin: Int,
  within: [u64],
  unseen: [u64],
  frontier: [Node],
) -> Bool {
  unseen.size == within.size
    and not is_in(unseen, origin)
    and (every node in frontier { is_in(within, node) and not is_in(unseen, node) })
    and every node: Int {
      if is_in(unseen, node) {
        is_in(within, node)
      } else {
        not is_in(within, node)
          or (reaches(along, origin, node)
            and (has_node(frontier, node)
              or every next: Int { not (along.leads(node, next) and is_in(unseen, next)) }))
      }
    }
}

// What one thread knows of a search. `unseen` has a bit for each node from `first` on, and any
// other node that it finds goes in the mail for that node's lane.
pub spec data View {
  first: Int,
  unseen: List<u64>,
  nodes: List<Node>,
  lane_size: Int,
  mail: List<List<Node>>,
}

pub spec fn is_mailed(mail: [List<Node>], lane_size: Int, node: Int) -> Bool {
  lane_size > 0 and mail.get(node / lane_size) is some(own) and has_node(own, node)
}

pub spec fn View.is_unseen(self, node: Int) -> Bool { is_in(@unseen, node - @first) }

pub spec fn View.has_handled(self, node: Int) -> Bool {
  if @first <= node < @first + 64 * @unseen.size {
    not @is_unseen(node)
  } else {
    is_mailed(@mail, @lane_size, node)
  }
}

// The mail has only the graph's nodes, and each is bound for its own lane.
pub spec fn is_addressed(mail: [List<Node>], lane_size: Int, node_count: Int) -> Bool {
  every k, own in mail {
    every node in own {
      node < node_count and lane_size > 0 and node / lane_size == k
    }
  }
}

pub spec fn View.is_within(self, node_count: Int) -> Bool {
  (every node in @nodes { node < node_count })
    and ((@first == 0 and node_count <= 64 * @unseen.size) or node_count <= @mail.size * @lane_size)
    and is_addressed(@mail, @lane_size, node_count)
}

pub spec fn are_reached(along: Rows, origin: Int, nodes: [Node]) -> Bool {
  every node in nodes { reaches(along, origin, node) }
}

pub spec fn View.is_reached(self, along: Rows, origin: Int) -> Bool {
  are_reached(along, origin, @nodes) and every own in @mail { are_reached(along, origin, own) }
}

// Since the earlier view, it has only followed links, and has lost nothing that it owed.
pub spec fn View.follows(self, earlier: View, along: Rows, origin: Int) -> Bool {
  (@first, @lane_size, @unseen.size) == (earlier.first, earlier.lane_size, earlier.unseen.size)
    and @is_reached(along, origin)
    and (every node: Int {
      if @is_unseen(node) { earlier.is_unseen(node) }
    })
    and (every node: Int {
      if is_mailed(earlier.mail, @lane_size, node) { is_mailed(@mail, @lane_size, node) }
    })
    and every node: Int {
      if has_node(earlier.nodes, node) or (earlier.is_unseen(node) and not @is_unseen(node)) {
        reaches(along, origin, node)
          and (has_node(@nodes, node) or every next: Int {
            if along.leads(node, next) { @has_handled(next) }
          })
      } else {
        not has_node(@nodes, node)
      }
    }
}

// It's the earlier view, after a look at each of these candidates.
pub spec fn View.has_sifted(self, earlier: View, candidates: [Node]) -> Bool {
  (@first, @lane_size, @unseen.size, @mail.size)
      == (earlier.first, earlier.lane_size, earlier.unseen.size, earlier.mail.size)
    and (every node in candidates { @has_handled(node) })
    and (every node: Int {
      @is_unseen(node) == (earlier.is_unseen(node) and not has_node(candidates, node))
    })
    and (every node: Int {
      has_node(@nodes, node)
        == (has_node(earlier.nodes, node)
          or (earlier.is_unseen(node) and has_node(candidates, node)))
    })
    and every k, own in @mail {
      (every node in earlier.mail[k] { has_node(own, node) }) and every node in own {
        has_node(earlier.mail[k], node)
          or (has_node(candidates, node) and @lane_size > 0 and node / @lane_size == k)
      }
    }
}

// Follows the links of the oldest nodes, and returns how many links that was. The other parameters
// are as in a View.
pub inline fn Frontier.step(
  edit self,
  along: Rows,
  first: Node,
  edit unseen: [u64],
  lane_size: u32,
  edit mail: [List<Node>],
  origin: ProofOnly<Node>,
) -> Size {
  spec before = View {
    first,
    unseen: old unseen,
    nodes: (old self).nodes(),
    lane_size,
    mail: old mail,
  }

  proved require first % 64 == 0 and is_graph(along)
  proved require before.nodes.size > 0 and before.is_within(along.row_count())
  claim View { first, unseen, nodes: @nodes(), lane_size, mail }.is_within(along.row_count())
  claim if before.is_reached(along, origin) {
    View { first, unseen, nodes: @nodes(), lane_size, mail }.follows(before, along, origin)
  }

  claim @work_left(unseen) < (old self).work_left(old unseen) and result <= 1 << 48

  if @done * 2 > @queue.size {
    @queue.remove_range(0, @done)
    @done = 0
  }

  @buffer.grow_to(min(step_links, 32 * @nodes().size), 0)
  (node_count, link_count) = along.copy_some(@queue[@done..], edit @buffer)
  links = if node_count == 0 { along.row(@queue[@done]) } else { @buffer[..link_count] }
  @done += max(node_count, 1)
  sift(links, first, edit unseen, edit @queue, proof_only(@done), lane_size, edit mail)
  proof sifting_follows(
    before,
    View { first, unseen, nodes: @queue[@done..], lane_size, mail },
    max(node_count, 1),
    links,
    along,
    origin,
  )
  proof sifting_stays_within(
    View { ..before, nodes: before.nodes[max(node_count, 1)..] },
    View { first, unseen, nodes: @queue[@done..], lane_size, mail },
    links,
    along.row_count(),
  )
  links.size
}

proof fn sifting_stays_within(before: View, after: View, candidates: [Node], node_count: Int) {
  require before.is_within(node_count) and after.has_sifted(before, candidates)
  require every node in candidates { node < node_count }
  claim after.is_within(node_count)
}

proof fn sifting_follows(
  before: View,
  after: View,
  count: Int,
  links: [Node],
  along: Rows,
  origin: Int,
) {
  require 0 <= count <= before.nodes.size
  require every node: Int {
    has_node(links, node) == along.any_leads(before.nodes[..count], node)
  }

  require after.has_sifted(View { ..before, nodes: before.nodes[count..] }, links)
  claim if before.is_reached(along, origin) { after.follows(before, along, origin) }

  paths.paths_join(along)
  prove if before.is_reached(along, origin) { are_reached(along, origin, links) }
  prove every node: Int {
    has_node(before.nodes, node)
      == (has_node(before.nodes[..count], node) or has_node(before.nodes[count..], node))
  }
}

// Adds the candidates that are unseen. `unseen` has to cover them, as in `step`.
pub inline fn Frontier.admit(edit self, candidates: [Node], first: Node, edit unseen: [u64]) {
  spec before = View {
    first,
    unseen: old unseen,
    nodes: (old self).nodes(),
    lane_size: 1,
    mail: [],
  }

  proved require first % 64 == 0
    and every node in candidates { first <= node < first + 64 * unseen.size }
  claim View { ..before, unseen, nodes: @nodes() }.has_sifted(before, candidates)
  claim @work_left(unseen) == (old self).work_left(old unseen)
  claim (old self).nodes().is_prefix_of(@nodes())

  var no_mail = List<List<Node>>()
  sift(candidates, first, edit unseen, edit @queue, proof_only(@done), 1, edit no_mail[..])
}

// Whether a node is unseen can't be predicted, so every one is written, and only some are kept.
inline fn sift(
  candidates: [Node],
  first: Node,
  edit unseen: [u64],
  edit queue: List<Node>,
  done: ProofOnly<Size>,
  lane_size: u32,
  edit mail: [List<Node>],
) {
  spec before = View {
    first,
    unseen: old unseen,
    nodes: (old queue)[done..],
    lane_size,
    mail: old mail,
  }

  proved require first % 64 == 0 and done <= queue.size
  proved require every node in candidates {
    first <= node < first + 64 * unseen.size or node < mail.size * lane_size
  }

  claim never panics
  claim (old queue).is_prefix_of(queue)
  claim queue.size + count_of(unseen) == old queue.size + count_of(old unseen)
  claim View { first, unseen, nodes: queue[done..], lane_size, mail }.has_sifted(before, candidates)

  var end = queue.size
  queue.grow_by(candidates.size, 0)
  edit slots = queue[..]
  for k, node in candidates {
    invariant old queue.size <= end <= old queue.size + k and (old queue).is_prefix_of(slots)
    invariant end + count_of(unseen) == old queue.size + count_of(old unseen)
    invariant View { first, unseen, nodes: slots[done..end], lane_size, mail }.has_sifted(
      before,
      candidates[..k],
    )

    spec earlier = View { first, unseen, nodes: slots[done..end], lane_size, mail }
    if edit unseen.get((Int(node) - first) >> 6) is some(word) {
      slots[end] = node
      end += Int((word >> (node % 64)) & 1)
      word &= ~(u64(1) << (node % 64))
    } else {
      prove mail.size == old mail.size and node < mail.size * lane_size
      edit own = mail.get(node / lane_size) else panic("a node has either a bit or a lane")
      own.push(node)
    }

    spec later = View { first, unseen, nodes: slots[done..end], lane_size, mail }
    prove later.nodes == earlier.nodes + if earlier.is_unseen(node) { [node] } else { [] }
    prove every other: Int {
      later.is_unseen(other) == (earlier.is_unseen(other) and other != node)
    }

    prove later.has_sifted(earlier, [node])
    proof siftings_join(before, earlier, later, candidates[..k], [node])
    prove candidates[..k + 1] == candidates[..k] + [node]
  }

  queue.truncate(end)
}

proof fn siftings_join(start: View, middle: View, end: View, first: [Node], second: [Node]) {
  require middle.has_sifted(start, first) and end.has_sifted(middle, second)
  claim end.has_sifted(start, first + second)
}

pub proof fn steps_join(start: View, middle: View, end: View, along: Rows, origin: Int) {
  claim if middle.follows(start, along, origin) and end.follows(middle, along, origin) {
    end.follows(start, along, origin)
  }
}
