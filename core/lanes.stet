// Shares one search among threads. Each lane owns a range of the nodes, and searches on in it for
// many levels at a time. It mails the nodes that it finds in other ranges to their lanes.
//
// So where links join nearby nodes, as on a map, threads seldom have to wait for each other.
import parallel
import ./digraph { Node }
import ./frontier { Frontier, View, are_reached, is_addressed, is_mailed, is_search }
import ./node_set { NodeSet, count_of, has_node, is_in }
import ./paths { is_graph, reaches }
import ./rows { Rows }

part proofs/lanes

const lane_count = 16

// A lane stops for its mail after this many links, so that the search soon reaches idle lanes.
const round_links = 32_768

// Lanes suit a frontier of `least` to `most` nodes, of which none has over `most_links`.
pub data Limits { least: Int, most: Int, most_links: Int }

pub spec fn Limits.is_hub(self, along: Rows, node: Int) -> Bool {
  along.starts.value(node + 1) - along.starts.value(node) > @most_links
}

// `mail[k]` has the nodes that are bound for lane k, and each lane has `size` nodes.
type Lane {
  first: Node where it % 64 == 0,
  size: u32,
  frontier: Frontier,
  mail: List<List<Node>>,
  node_count: ProofOnly<Int>,
}
  claim every node in @frontier.nodes() { node < @node_count }

// Searches on from `nodes` until the frontier leaves the limits, and returns the frontier. The
// search began at `origin`, and stays `within` a set.
pub fn search(
  along: Rows,
  nodes: [Node],
  edit unseen: NodeSet,
  limits: Limits,
  origin: ProofOnly<Node>,
  within: ProofOnly<NodeSet>,
) -> List<Node> {
  proved require is_search(along, origin, within.words, unseen.words, nodes)
  proved require is_graph(along) and within.is_over(along.row_count())
  proved require limits.least > 0 and nodes.size > 0
  proved require every node in nodes { not limits.is_hub(along, node) }
  claim never panics
  claim is_search(along, origin, within.words, unseen.words, result)
  claim unseen.node_count == old unseen.node_count
  claim result.size + count_of(unseen.words) < nodes.size + count_of(old unseen.words)

  lane_words = unseen.words.size.ceil_div(lane_count)
  count = unseen.words.size.ceil_div(lane_words)
  prove count <= lane_count and (count - 1) * lane_words < unseen.words.size <= count * lane_words
  var lanes = lanes_for(nodes, count, u32(lane_words * 64), proof_only(along.row_count()))
  var sent = List.filled(count, List.filled(count, List<Node>()))

  edit words = unseen.words[..]
  var is_last_round = false
  spec task = Task { along, origin, within: within.words, lane_words }
  spec all_work = work_left(words, lanes)
  prove has_node(nodes, nodes[0]) and is_waiting(lanes, nodes[0])
  prove every lane in lanes {
    if lane.frontier.nodes().first() is some(oldest) { is_waiting(lanes, oldest) }
  }

  loop {
    invariant task.is_shared(words, lanes, sent, 0, 0)
      and lanes.size == count
      and sent.size == count
    invariant are_within(lanes, along) and are_addressed(sent, 64 * lane_words, along)
    invariant work_left(words, lanes) < all_work
      or (work_left(words, lanes) == all_work
        and not is_last_round
        and any lane in lanes { lane.can_run(along, limits) })
    decreases if is_last_round { 0 } else { 1 + work_left(words, lanes) }

    take_turns(
      along,
      limits,
      sent,
      is_last_round,
      edit lanes,
      edit words,
      lane_words,
      origin,
      within,
    )
    if is_last_round {
      left = frontier_of(lanes)
      proof sharing_ends(task, words, lanes, sent, left)
      return left
    }

    spec finished = lanes
    spec delivered = sent
    waiting = post(edit lanes, edit sent)
    proof posting_keeps(task, words, finished, delivered, lanes, sent)
    proof same_frontiers_wait(finished, lanes)
    is_last_round =
      not limits.least <= waiting <= limits.most or lanes.any(lane => lane.is_at_hub(along, limits))
  }
}

// Has each lane read its mail, and then search on unless this is the last round.
fn take_turns(
  along: Rows,
  limits: Limits,
  sent: [List<List<Node>>],
  is_last: Bool,
  edit lanes: [Lane],
  edit unseen: [u64],
  lane_words: Size,
  origin: ProofOnly<Node>,
  within: ProofOnly<NodeSet>,
) {
  spec task = Task { along, origin, within: within.words, lane_words }
  spec round = Round {
    along,
    limits,
    lanes: old lanes,
    work: work_left(old unseen, old lanes),
    is_last,
  }

  proved require is_graph(along) and along.row_count() <= 64 * unseen.size
  proved require lanes.size == unseen.size.ceil_div(max(lane_words, 1)) and sent.size == lanes.size
  proved require task.is_shared(unseen, lanes, sent, 0, 0)
  proved require are_within(lanes, along) and are_addressed(sent, 64 * lane_words, along)
  claim never panics
  claim task.is_shared(unseen, lanes, sent, lanes.size, if is_last { 0 } else { lanes.size })
  claim round.has_gone_up_to(lanes.size, unseen, lanes) and are_within(lanes, along)

  parallel.each_index(lanes.size, k => {
    invariant task.is_shared(unseen, lanes, sent, k, if is_last { 0 } else { k })
    invariant round.has_gone_up_to(k, unseen, lanes) and are_within(lanes, along)

    spec old_words = unseen
    spec old_lanes = lanes
    edit own = unseen.chunk_up_to(k, lane_words)
    proof mail_has_bits(task, sent, k, unseen)
    lanes[k].receive(sent, k, edit own)
    proof receiving_keeps(
      task,
      sent,
      k,
      if is_last { 0 } else { k },
      old_words,
      old_lanes,
      unseen,
      lanes,
    )
    proof work_is_shared(task, k, old_words, old_lanes, unseen, lanes)
    if not is_last {
      spec received_words = unseen
      spec received_lanes = lanes
      prove every node in lanes[k].frontier.nodes() { is_waiting(lanes, node) }
      prove are_reached(along, origin, lanes[k].frontier.nodes())
      lanes[k].run(along, limits, edit own, origin)
      prove task.own(unseen, k) == own
      proof running_keeps(task, sent, k, received_words, received_lanes, unseen, lanes)
      proof work_is_shared(task, k, received_words, received_lanes, unseen, lanes)
    }
  })
}

// Gives each node to its lane.
fn lanes_for(nodes: [Node], count: Size, size: u32, node_count: ProofOnly<Int>) -> List<Lane> {
  proved require size > 0 and size % 64 == 0 and (count - 1) * size < 1 << 32
  proved require every node in nodes { node < node_count <= count * size }
  claim every lane in result {
    lane.mail.size == count and lane.has_no_mail() and lane.node_count == node_count
  }

  claim result.size == count and are_lanes(result, size)
  claim every node: Int { is_waiting(result, node) == has_node(nodes, node) }
  claim waiting_in(result) == nodes.size

  no_mail = List.filled(count, List<Node>())
  var lanes = List.filled_by(count, k => {
    Lane { first: u32(k * size), size, frontier: Frontier.of([]), mail: no_mail, node_count }
  })

  for k, node in nodes {
    invariant lanes.size == count and are_lanes(lanes, size) and waiting_in(lanes) == k
    invariant every other: Int { is_waiting(lanes, other) == has_node(nodes[..k], other) }

    lanes[node / size].frontier.push(node)
  }

  lanes
}

fn frontier_of(lanes: [Lane]) -> List<Node> {
  claim every node: Int { has_node(result, node) == is_waiting(lanes, node) }
  claim result.size == waiting_in(lanes)

  var nodes = List<Node>()
  for lane in lanes { nodes.extend(lane.frontier.nodes()) }

  nodes
}

// Sends each lane's mail, and returns how many nodes are waiting in frontiers or in the mail.
fn post(edit lanes: [Lane], edit sent: [List<List<Node>>]) -> Int {
  proved require sent.size == lanes.size <= lane_count
  proved require every lane in lanes { lane.mail.size <= lane_count }
  claim every k, lane in lanes {
    is_posted((old lanes)[k], lane, sent[k]) and lane.mail == (old sent)[k]
  }

  claim if every lane in old lanes { lane.is_empty() } { result == 0 }

  var waiting = 0
  for k, edit lane in lanes {
    invariant 0 <= waiting <= k * (1 << 53)

    swap(edit lane.mail, edit sent[k])
    waiting += lane.frontier.nodes().size + size_of(sent[k])
  }

  waiting
}

fn size_of(mail: [List<Node>]) -> Size {
  proved require mail.size <= lane_count
  claim result <= 1 << 52 and if every own in mail { own.size == 0 } { result == 0 }

  var size: Size = 0
  for own in mail { size += own.size }

  size
}

simd fn Lane.receive(edit self, sent: [List<List<Node>>], number: Int, edit unseen: [u64]) {
  proved require every mail in sent {
    mail.get(number) is some(own)
      and every node in own { @first <= node < min(@first + 64 * unseen.size, @node_count) }
  }

  claim @has_received(old self, sent, number, old unseen, unseen)
  claim @frontier.work_left(unseen) == (old @frontier).work_left(old unseen)
  claim (old @frontier).nodes().is_prefix_of(@frontier.nodes())

  for k, mail in sent {
    invariant @has_received(old self, sent[..k], number, old unseen, unseen)

    @frontier.admit(mail[number], @first, edit unseen)

    prove every node in @frontier.nodes() {
      has_node(@frontier.nodes(), node) and node < @node_count
    }
  }
}

simd fn Lane.run(
  edit self,
  along: Rows,
  limits: Limits,
  edit unseen: [u64],
  origin: ProofOnly<Node>,
) {
  spec start = View { ..(old self).view(old unseen), mail: [] }

  proved require is_graph(along) and @is_for(along)
  claim @mail.size == old @mail.size and is_addressed(@mail, @size, @node_count)
  claim if start.is_reached(along, origin) { @view(unseen).follows(start, along, origin) }
  claim if (old self).can_run(along, limits) {
    @frontier.work_left(unseen) < (old @frontier).work_left(old unseen)
  } else {
    @frontier == old @frontier and unseen == old unseen and @has_no_mail()
  }

  for edit nodes in @mail { nodes.clear() }

  var spent = 0
  while spent < round_links and not @frontier.nodes().is_empty() and not @is_at_hub(along, limits) {
    invariant if spent == 0 {
      @frontier == old @frontier and unseen == old unseen and @has_no_mail()
    } else {
      (old self).can_run(along, limits)
        and @frontier.work_left(unseen) < (old @frontier).work_left(old unseen)
    }

    spec before = @view(unseen)
    spent += 1 + @frontier.step(along, @first, edit unseen, @size, edit @mail[..], origin)
    proof frontier.steps_join(start, before, @view(unseen), along, origin)
  }
}

fn Lane.is_at_hub(self, along: Rows, limits: Limits) -> Bool {
  proved require along.has_rows(@frontier.nodes())
  claim result == (@frontier.nodes().size > 0 and not @can_run(along, limits))

  @frontier.nodes().first() is some(oldest) and along.size_of(oldest) > limits.most_links
}
