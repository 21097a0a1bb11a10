// Shares one search among threads. Each lane owns a range of the nodes, and searches on in it for
// many levels at a time. It mails the nodes that it finds in other ranges to their lanes.
//
// So where links join nearby nodes, as on a map, threads seldom have to wait for each other.
import parallel
import ./digraph { Node }
import ./frontier { Frontier }
import ./node_set { NodeSet }
import ./rows { Rows }

const lane_count = 16

// A lane stops for its mail after this many links, so that the search soon reaches idle lanes.
const round_links = 32_768

// Lanes suit a frontier of `least` to `most` nodes, of which none has over `most_links`.
pub data Limits { least: Int, most: Int, most_links: Int }

// `mail[k]` has the nodes that are bound for lane k, and each lane has `size` nodes.
type Lane { first: Node, size: u32, frontier: Frontier, mail: List<List<Node>> }

// Searches on from `nodes` until the frontier leaves the limits, and returns the frontier.
pub fn search(along: Rows, nodes: [Node], edit unseen: NodeSet, limits: Limits) -> List<Node> {
  lane_words = unseen.words.size.ceil_div(lane_count)
  size = u32(lane_words * 64)
  count = unseen.words.size.ceil_div(lane_words)
  no_mail = List.filled(count, List<Node>())
  var sent = List.filled(count, no_mail)
  var lanes = List.filled_by(count, k => {
    Lane { first: u32(k * size), size, frontier: Frontier.of([]), mail: no_mail }
  })

  for node in nodes { lanes[node / size].frontier.push(node) }

  edit words = unseen.words[..]
  var is_last_round = false
  loop {
    parallel.each_index(count, k => {
      edit own = words.chunk_up_to(k, lane_words)
      lanes[k].receive(sent, k, edit own)
      if not is_last_round { lanes[k].run(along, limits, edit own) }
    })

    if is_last_round { return lanes.flat_map(lane => lane.frontier.nodes().list()) }

    var waiting = 0
    for k, edit lane in lanes {
      swap(edit lane.mail, edit sent[k])
      waiting += lane.frontier.nodes().size + sent[k].sum(mail => mail.size)
    }

    is_last_round =
      not limits.least <= waiting <= limits.most or lanes.any(lane => lane.is_at_hub(along, limits))
  }
}

simd fn Lane.receive(edit self, sent: [List<List<Node>>], number: Int, edit unseen: [u64]) {
  for mail in sent { @frontier.admit(mail[number], @first, edit unseen) }
}

simd fn Lane.run(edit self, along: Rows, limits: Limits, edit unseen: [u64]) {
  for edit nodes in @mail { nodes.clear() }

  var spent = 0
  while spent < round_links and not @frontier.nodes().is_empty() and not @is_at_hub(along, limits) {
    (first, size) = (@first, @size)
    edit mail = @mail[..]
    spent += 1 + @frontier.step(along, first, edit unseen, node => mail[node / size].push(node))
  }
}

fn Lane.is_at_hub(self, along: Rows, limits: Limits) -> Bool {
  @frontier.nodes().first() is some(oldest) and along.size_of(oldest) > limits.most_links
}
