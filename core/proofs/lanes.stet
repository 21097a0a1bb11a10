// Why no node is lost between the lanes, and why their rounds come to an end.
part of lanes

// What stays the same during a search.
spec data Task { along: Rows, origin: Int, within: List<u64>, lane_words: Int }

spec fn are_lanes(lanes: [Lane], size: Int) -> Bool {
  every k, lane in lanes { lane.size == size and lane.first == k * size }
}

spec fn is_waiting(lanes: [Lane], node: Int) -> Bool {
  any lane in lanes { has_node(lane.frontier.nodes(), node) }
}

spec fn is_sent_to(sent: [List<List<Node>>], number: Int, node: Int) -> Bool {
  any mail in sent { mail.get(number) is some(own) and has_node(own, node) }
}

spec fn Lane.view(self, unseen: [u64]) -> View {
  View { first: @first, unseen, nodes: @frontier.nodes(), lane_size: @size, mail: @mail }
}

spec fn Lane.has_received(
  self,
  before: Lane,
  sent: [List<List<Node>>],
  number: Int,
  old_unseen: [u64],
  unseen: [u64],
) -> Bool {
  (@first, @size, @mail, unseen.size) == (before.first, before.size, before.mail, old_unseen.size)
    and @node_count == before.node_count
    and (every node: Int {
      is_in(unseen, node - @first)
        == (is_in(old_unseen, node - @first) and not is_sent_to(sent, number, node))
    })
    and every node: Int {
      has_node(@frontier.nodes(), node)
        == (has_node(before.frontier.nodes(), node)
          or (is_in(old_unseen, node - @first) and is_sent_to(sent, number, node)))
    }
}

spec fn is_posted(before: Lane, after: Lane, sent: [List<Node>]) -> Bool {
  sent == before.mail
    and (after.first, after.size, after.frontier, after.node_count)
      == (before.first, before.size, before.frontier, before.node_count)
}

spec fn Task.is_mail_reached(self, mail: [List<Node>]) -> Bool {
  every own in mail { are_reached(@along, @origin, own) }
}

// A node is on its way to a lane that has yet to read its mail, or from one that has just run.
spec fn Task.is_on_its_way(
  self,
  lanes: [Lane],
  sent: [List<List<Node>>],
  received: Int,
  ran: Int,
  node: Int,
) -> Bool {
  size = 64 * @lane_words
  (node >= received * size and any mail in sent { is_mailed(mail, size, node) })
    or any k, lane in lanes { k < ran and is_mailed(lane.mail, size, node) }
}

// Like `is_search`, when the first few lanes have read their mail, and the first few have run.
spec fn Task.is_shared(
  self,
  unseen: [u64],
  lanes: [Lane],
  sent: [List<List<Node>>],
  received: Int,
  ran: Int,
) -> Bool {
  unseen.size == @within.size
    and not is_in(unseen, @origin)
    and @lane_words > 0
    and lanes.size * @lane_words >= unseen.size
    and are_lanes(lanes, 64 * @lane_words)
    and (every mail in sent { @is_mail_reached(mail) })
    and (every k, lane in lanes {
      if k < ran { @is_mail_reached(lane.mail) }
    })
    and (every node: Int {
      if is_waiting(lanes, node) { is_in(@within, node) and not is_in(unseen, node) }
    })
    and (every node: Int {
      if is_in(unseen, node) { is_in(@within, node) }
    })
    and every node: Int {
      if is_in(@within, node) and not is_in(unseen, node) {
        reaches(@along, @origin, node)
          and (is_waiting(lanes, node) or every next: Int {
            if @along.leads(node, next) and is_in(unseen, next) {
              @is_on_its_way(lanes, sent, received, ran, next)
            }
          })
      }
    }
}

// Only lane k and its own words differ.
spec fn Task.is_turn_of(
  self,
  k: Int,
  old_words: [u64],
  old_lanes: [Lane],
  words: [u64],
  lanes: [Lane],
) -> Bool {
  0 <= k < lanes.size
    and lanes.size == old_lanes.size
    and words.size == old_words.size
    and 0 <= k * @lane_words <= words.size
    and (every j, lane in lanes { j == k or lane == old_lanes[j] })
    and every i, word in words {
      k * @lane_words <= i < k * @lane_words + @lane_words or word == old_words[i]
    }
}

spec fn Task.own(self, words: [u64], k: Int) -> [u64] {
  start = k * @lane_words
  if 0 <= start <= words.size and @lane_words >= 0 {
    words[start..min(start + @lane_words, words.size)]
  } else {
    []
  }
}

proof fn own_words(
  task: Task,
  k: Int,
  old_words: [u64],
  old_lanes: [Lane],
  words: [u64],
  lanes: [Lane],
) {
  spec first = 64 * (k * task.lane_words)

  require task.lane_words > 0 and task.is_turn_of(k, old_words, old_lanes, words, lanes)

  claim every node: Int {
    if first <= node < first + 64 * task.lane_words {
      is_in(words, node) == is_in(task.own(words, k), node - first)
        and is_in(old_words, node) == is_in(task.own(old_words, k), node - first)
    } else {
      is_in(words, node) == is_in(old_words, node)
        and not is_in(task.own(words, k), node - first)
        and not is_in(task.own(old_words, k), node - first)
    }
  }

  claim every node: Int {
    if not has_node(lanes[k].frontier.nodes(), node)
        and not has_node(old_lanes[k].frontier.nodes(), node) {
      is_waiting(lanes, node) == is_waiting(old_lanes, node)
    }
  }
}

proof fn receiving_keeps(
  task: Task,
  sent: [List<List<Node>>],
  k: Int,
  ran: Int,
  old_words: [u64],
  old_lanes: [Lane],
  words: [u64],
  lanes: [Lane],
) {
  require task.is_turn_of(k, old_words, old_lanes, words, lanes)
    and task.is_shared(old_words, old_lanes, sent, k, ran)
  require lanes[k].has_received(old_lanes[k], sent, k, task.own(old_words, k), task.own(words, k))
  claim task.is_shared(words, lanes, sent, k + 1, ran)

  own_words(task, k, old_words, old_lanes, words, lanes)
  prove lanes[k].first == 64 * (k * task.lane_words)
  prove every node: Int {
    if is_in(words, node) and task.is_on_its_way(old_lanes, sent, k, ran, node) {
      task.is_on_its_way(lanes, sent, k + 1, ran, node)
    }
  }

  prove every node: Int {
    is_waiting(lanes, node)
      == (is_waiting(old_lanes, node) or (is_in(old_words, node) and not is_in(words, node)))
  }
}

proof fn running_keeps(
  task: Task,
  sent: [List<List<Node>>],
  k: Int,
  old_words: [u64],
  old_lanes: [Lane],
  words: [u64],
  lanes: [Lane],
) {
  require task.is_turn_of(k, old_words, old_lanes, words, lanes)
    and task.is_shared(old_words, old_lanes, sent, k + 1, k)
  require lanes[k].view(task.own(words, k)).follows(
    View { ..old_lanes[k].view(task.own(old_words, k)), mail: [] },
    task.along,
    task.origin,
  )
  claim task.is_shared(words, lanes, sent, k + 1, k + 1)

  own_words(task, k, old_words, old_lanes, words, lanes)
  prove lanes[k].first == 64 * (k * task.lane_words)
  prove every node: Int {
    if is_in(words, node) { is_in(old_words, node) }
  }

  prove every node: Int {
    if task.is_on_its_way(old_lanes, sent, k + 1, k, node) {
      task.is_on_its_way(lanes, sent, k + 1, k + 1, node)
    }
  }
}

proof fn posting_keeps(
  task: Task,
  words: [u64],
  old_lanes: [Lane],
  old_sent: [List<List<Node>>],
  lanes: [Lane],
  sent: [List<List<Node>>],
) {
  require task.is_shared(words, old_lanes, old_sent, lanes.size, lanes.size)
  require old_lanes.size == lanes.size and sent.size == lanes.size
  require every k, lane in lanes { is_posted(old_lanes[k], lane, sent[k]) }
  claim task.is_shared(words, lanes, sent, 0, 0)

  prove every node: Int { is_waiting(lanes, node) == is_waiting(old_lanes, node) }
}

proof fn sharing_ends(
  task: Task,
  words: [u64],
  lanes: [Lane],
  sent: [List<List<Node>>],
  left: [Node],
) {
  require task.is_shared(words, lanes, sent, lanes.size, 0)
  require every node: Int { has_node(left, node) == is_waiting(lanes, node) }
  claim is_search(task.along, task.origin, task.within, words, left)
}

// Staying inside the lists

spec fn Lane.is_for(self, along: Rows) -> Bool {
  @node_count == along.row_count() <= @mail.size * @size
}

spec fn are_within(lanes: [Lane], along: Rows) -> Bool {
  every lane in lanes {
    lane.is_for(along)
      and lane.mail.size == lanes.size
      and is_addressed(lane.mail, lane.size, lane.node_count)
  }
}

spec fn are_addressed(sent: [List<List<Node>>], size: Int, along: Rows) -> Bool {
  every mail in sent {
    mail.size == sent.size and is_addressed(mail, size, along.row_count())
  }
}

proof fn mail_has_bits(task: Task, sent: [List<List<Node>>], k: Int, words: [u64]) {
  spec first = 64 * (k * task.lane_words)

  require task.lane_words > 0 and 0 <= k < sent.size and task.along.row_count() <= 64 * words.size
  require are_addressed(sent, 64 * task.lane_words, task.along)

  claim every mail in sent {
    every node in mail[k] { first <= node < first + 64 * task.own(words, k).size }
  }
}

// Coming to an end

spec fn waiting_in(lanes: [Lane]) -> Int { lanes.sum(lane => lane.frontier.nodes().size) }

spec fn work_left(unseen: [u64], lanes: [Lane]) -> Int { count_of(unseen) + waiting_in(lanes) }

spec fn Lane.can_run(self, along: Rows, limits: Limits) -> Bool {
  @frontier.nodes().first() is some(oldest) and not limits.is_hub(along, oldest)
}

spec fn Lane.has_no_mail(self) -> Bool {
  every own in @mail { own.size == 0 }
}

spec fn Lane.is_empty(self) -> Bool { @frontier.nodes().size == 0 and @has_no_mail() }

// How things stood when a round began.
spec data Round { along: Rows, limits: Limits, lanes: List<Lane>, work: Int, is_last: Bool }

// A round gets some work done, unless no lane can run, and then none sends any mail.
spec fn Round.has_gone_up_to(self, turn: Int, unseen: [u64], lanes: [Lane]) -> Bool {
  lanes.size == @lanes.size
    and work_left(unseen, lanes) <= @work
    and (every k, lane in lanes { k < turn or lane == @lanes[k] })
    and (@is_last or work_left(unseen, lanes) < @work or every k, lane in lanes {
      if k < turn {
        lane.has_no_mail()
          and not lane.can_run(@along, @limits)
          and not @lanes[k].can_run(@along, @limits)
      }
    })
}

proof fn work_is_shared(
  task: Task,
  k: Int,
  old_words: [u64],
  old_lanes: [Lane],
  words: [u64],
  lanes: [Lane],
) {
  require task.lane_words > 0 and task.is_turn_of(k, old_words, old_lanes, words, lanes)
  claim work_left(words, lanes) - lanes[k].frontier.work_left(task.own(words, k))
    == work_left(old_words, old_lanes) - old_lanes[k].frontier.work_left(task.own(old_words, k))

  (start, end) = (k * task.lane_words, min(k * task.lane_words + task.lane_words, words.size))
  prove words == old_words[..start] + task.own(words, k) + old_words[end..]
  prove old_words == old_words[..start] + task.own(old_words, k) + old_words[end..]
  prove lanes == old_lanes.with_item_at(k, lanes[k])
}

proof fn same_frontiers_wait(before: [Lane], after: [Lane]) {
  require after.size == before.size
    and every k, lane in after { lane.frontier == before[k].frontier }
  claim waiting_in(after) == waiting_in(before)
}
