// Why a batch can name a group without looking at the other batches.
part of nearby

// Every link that rises past `first` from below it leads to one of the entries.
spec fn are_entries(entries: [Node], links: Rows, first: Int) -> Bool {
  (every entry in entries { entry < links.row_count() }) and every from in 0..first {
    every to: Int {
      if links.leads(from, to) and to >= first { has_node(entries, to) }
    }
  }
}

spec fn Rise.notes(self, target: Int, end: Int) -> Bool {
  target < end or (target <= @highest and (target >= @next_end or has_node(@entries, target)))
}

spec fn Rise.describes(self, links: Rows, start: Int, end: Int) -> Bool {
  (every entry in @entries { entry < links.row_count() }) and every from in start..end {
    every to: Int {
      if links.leads(from, to) { @notes(to, end) }
    }
  }
}

spec fn are_rises(rises: [Rise], links: Rows, size: Int) -> Bool {
  size > 0 and every k, rise in rises {
    end = min(k * size + size, links.row_count())
    rise.next_end == end + size and rise.describes(links, k * size, end)
  }
}

spec fn is_never_leapt(rises: [Rise], k: Int, size: Int) -> Bool {
  0 <= k <= rises.size
    and every rise in rises[..k] { rise.highest < k * size or rise.highest < rise.next_end }
}

proof fn only_last_batch_enters(rises: [Rise], links: Rows, size: Int, k: Int) {
  require are_rises(rises, links, size) and k > 0 and is_never_leapt(rises, k, size)
  claim are_entries(rises[k - 1].entries, links, k * size)

  prove every from in 0..k * size {
    every to: Int {
      if links.leads(from, to) and to >= k * size { has_node(rises[k - 1].entries, to) }
    }
  } by {
    j = from / size
    prove rises[j].notes(to, min(j * size + size, links.row_count()))
  }
}

spec fn is_list_of(reached: [Node], seen: NodeSet, living: NodeSet, first: Int, size: Int) -> Bool {
  (every k: Int { seen.holds(k) == has_node(reached, first + k) })
    and every node in reached { first <= node < first + size and living.holds(node) }
}

spec fn has_all(reached: [Node], targets: [Node], living: NodeSet, first: Int) -> Bool {
  every target in targets {
    if target >= first and living.holds(target) { has_node(reached, target) }
  }
}

// No link among the living leads out of the earlier batches and the entered nodes.
spec fn is_fenced(links: Rows, living: NodeSet, first: Int, size: Int, entered: [Node]) -> Bool {
  (every node in entered { first <= node < first + size and living.holds(node) })
    and every from: Int {
      every to: Int {
        if links.leads(from, to)
            and living.holds(to)
            and (from < first or has_node(entered, from)) {
          to < first or has_node(entered, to)
        }
      }
    }
}

proof fn fence_holds_groups(links: Rows, living: NodeSet, first: Int, size: Int, entered: [Node]) {
  require is_whole(links, living) and is_fenced(links, living, first, size, entered)
  claim every a: Int {
    every b: Int {
      if are_together(links, a, b) and living.holds(a) and (a < first or has_node(entered, a)) {
        b < first or has_node(entered, b)
      }
    }
  } by {
    if are_together(links, a, b) and living.holds(a) and (a < first or has_node(entered, a)) {
      paths.holds_in_group(links, a, b, node => node < first or has_node(entered, node))
    }
  }
}

proof fn sight_is_kept(
  before: Search,
  after: Search,
  links: Rows,
  floor: Int,
  ways_out: [u64],
  old_names: [Node],
  names: [Node],
) {
  require before.can_see(links, floor, ways_out)
    and after.has_named(before, links, old_names, names)
  claim after.can_see(links, floor, ways_out)
}

// A node was living and isn't now, so it has its name, or is alone and has kept its own.
spec fn is_settled(links: Rows, node: Int, old_name: Node, name: Node) -> Bool {
  is_name_of(links, node, name) or (is_alone(links, node) and name == old_name)
}

// Only whole groups have gone from the batch, and `left` has a bit for each of its other living
// nodes.
spec fn is_batch_trimmed(
  links: Rows,
  living: NodeSet,
  first: Int,
  old_names: [Node],
  names: [Node],
  left: [u64],
) -> Bool {
  old_names.size == names.size
    and (every k: Int {
      if is_in(left, k) { k < names.size and living.holds(first + k) }
    })
    and every k, name in names {
      if living.holds(first + k) and not is_in(left, k) {
        is_settled(links, first + k, old_names[k], name) and every other: Int {
          if are_together(links, first + k, other) {
            first <= other < first + names.size and not is_in(left, other - first)
          }
        }
      } else {
        name == old_names[k]
      }
    }
}

proof fn batch_is_trimmed(
  links: Rows,
  living: NodeSet,
  start: Search,
  end: Search,
  old_names: [Node],
  names: [Node],
  aside: [u64],
  left: [u64],
) {
  require end.is_at_rest() and end.has_named(start, links, old_names, names)
  require every node: Int {
    if end.covers(node) and living.holds(node) { not end.is_unseen(node) }
  }

  require every k: Int {
    if is_in(aside, k) {
      living.holds(end.first + k) and start.is_closed(end.first + k)
    }
  }

  require every k in 0..names.size {
    start.is_closed(end.first + k) == (is_in(aside, k) or not living.holds(end.first + k))
  }

  require every k: Int {
    is_in(left, k) == (is_in(aside, k) or has_node(end.unnamed(), end.first + k))
  }

  claim is_batch_trimmed(links, living, end.first, old_names, names, left)
}

// The same, for all the nodes below `end`.
spec fn is_trimmed_up_to(
  links: Rows,
  living: NodeSet,
  old_names: [Node],
  names: [Node],
  left: [u64],
  end: Int,
) -> Bool {
  old_names.size == names.size
    and (every node: Int {
      if is_in(left, node) { node < end and living.holds(node) }
    })
    and every node, name in names {
      if node < end and living.holds(node) and not is_in(left, node) {
        is_settled(links, node, old_names[node], name) and every other: Int {
          if are_together(links, node, other) { other < end and not is_in(left, other) }
        }
      } else {
        name == old_names[node]
      }
    }
}

proof fn batch_is_added(
  links: Rows,
  living: NodeSet,
  first_names: [Node],
  old_names: [Node],
  old_left: [u64],
  names: [Node],
  left: [u64],
  first_word: Int,
  word_count: Int,
) {
  spec first = 64 * first_word
  spec end = min(first + 64 * word_count, names.size)
  spec end_word = min(first_word + word_count, left.size)

  require 0 <= first < names.size and word_count > 0 and names.size <= 64 * left.size
  require old_names.size == names.size and old_left.size == left.size
  require is_trimmed_up_to(links, living, first_names, old_names, old_left, first)
  require is_batch_trimmed(
    links,
    living,
    first,
    old_names[first..end],
    names[first..end],
    left[first_word..end_word],
  )
  require every node, name in names { first <= node < end or name == old_names[node] }
  require every i, word in left { first_word <= i < end_word or word == old_left[i] }

  claim is_trimmed_up_to(links, living, first_names, names, left, end)
}
