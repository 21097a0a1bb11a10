// Why sorting each group's crossings leaves the lowest link to each of its targets.
part of crossings

spec fn are_tangled(tangled: NodeSet, name_of: [Node]) -> Bool {
  tangled.is_over(name_of.size)
    and every node, name in name_of { tangled.holds(node) == is_tangle(name_of, name) }
}

spec fn are_sorted(list: [Crossing]) -> Bool {
  every j in 0..list.size {
    every i in 0..j {
      list[i].source < list[j].source
        or (list[i].source == list[j].source and list[i].target < list[j].target)
    }
  }
}

spec fn are_real(list: [Crossing], grouping: Grouping) -> Bool {
  every crossing in list {
    is_behind(grouping, crossing.link, crossing.source, crossing.target)
  }
}

spec fn has_link(list: [Crossing], link: Link) -> Bool {
  any crossing in list { crossing.link == link }
}

// The list has that link between the groups, or a lower one.
spec fn stands_for(list: [Crossing], link: Link, source: Int, target: Int) -> Bool {
  any crossing in list {
    crossing.source == source and crossing.target == target and is_no_higher(crossing.link, link)
  }
}

// The list stands for each of a group's links that lead out of or into a tangle.
spec fn has_lowest(list: [Crossing], grouping: Grouping, source: Int) -> Bool {
  every link: Link {
    every target: Int {
      if is_behind(grouping, link, source, target)
          and (is_tangle(grouping.name_of, source) or is_tangle(grouping.name_of, target)) {
        stands_for(list, link, source, target)
      }
    }
  }
}

spec fn is_list_for(list: [Crossing], grouping: Grouping, start: Int, end: Int) -> Bool {
  are_sorted(list)
    and are_real(list, grouping)
    and every source in start..end { has_lowest(list, grouping, source) }
}

// What has been added to `before` is the lowest crossing to each target in `found`, in order.
spec fn has_lowest_of(list: [Crossing], before: [Crossing], found: [Crossing]) -> Bool {
  before.is_prefix_of(list)
    and (every j in before.size..list.size {
      found.has(list[j]) and every i in before.size..j { list[i].target < list[j].target }
    })
    and every crossing in found {
      any j in before.size..list.size {
        list[j].target == crossing.target and is_no_higher(list[j].link, crossing.link)
      }
    }
}

proof fn group_is_added(
  before: [Crossing],
  list: [Crossing],
  gathered: [Crossing],
  sorted: [Crossing],
  grouping: Grouping,
  source: Int,
) {
  require are_sorted(before)
    and are_real(before, grouping)
    and every crossing in before { crossing.source < source }
  require are_real(gathered, grouping) and every crossing in gathered { crossing.source == source }
  require has_lowest(gathered, grouping, source)
  require is_permutation(sorted, gathered) and has_lowest_of(list, before, sorted)
  claim are_sorted(list) and are_real(list, grouping) and has_lowest(list, grouping, source)
  claim every j in before.size..list.size { list[j].source == source }
  claim every other: Int {
    if has_lowest(before, grouping, other) { has_lowest(list, grouping, other) }
  }

  prove every j in before.size..list.size { gathered.has(list[j]) and list[j].source == source }
}

proof fn batch_is_found(crossings: Crossings, grouping: Grouping, source: Int) {
  spec k = source >> crossings.batch_bits

  require crossings.holds(grouping) and 0 <= source < grouping.name_of.size

  claim 0 <= k < crossings.lists.size
    and is_list_for(crossings.lists[k], grouping, source, source + 1)

  size = 1 << crossings.batch_bits
  prove k == source / size and k * size <= source < k * size + size
}
