// Turns what the steps have proved into the words of the spec.
part of groups

spec fn all_nodes(graph: Graph) -> [Node] {
  opaque

  claim result.size == graph.forward.row_count() and every k, node in result { node == k }

  range_list(0, graph.forward.row_count()).map(node => u32(node))
}

spec fn Groups.grouping(self, graph: Graph) -> Grouping { Grouping.of(graph.forward, @partition) }

spec fn Groups.example(self, name: Int) -> [Node] {
  @cycles.listed(node_set.rank(@partition.tangles.set.words, name))
}

pub spec fn Groups.is_answer_for(self, graph: Graph) -> Bool {
  are_group_names(graph.forward, @partition.name_of)
    and @links.holds(@grouping(graph), @partition.names)
    and cycles.are_examples(@cycles, graph.forward, @partition.tangles.set)
    and is_rising(@knots)
    and every node: Int {
      has_node(@knots, node)
        == (@links.self_linked.holds(node) or @partition.tangles.set.holds(node))
    }
}

proof fn walk_has_steps(graph: Graph, walk: Walk, from: Int, to: Int) {
  require graph.has_walk(walk, from, to)
  decreases walk.nodes.size
  claim reaches_in(graph.forward, from, to, walk.nodes.size - 1)

  if walk.nodes.size > 1 {
    last = walk.nodes.size - 1
    walk_has_steps(graph, Walk { nodes: walk.nodes[..last] }, from, walk.nodes[last - 1])
  }
}

proof fn walk_reaches(graph: Graph, walk: Walk, from: Int, to: Int) {
  require graph.has_walk(walk, from, to)
  claim graph.reaches(from, to)
}

proof fn walk_goes_on(graph: Graph, from: Int, via: Int, to: Int) {
  require graph.reaches(from, via) and graph.has_link(via, to)
  claim graph.reaches(from, to)

  prove every walk: Walk {
    if graph.has_walk(walk, from, via) { graph.reaches(from, to) }
  } by {
    walk_reaches(graph, Walk { nodes: walk.nodes + [to] }, from, to)
  }
}

pub proof fn walk_is_path(graph: Graph, from: Int, to: Int) {
  claim graph.reaches(from, to) == reaches(graph.forward, from, to)

  if graph.reaches(from, to) {
    prove every walk: Walk {
      if graph.has_walk(walk, from, to) { reaches(graph.forward, from, to) }
    } by {
      walk_has_steps(graph, walk, from, to)
    }
  } else if reaches(graph.forward, from, to) {
    walk_reaches(graph, Walk { nodes: [from] }, from, from)
    prove every a: Int {
      every b: Int {
        if graph.has_link(a, b) and graph.reaches(from, a) { graph.reaches(from, b) }
      }
    } by {
      if graph.has_link(a, b) and graph.reaches(from, a) { walk_goes_on(graph, from, a, b) }
    }

    paths.holds_along(graph.forward, from, to, node => graph.reaches(from, node))
  }
}

proof fn groups_are_right(graph: Graph, groups: Groups) {
  require groups.is_answer_for(graph)
  claim every a, name in groups.partition.name_of {
    every b, other in groups.partition.name_of {
      (name == other) == (graph.reaches(a, b) and graph.reaches(b, a))
    }
  } by {
    paths.names_are_groups(graph.forward, groups.partition.name_of)
    walk_is_path(graph, a, b)
  }
}

proof fn lists_are_right(graph: Graph, groups: Groups) {
  require groups.is_answer_for(graph)
  claim every name in groups.partition.name_of {
    groups.partition.names.get(node_set.rank(groups.partition.name_numbers.set.words, name)) == name
  }
}

proof fn knots_are_right(graph: Graph, groups: Groups) {
  spec name_of = groups.partition.name_of

  require groups.is_answer_for(graph)

  claim every name: Int {
    groups.links.self_linked.holds(name)
      == (is_named(name_of, name, name)
        and not is_tangle(name_of, name)
        and graph.has_link(name, name))
  }

  claim every name: Node {
    if is_named(name_of, name, name) and groups.partition.members(name) returns members {
      members.size > 0 and (members.size > 1) == is_tangle(name_of, name)
    }
  }
}

proof fn cycles_are_right(graph: Graph, groups: Groups) {
  spec name_of = groups.partition.name_of

  require groups.is_answer_for(graph)

  claim every name in name_of {
    cycle = groups.example(name)
    if is_tangle(name_of, name) {
      cycle.size > 1
        and cycles.is_cycle(graph.forward, cycle)
        and every k, node in cycle { (node == name) == (k == 0) and is_named(name_of, node, name) }
    }
  } by {
    paths.names_are_groups(graph.forward, name_of)
    unfold cycles.is_example(graph.forward, name, groups.example(name))
  }
}

proof fn cycles_are_shortest(graph: Graph, groups: Groups) {
  require groups.is_answer_for(graph)
  claim every name in groups.partition.name_of {
    every walk: Walk {
      every last: Int {
        if graph.has_walk(walk, name, last) and last != name and graph.has_link(last, name) {
          not is_tangle(groups.partition.name_of, name)
            or groups.example(name).size <= walk.nodes.size
        }
      }
    }
  } by {
    walk_has_steps(graph, walk, name, last)
    unfold cycles.is_example(graph.forward, name, groups.example(name))
  }
}

proof fn targets_are_right(graph: Graph, groups: Groups) {
  require groups.is_answer_for(graph)
  claim every name in groups.partition.name_of {
    has_node(groups.partition.names, name)
      and is_rising(groups.links.listed(name))
      and every other: Int {
        has_node(groups.links.listed(name), other)
          == (other != name and groups.grouping(graph).joins(name, other))
      }
  } by {
    groupings.targets_are_rising(groups.grouping(graph), name)
  }
}

proof fn targets_never_lead_back(graph: Graph, groups: Groups) {
  require groups.is_answer_for(graph)
  claim every node, name in groups.partition.name_of {
    every target in groups.links.listed(name) {
      graph.reaches(node, target) and not graph.reaches(target, node)
    }
  } by {
    targets_are_right(graph, groups)
    prove has_node(groups.links.listed(name), target)
    paths.paths_join(graph.forward)
    paths.names_are_groups(graph.forward, groups.partition.name_of)
    walk_is_path(graph, node, target)
    walk_is_path(graph, target, node)
  }
}

proof fn methods_return(graph: Graph, groups: Groups, node: Node) {
  spec name = groups.partition.name_of[node]

  require groups.is_answer_for(graph) and node < graph.forward.row_count()

  claim groups.group_of(node) returns _
  claim groups.index_of(node) returns _
  claim groups.members(node) returns _
  claim groups.cycle(node) returns _
  claim groups.targets(node) returns _

  prove has_node(groups.partition.names, name)
  cycles_are_right(graph, groups)
  node_set.rank_of_node(groups.partition.name_numbers.set.words, name)
  node_set.rank_of_node(groups.partition.tangles.set.words, name)
  node_set.rank_is_at_most_node(groups.partition.name_numbers.set.words, name)
  node_set.rank_is_at_most_node(groups.partition.tangles.set.words, name)
}

proof fn links_are_counted(graph: Graph, groups: Groups) {
  require groups.is_answer_for(graph)
    and every name in groups.partition.names { groups.targets(name) returns _ }
  claim groups.link_count() == groups.names().sum(name => groups.targets(name).size)

  prove every name in groups.partition.names {
    has_node(groups.partition.names, name)
      and groups.targets(name).size == groups.grouping(graph).targets(name).size
  }
}

proof fn joins_are_links(graph: Graph, groups: Groups, name: Node, target: Node) {
  spec nodes = all_nodes(graph)

  require groups.is_answer_for(graph)

  claim groups.grouping(graph).joins(name, target) == any from in nodes {
    any to in nodes {
      groups.group_of(from) == name and graph.has_link(from, to) and groups.group_of(to) == target
    }
  }

  prove every node, own in groups.partition.name_of {
    nodes[node] == node and groups.group_of(nodes[node]) == own
  }
}
