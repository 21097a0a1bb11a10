// Finds the groups that a change can affect, in time that doesn't depend on the graph's size.
import ./between { GroupLinks }
import ./digraph { Node }
import ./node_set { NodeSet, has_node }
import ./partition { is_named }

// How many groups' sources are copied at a time.
const run_size = 128

// A bit for each node is much faster than a hash set, but clearing those bits is a pass over the
// graph. So a search only changes to them once it has met one in this many of the nodes, when that
// pass costs a cache line for each.
const bits_share = 512

type Marks = few(Set<Node>) | many(NodeSet)

// The groups that have been found, each once.
pub type Found { names: List<Node>, marks: Marks, node_count: Size }

spec fn Found.is_marked(self) -> Bool {
  are_distinct(@names) and (every name in @names { name < @node_count }) and match @marks {
    :few(set) => every name: Node { set.has(name) == has_node(@names, name) }
    :many(set) => set.words.size == @node_count.ceil_div(64)
      and every name: Int { set.holds(name) == has_node(@names, name) }
  }
}

pub spec fn are_distinct(names: [Node]) -> Bool {
  every j in 0..names.size {
    every i in 0..j { names[i] != names[j] }
  }
}

// Each is changed, or is a source of an earlier one.
pub spec fn are_traced(names: [Node], changed: [Node], source_rows: GroupLinks) -> Bool {
  every k, name in names {
    has_node(changed, name) or any j in 0..k { has_node(source_rows.listed(names[j]), name) }
  }
}

// A search never leaves the names, since their rows only have names.
pub spec fn is_closed(source_rows: GroupLinks, name_of: [Node]) -> Bool {
  every name in name_of {
    source_rows.has_row(name) and every source: Int {
      if has_node(source_rows.listed(name), source) { is_named(name_of, source, source) }
    }
  }
}

// Lists the changed groups and all that can reach one, each once.
pub fn groups_reaching(changed: [Node], source_rows: GroupLinks, name_of: [Node]) -> List<Node> {
  proved require is_closed(source_rows, name_of)
  proved require every name in changed { is_named(name_of, name, name) }
  claim never panics
  claim are_distinct(result) and are_traced(result, changed, source_rows)
  claim every name in result { is_named(name_of, name, name) }
  claim every name: Int {
    if has_node(changed, name) or source_rows.any_leads(result, name) { has_node(result, name) }
  }

  var found = Found { names: [], marks: :few(Set()), node_count: name_of.size }
  var done = 0, sources = List<Node>()
  found.add_all(changed)
  while done < found.names.size {
    invariant 0 <= done <= found.names.size
      and found.node_count == name_of.size
      and found.is_marked()
    invariant are_traced(found.names, changed, source_rows)
    invariant every name in found.names { is_named(name_of, name, name) }
    invariant every name: Int {
      if has_node(changed, name) or source_rows.any_leads(found.names[..done], name) {
        has_node(found.names, name)
      }
    }

    decreases (1 << 56) - done

    end = min(done + run_size, found.names.size)
    source_rows.copy_rows(found.names[done..end], edit sources)
    prove every source in sources {
      has_node(sources, source) and is_named(name_of, source, source)
    }

    found.add_all(sources)
    done = end
  }

  found.names
}

// Makes a list of groups quick to look in, at a cost that depends only on its size.
pub fn Found.of(names: [Node], node_count: Size) -> Found {
  proved require every name in names { name < node_count }
  claim result.is_marked() and result.node_count == node_count
  claim every name: Int { has_node(result.names, name) == has_node(names, name) }

  var found = Found { names: [], marks: :few(Set()), node_count }
  found.add_all(names)
  found
}

pub fn Found.has(self, name: Node) -> Bool {
  proved require @is_marked() and name < @node_count
  claim result == has_node(@names, name)

  match @marks {
    :few(set) => set.has(name)
    :many(set) => set.has(name)
  }
}

fn Found.add_all(edit self, names: [Node]) {
  proved require @is_marked() and every name in names { name < @node_count }
  claim @is_marked() and @node_count == old @node_count and has_grown(@names, old @names, names)

  if @marks is :few(_) and @names.size + names.size > @node_count / bits_share {
    var set = NodeSet.empty(@node_count)
    node_set.mark_all(edit set.words, @names)
    @marks = :many(set)
  }

  match edit @marks {
    :few(set) => for k, name in names {
      invariant are_distinct(@names) and has_grown(@names, old @names, names[..k])
      invariant every other: Node { set.has(other) == has_node(@names, other) }

      if set.add(name) { @names.push(name) }
    }
    :many(set) => for k, name in names {
      invariant are_distinct(@names) and has_grown(@names, old @names, names[..k])
      invariant set.words.size == @node_count.ceil_div(64)
        and every other: Int { set.holds(other) == has_node(@names, other) }

      if not set.has(name) {
        set.add(name)
        @names.push(name)
      }
    }
  }
}

spec fn has_grown(after: [Node], before: [Node], added: [Node]) -> Bool {
  before.is_prefix_of(after)
    and (every k in before.size..after.size { has_node(added, after[k]) })
    and every name in added { has_node(after, name) }
}
