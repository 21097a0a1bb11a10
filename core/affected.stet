// Finds the groups that a change can affect, in time that doesn't depend on the graph's size.
import ./between { GroupLinks }
import ./digraph { Node }
import ./group_set { GroupSet, are_distinct }
import ./node_set { has_node }
import ./partition { is_named }

// How many groups' sources are copied at a time.
const run_size = 128

// Each is changed, or is a source of an earlier one.
pub spec fn are_traced(names: [Node], changed: [Node], source_rows: GroupLinks) -> Bool {
  every k, name in names {
    has_node(changed, name) or any j in 0..k { has_node(source_rows.listed(names[j]), name) }
  }
}

// A search never leaves the names, since their rows only have names.
pub spec fn is_closed(source_rows: GroupLinks, name_of: [Node]) -> Bool {
  every name in name_of {
    source_rows.has_row(name) and every source: Int {
      if has_node(source_rows.listed(name), source) { is_named(name_of, source, source) }
    }
  }
}

// Lists the changed groups and all that can reach one, each once.
pub fn groups_reaching(changed: [Node], source_rows: GroupLinks, name_of: [Node]) -> List<Node> {
  proved require is_closed(source_rows, name_of)
  proved require every name in changed { is_named(name_of, name, name) }
  claim never panics
  claim are_distinct(result) and are_traced(result, changed, source_rows)
  claim every name in result { is_named(name_of, name, name) }
  claim every name: Int {
    if has_node(changed, name) or source_rows.any_leads(result, name) { has_node(result, name) }
  }

  var seen = GroupSet.of([], name_of.size), queue = List<Node>()
  var done = 0, sources = List<Node>()
  seen.add_all(changed, edit queue)
  while done < queue.size {
    invariant 0 <= done <= queue.size
      and seen.node_count == name_of.size
      and seen.has_just(queue)
      and are_distinct(queue)
    invariant are_traced(queue, changed, source_rows)
    invariant every name in queue { is_named(name_of, name, name) }
    invariant every name: Int {
      if has_node(changed, name) or source_rows.any_leads(queue[..done], name) {
        has_node(queue, name)
      }
    }

    decreases (1 << 56) - done

    end = min(done + run_size, queue.size)
    source_rows.copy_rows(queue[done..end], edit sources)
    prove every source in sources {
      has_node(sources, source) and is_named(name_of, source, source)
    }

    seen.add_all(sources, edit queue)
    done = end
  }

  queue
}
