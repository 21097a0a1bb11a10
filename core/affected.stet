// Finds the groups that a change can affect, in time that doesn't depend on the graph's size.
import ./between { GroupLinks }
import ./digraph { Node }
import ./node_set { NodeSet }

// How many groups' sources are copied at a time.
const run_size = 128

// A bit for each node is much faster than a hash set, but clearing those bits is a pass over the
// graph. So a search only changes to them once it has met one in this many of the nodes, when that
// pass costs a cache line for each.
const bits_share = 512

type Marks = few(Set<Node>) | many(NodeSet)

// The groups that have been found, each once.
type Found { names: List<Node>, marks: Marks, node_count: Size }

// Lists the changed groups and all that can reach one, each once. `backward` has each group's
// sources.
pub fn groups_reaching(changed: [Node], backward: GroupLinks, node_count: Size) -> List<Node> {
  var found = Found { names: [], marks: :few(Set()), node_count }
  var done = 0, sources = List<Node>()
  found.add_all(changed)
  while done < found.names.size {
    end = min(done + run_size, found.names.size)
    backward.copy_targets(found.names[done..end], edit sources)
    found.add_all(sources)
    done = end
  }

  found.names
}

fn Found.add_all(edit self, names: [Node]) {
  if @marks is :few(_) and @names.size + names.size > @node_count / bits_share {
    var set = NodeSet.empty(@node_count)
    node_set.mark_all(edit set.words, @names)
    @marks = :many(set)
  }

  match edit @marks {
    :few(set) => for name in names {
      if set.add(name) { @names.push(name) }
    }
    :many(set) => for name in names {
      if not set.has(name) {
        set.add(name)
        @names.push(name)
      }
    }
  }
}
