// A set of groups' names, whose cost depends on how many it has, and not on the graph's size.
import ./digraph { Node }
import ./node_set { NodeSet, has_node }

// A bit for each node is much faster than a hash set, but clearing those bits is a pass over the
// graph. So a set only changes to them once it has met one in this many of the nodes, when that
// pass costs a cache line for each.
const bits_share = 512

type Marks = few(Set<Node>) | many(NodeSet)

pub type GroupSet { marks: Marks, pub readonly node_count: Size }

pub spec fn GroupSet.holds(self, name: Node) -> Bool {
  match @marks {
    :few(set) => set.has(name)
    :many(set) => set.holds(name)
  }
}

pub spec fn GroupSet.is_sized(self) -> Bool {
  if @marks is :many(set) { set.words.size == @node_count.ceil_div(64) }
}

// It has just the names in the list.
pub spec fn GroupSet.has_just(self, names: [Node]) -> Bool {
  @is_sized()
    and (every name in names { name < @node_count })
    and every name: Node { @holds(name) == has_node(names, name) }
}

pub spec fn are_distinct(names: [Node]) -> Bool {
  every j in 0..names.size {
    every i in 0..j { names[i] != names[j] }
  }
}

spec fn has_grown(after: [Node], before: [Node], added: [Node]) -> Bool {
  before.is_prefix_of(after)
    and (every k in before.size..after.size { has_node(added, after[k]) })
    and every name in added { has_node(after, name) }
}

pub fn GroupSet.of(names: [Node], node_count: Size) -> GroupSet {
  proved require every name in names { name < node_count }
  claim result.has_just(names) and result.node_count == node_count

  if are_many(names.size, node_count) {
    GroupSet { marks: :many(bits_of(names, node_count)), node_count }
  } else {
    GroupSet { marks: :few(Set.of(names)), node_count }
  }
}

fn are_many(count: Int, node_count: Size) -> Bool { count > node_count / bits_share }

fn bits_of(names: [Node], node_count: Size) -> NodeSet {
  proved require every name in names { name < node_count }

  var set = NodeSet.empty(node_count)
  node_set.mark_all(edit set.words, names)
  set
}

pub fn GroupSet.has(self, name: Node) -> Bool {
  proved require @is_sized() and name < @node_count
  claim result == @holds(name)

  match @marks {
    :few(set) => set.has(name)
    :many(set) => set.has(name)
  }
}

// Adds the names, and pushes those that are new onto `added`, which lists all that the set has.
pub fn GroupSet.add_all(edit self, names: [Node], edit added: List<Node>) {
  proved require @has_just(added) and are_distinct(added)
  proved require every name in names { name < @node_count }
  claim @has_just(added) and are_distinct(added)
  claim @node_count == old @node_count and has_grown(added, old added, names)

  if @marks is :few(_) and are_many(added.size + names.size, @node_count) {
    @marks = :many(bits_of(added, @node_count))
  }

  match edit @marks {
    :few(set) => for k, name in names {
      invariant are_distinct(added) and has_grown(added, old added, names[..k])
      invariant every other: Node { set.has(other) == has_node(added, other) }

      if set.add(name) { added.push(name) }
    }
    :many(set) => for k, name in names {
      invariant are_distinct(added) and has_grown(added, old added, names[..k])
      invariant set.words.size == @node_count.ceil_div(64)
        and every other: Node { set.holds(other) == has_node(added, other) }

      if not set.has(name) {
        set.add(name)
        added.push(name)
      }
    }
  }
}
