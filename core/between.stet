// Builds the smaller graph whose nodes are the groups.
import parallel
import ./digraph { Graph, Node }
import ./node_set { NodeSet }
import ./partition { Partition }
import ./rows { Rows }

// A group with more than one part in this many of the nodes is too much work for one thread.
const giant_share = 8

// Has a row for each group, with the names of the other groups that it links to, lowest first.
pub fn links_between(graph: Graph, partition: Partition) -> Rows {
  Rows.build(partition.names.size, (index, edit targets) => {
    name = partition.names[index]
    if partition.members.size_of(index) * giant_share > graph.node_count() {
      targets.append(targets_of_giant(graph, partition, name))
    } else {
      first = targets.size

      // All the members are in one list, so looking ahead runs on into the next groups.
      members = partition.members.items[..]
      for at in partition.members.starts.at(index)..partition.members.starts.at(index + 1) {
        graph.forward.prefetch_ahead(members, at)
        graph.forward.prefetch_entries(members, at, partition.name_of)
        for target in graph.targets(members[at]) {
          other = partition.name_of[target]
          if other != name { targets.push(other) }
        }
      }

      sort_and_dedup_from(edit targets, first)
    }
  })
}

// Most of a giant's links stay inside it. So this never reads them, and has the other nodes look
// for a link from the giant, in parallel.
fn targets_of_giant(graph: Graph, partition: Partition, name: Node) -> List<Node> {
  all = NodeSet.full(graph.node_count())
  giant = all.select(node => partition.name_of[node] == name)
  entries = all.without(giant).select(node => graph.sources(node).any(source => giant.has(source)))
  parallel.filter(partition.names, other => {
    partition.members.row(partition.index_of_name[other]).any(member => entries.has(member))
  })
}

fn sort_and_dedup_from(edit names: List<Node>, first: Int) {
  if names.size - first < 2 { return }
  names[first..].sort()

  var end = first + 1
  for at in first + 1..names.size {
    if names[at] != names[end - 1] {
      names[end] = names[at]
      end += 1
    }
  }

  names.truncate(end)
}
