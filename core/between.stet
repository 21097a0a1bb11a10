// Builds the smaller graph whose nodes are the groups.
import ./digraph { Graph, Node }
import ./node_set { NodeSet }
import ./partition { Giant, Partition }
import ./rows { Rows }

// Has a row for each group, with the names of the other groups that it links to, lowest first.
pub fn links_between(graph: Graph, partition: Partition) -> Rows {
  Rows.build(partition.names.size, (index, edit targets) => {
    name = partition.names[index]
    if partition.giants.first_where(giant => giant.name == name) is some(giant) {
      targets.append(targets_of_giant(graph, partition, giant))
    } else {
      first = targets.size
      for member in partition.members(name) {
        for target in graph.targets(member) {
          other = partition.name_of[target]
          if other != name { targets.push(other) }
        }
      }

      sort_and_dedup_from(edit targets, first)
    }
  })
}

// Most of a giant's links stay inside it. So this never reads them, and has the other nodes look
// for a link from the giant, in parallel.
fn targets_of_giant(graph: Graph, partition: Partition, giant: Giant) -> List<Node> {
  outside = NodeSet.full(graph.node_count()).without(giant.nodes)
  graph.backward.linked_to(giant.nodes, outside).image(node => partition.name_of[node]).list()
}

fn sort_and_dedup_from(edit names: List<Node>, first: Int) {
  if names.size - first < 2 { return }
  names[first..].sort()

  var end = first + 1
  for at in first + 1..names.size {
    if names[at] != names[end - 1] {
      names[end] = names[at]
      end += 1
    }
  }

  names.truncate(end)
}
