// Which nodes are in which group, arranged for lookups in both directions.
import parallel
import ./digraph { Link, Node }
import ./node_set { NodeSet }
import ./rows { Rows }
import ./scatter

// A group's index is the position of its name in `names`, and is its row in `members`.
pub data Partition {
  name_of: List<Node>,
  names: List<Node>,
  index_of_name: List<u32>,
  members: Rows,
}

// `name_of` has the lowest node of each node's group.
pub fn Partition.new(take name_of: List<Node>) -> Partition {
  node_count = name_of.size
  names = NodeSet.full(node_count).select(node => name_of[node] == node).list()
  index_of_name = scatter.positions_of(node_count, names)
  places = parallel.filled_by(node_count, node => Link {
    from: index_of_name[name_of[node]],
    to: u32(node),
  })

  members =
    Rows.of_links(places, :from, names.size, node_count) else panic("each group has an index")
  Partition { name_of, names, index_of_name, members }
}

pub fn Partition.index_of(self, node: Node) -> Size { @index_of_name[@name_of[node]] }
