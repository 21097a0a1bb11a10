// Why each group's row has just the groups that it links to.
part of row_writer

proof fn giant_leads_there(grouping: Grouping, against: Rows, giant: Giant) {
  require is_reverse(grouping.links, against)
    and is_set_of(giant.nodes, grouping.name_of, giant.name)
  claim every node, name in grouping.name_of {
    name == giant.name
      or probe.is_linked(against, node, giant.nodes.words) == grouping.leads(giant.name, node)
  }
}

spec fn are_renamed_links(grouping: Grouping, names: [Node], links: [Node], ends: [Int]) -> Bool {
  are_ends(ends, names.size, links.size) and every k, name in names {
    every other: Int {
      has_node(links[start_of(ends, k)..ends[k]], other) == grouping.joins(name, other)
    }
  }
}

proof fn renaming_finds_groups(
  grouping: Grouping,
  names: [Node],
  copied: [Node],
  links: [Node],
  ends: [Int],
) {
  require is_graph(grouping.links) and grouping.links.row_count() == grouping.name_of.size
  require names.size > 0
    and are_copied_links(grouping, names, copied, ends)
    and links.size == copied.size
  require every at in 0..ends[names.size - 1] {
    is_renamed(grouping.name_of, copied[at], links[at])
  }

  claim are_renamed_links(grouping, names, links, ends)

  prove every k, name in names {
    every other: Int {
      has_node(links[start_of(ends, k)..ends[k]], other) == grouping.joins(name, other)
    }
  } by {
    (before, after) = (copied[start_of(ends, k)..ends[k]], links[start_of(ends, k)..ends[k]])
    prove every at, node in before {
      has_node(before, node)
        and grouping.leads(name, node)
        and is_named(grouping.name_of, node, after[at])
    }
  }
}

proof fn sizes_add_up(grouping: Grouping, names: [Node], sizes: [u32], count: Int) {
  require are_sizes(grouping, names, sizes) and 0 <= count <= names.size
  decreases count
  claim sizes[..count].sum() == grouping.rows_of(names[..count]).size

  if count > 0 { sizes_add_up(grouping, names, sizes, count - 1) }
}

pub proof fn row_is_in_rows(grouping: Grouping, names: [Node], sizes: [u32], j: Int) {
  require are_sizes(grouping, names, sizes) and 0 <= j < names.size
  claim sizes[..j].sum() <= sizes[..j + 1].sum() <= grouping.rows_of(names).size
  claim grouping.rows_of(names)[sizes[..j].sum()..sizes[..j + 1].sum()]
    == grouping.targets(names[j])

  sizes_add_up(grouping, names, sizes, j)
}
