// Why counting each row's links says where the rows start.
part of link_sort

spec fn links_below(links: [Link], side: Side, key: Int) -> Int {
  links.count(link => key_of(link, side) < key)
}

spec fn links_in(links: [Link], side: Side, first_key: Int, end_key: Int) -> Int {
  links_below(links, side, end_key) - links_below(links, side, first_key)
}

spec fn are_sizes<S: Start + Plain>(
  sizes: [S],
  links: [Link],
  side: Side,
  start: Int,
  end: Int,
) -> Bool {
  every key in start..end {
    0 <= key < sizes.size and sizes[key].to_int() == values_at(links, side, key).size
  }
}

spec fn are_starts<S: Start + Plain>(
  firsts: [S],
  links: [Link],
  side: Side,
  start: Int,
  end: Int,
) -> Bool {
  every key in start..end {
    0 <= key < firsts.size and firsts[key].to_int() == links_below(links, side, key)
  }
}

spec fn are_bounds(bounds: [Int], links: [Link], side: Side, row_count: Int, size: Int) -> Bool {
  every range, bound in bounds {
    bound == links_below(links, side, min(range * size, row_count))
  }
}

spec fn are_placed(items: [u32], links: [Link], side: Side, row_count: Int) -> Bool {
  every key in 0..row_count {
    (start, end) = (links_below(links, side, key), links_below(links, side, key + 1))
    start <= end <= items.size and items[start..end] == values_at(links, side, key)
  }
}

proof fn rows_lie_end_to_end(links: [Link], side: Side, row_count: Int) {
  claim every key in 0..row_count {
    links_below(links, side, key + 1)
      == links_below(links, side, key) + values_at(links, side, key).size
  }

  claim every later in 0..row_count + 1 {
    every key in 0..later {
      links_below(links, side, key) <= links_below(links, side, later)
    }
  }
}

proof fn all_links_are_below(links: [Link], side: Side, row_count: Int) {
  require keys_below(links, side, row_count)
  claim links_below(links, side, row_count) == links.size
    and links_below(links, side, row_count + 1) == links.size
}

proof fn sizes_add_up<S: Start + Plain>(sizes: [S], links: [Link], side: Side, first_key: Int) {
  require every k, size in sizes { size.to_int() == values_at(links, side, first_key + k).size }
  decreases sizes.size
  claim sizes.sum(size => size.to_int()) == links_in(links, side, first_key, first_key + sizes.size)

  if sizes.size > 0 {
    sizes_add_up(sizes[..sizes.size - 1], links, side, first_key)
  }
}

proof fn totals_add_up(
  totals: [Int],
  bounds: [Int],
  links: [Link],
  side: Side,
  row_count: Size,
  size: Size,
) {
  require size > 0
    and totals.size == row_count.ceil_div(size)
    and bounds.size == totals.size + 1
    and bounds[0] == 0
  require every range, total in totals {
    bounds[range + 1] == bounds[range] + total
      and total == links_in(links, side, range * size, min(range * size + size, row_count))
  }

  claim are_bounds(bounds, links, side, row_count, size)

  prove links_below(links, side, 0) == 0
}

// If the links' values rise, so do those of each row.
pub proof fn rows_keep_order(links: [Link], key: Int) {
  require every j in 0..links.size {
    every i in 0..j { links[i].to < links[j].to }
  }

  decreases links.size
  claim is_rising(values_at(links, :from, key))
  claim every value: Int {
    has_node(values_at(links, :from, key), value)
      == any link in links { link.from == key and link.to == value }
  }

  if links.last() is some(last) {
    rest = links[..links.size - 1]
    rows_keep_order(rest, key)
  }
}

pub proof fn items_are_values(sorted: Rows, links: [Link], row_count: Size, value_count: Int) {
  require are_rows_of(sorted, links, :from, row_count) and values_below(links, :from, value_count)
  claim every at, item in sorted.items { item < value_count } by {
    rows.item_has_row(sorted, at, row_count)
  }
}
