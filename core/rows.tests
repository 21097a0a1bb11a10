import random

fn Rows.lists(self) -> List<List<u32>> { List.filled_by(@count(), row => @row(row).list()) }

fn expected_rows(row_count: Size, links: [Link]) -> List<List<u32>> {
  var expected = List.filled(row_count, List<u32>())
  for link in links { expected[link.from].push(link.to) }
  expected
}

// Each key is at most `spread` past a point that moves steadily through the rows.
fn drifting_links(row_count: Size, link_count: Size, spread: Int) -> List<Link> {
  var rng = random.new(1)
  List.filled_by(link_count, i => {
    Link { from: u32((i * row_count / link_count + rng.below(spread)) % row_count), to: u32(i) }
  })
}

test "each value lands in its key's row, in order" {
  // These sizes lie on both sides of a range's, and of a block's.
  row_count = each(1, 256, 257, 1500)
  link_count = each(0, 1, 1024, 1025, 9000)
  links = drifting_links(row_count, link_count, each(1, 40, 1500))
  expected = expected_rows(row_count, links)
  expect Rows.of_links(links, :from, row_count, link_count)?.lists() == expected

  turned = links.map(link => Link { from: link.to, to: link.from })
  expect Rows.of_links(turned, :to, row_count, link_count)?.lists() == expected
}

test "links keep their order when some blocks are copied and others aren't" {
  scattered = drifting_links(1500, 1024, 1500)
  close = drifting_links(300, 1024, 40)
  links = scattered + close + close + scattered + close + scattered
  expect Rows.of_links(links, :from, 1500, 1024)?.lists() == expected_rows(1500, links)
}

test "one link that's out of order is noticed, wherever it is" {
  var links = drifting_links(600, 20_000, 1)
  links[each(1, 255, 256, 600, 1023, 1024, 19_999)].from = each(0, 599)
  expect Rows.of_links(links, :from, 600, 20_000)?.lists() == expected_rows(600, links)
}

test "a value can use all of its bits" {
  links = drifting_links(1500, 3000, 1500).map(link => Link { ..link, to: 0xffff_fffe - link.to })
  expect Rows.of_links(links, :from, 1500, 0xffff_ffff)?.lists() == expected_rows(1500, links)
}

test "a key that's out of range is refused, wherever it is" {
  var links = drifting_links(600, 3000, each(1, 600))
  links[each(0, 1023, 1024, 2999)].from = each(600, 0xffff_ffff)
  expect Rows.of_links(links, :from, 600, 3000) is none
}

test "the wide starts that over four billion links need give the same rows" {
  links = drifting_links(600, 3000, each(1, 600))
  expect sort_links<Int>(links, :from, 600, 3000)?.lists() == expected_rows(600, links)
}

test "rows that are built in batches come out in order" {
  row_count = each(0, 1, 256, 257, 1000)
  expected = List.filled_by(row_count, row => List.filled(row % 4, u32(row)))
  rows = Rows.build(row_count, (row, edit items) => items.extend(expected[row]))
  expect rows.lists() == expected
}

test "a wanted item is found at any depth in its row, unless it's the row's own number" {
  // Row r has r % 9 items, which count down to 0. Only row 12 is left out of the search.
  rows = Rows.build(3000, (row, edit items) => {
    for item in reverse 0..row % 9 { items.push(u32(item)) }
  })

  var wanted = NodeSet.empty(3000), among = NodeSet.full(3000)
  wanted.add(1)
  wanted.add(2)
  among.remove(12)
  expect rows.linked_to(wanted, among).list()
    == List.filled_by(3000, row => u32(row)).filter(row => row % 9 >= 2 and row != 12)

  own = Rows.build(3, (row, edit items) => items.extend(List.filled(7, u32(row))))
  expect own.linked_to(NodeSet.full(3), NodeSet.full(3)).count() == 0
}
