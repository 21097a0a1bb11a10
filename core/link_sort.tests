import random
import ../test/support/drawing { turned }
import ./rows { lists_in }

fn expected_rows(row_count: Size, links: [Link]) -> List<List<u32>> {
  var expected = List.filled(row_count, List<u32>())
  for link in links { expected[link.from].push(link.to) }
  expected
}

// Each key is at most `spread` past a point that moves steadily through the rows.
fn drifting_links(row_count: Size, link_count: Size, spread: Int) -> List<Link> {
  var rng = random.new(1)
  List.filled_by(link_count, i => {
    Link { from: u32((i * row_count / link_count + rng.below(spread)) % row_count), to: u32(i) }
  })
}

test "each value lands in its key's row, in order" {
  // These sizes lie on both sides of a range's, and of a block's.
  row_count = each(1, 256, 257, 1500)
  link_count = each(0, 1, 1024, 1025, 9000)
  links = drifting_links(row_count, link_count, each(1, 40, 1500))
  expected = expected_rows(row_count, links)
  expect lists_in(by_from(links, row_count, link_count)) == expected

  var spool = Spool.new()
  expect lists_in(rows_of(turned(links), :to, row_count, link_count, edit spool)) == expected
}

test "links keep their order when some blocks are copied and others aren't" {
  scattered = drifting_links(1500, 1024, 1500)
  close = drifting_links(300, 1024, 40)
  links = scattered + close + close + scattered + close + scattered
  expect lists_in(by_from(links, 1500, 1024)) == expected_rows(1500, links)
}

test "one link that's out of order is noticed, wherever it is" {
  var links = drifting_links(600, 20_000, 1)
  links[each(1, 255, 256, 600, 1023, 1024, 19_999)].from = each(0, 599)
  expect lists_in(by_from(links, 600, 20_000)) == expected_rows(600, links)
}

test "a value can use all of its bits" {
  links = drifting_links(1500, 3000, 1500).map(link => Link { ..link, to: 0xffff_fffe - link.to })
  expect lists_in(by_from(links, 1500, 0xffff_ffff)) == expected_rows(1500, links)
}

test "a key that's out of range is refused, wherever it is" {
  var links = drifting_links(600, 3000, each(1, 600))
  links[each(0, 1023, 1024, 2999)].from = each(600, 0xffff_ffff)
  var spool = Spool.new()
  expect rows_of(links, :from, 600, 3000, edit spool) fails OutOfRange {}
}

test "a value that's too large for the spool is refused" {
  var links = drifting_links(600, 3000, 600)
  links[each(0, 1023, 1024, 2999)].to = each(3000, 0xffff_ffff)
  var spool = Spool.new()
  expect rows_of(links, :from, 600, 3000, edit spool) fails OutOfRange {}
}

test "the wide starts that over four billion links need give the same rows" {
  links = drifting_links(600, 3000, each(1, 600))
  var spool = Spool.new()
  expect lists_in(sort_links<Int>(links, :from, 600, 3000, edit spool)) == expected_rows(600, links)
}

test "a spool that's been used leaves nothing of its old links" {
  var spool = Spool.new()
  for link_count in [9000, 2000, 12_000] {
    links = drifting_links(1500, link_count, 1500)
    expect lists_in(rows_of(links, :from, 1500, link_count, edit spool))
      == expected_rows(1500, links)
  }
}
