import random
import ./scatter { Pair }

test "each value lands in its key's row, in order" {
  // These sizes lie on both sides of a batch's, and of a range's.
  row_count = each(1, 255, 256, 257, 1500)
  pair_count = each(0, 1, 256, 257, 3000)
  var rng = random.new(1)
  pairs = List.filled_by(pair_count, i => Pair { key: u32(rng.below(row_count)), value: u32(i) })

  var expected = List.filled(row_count, List<u32>())
  for pair in pairs { expected[pair.key].push(pair.value) }

  rows = Rows.of_pairs(row_count, Scatter(row_count, pair_count, i => pairs[i]))
  expect List.filled_by(rows.count(), row => rows.row(row).list()) == expected
}

test "rows that are built in batches come out in order" {
  row_count = each(0, 1, 256, 257, 1000)
  expected = List.filled_by(row_count, row => List.filled(row % 4, u32(row)))
  rows = Rows.build(row_count, (row, edit items) => items.extend(expected[row]))
  expect List.filled_by(rows.count(), row => rows.row(row).list()) == expected
}
