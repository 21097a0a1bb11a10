test "a giant, a small tangle and a lone node each have their members" {
  // The odd nodes are a giant, 2 and 998 are a tangle, and the others are alone.
  name_of = List.filled_by(
    1000,
    node => u32(if node % 2 == 1 { 1 } else if node == 998 { 2 } else { node }),
  )
  partition = Partition(name_of)
  expect partition.giants.map(giant => giant.name) == [1] and partition.tangles.set.list() == [1, 2]
  expect partition.members(1) == List.filled_by(500, k => u32(2 * k + 1))
  expect partition.members(2) == [2, 998] and partition.members(4) == [4]
  expect partition.renamed.list() == [998] and partition.names.size == 500
}

test "a lone node is no giant, though it's the whole graph" {
  expect Partition([0]).giants.is_empty() and Partition([]).names.is_empty()
}
