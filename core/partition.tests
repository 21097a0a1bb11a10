test "a giant, a small tangle and a lone node each have their members" {
  // The odd nodes are a giant, 2 and 998 are a tangle, and the others are alone.
  name_of = List.filled_by(
    1000,
    node => u32(if node % 2 == 1 { 1 } else if node == 998 { 2 } else { node }),
  )
  partition = Partition(name_of, [])
  expect partition.giants.map(giant => giant.name) == [1] and partition.tangles.set.list() == [1, 2]
  expect partition.members(1) == List.filled_by(500, k => u32(2 * k + 1))
  expect partition.members(2) == [2, 998] and partition.members(4) == [4]
  expect partition.renamed.list() == [998] and partition.names.size == 500
}

test "a tangle of few nodes is a giant if it has many of the links, and is only listed once" {
  // The first 50 nodes are one tangle, and the last 500 are another.
  name_of = List.filled_by(1000, node => u32(if node < 50 { 0 } else { min(node, 500) }))
  sources = List.filled_by(1000, node => u32(node)) + List.filled_by(1000, k => u32(k % 50))
  expect Partition(name_of, sources).giants.map(giant => giant.name) == [500, 0]
}

test "a lone node is no giant, though it's the whole graph" {
  expect Partition([0], [0, 0]).giants.is_empty() and Partition([], []).names.is_empty()
}
