test "tasks are small, but never split an island" {
  // The first 600 nodes are one island, and the others are in pairs that lie far apart.
  labels = List.filled_by(2000, node => u32(if node < 600 { 0 } else { 600 + (node - 600) % 700 }))
  (nodes, bounds) = plan_tasks(labels)
  expect bounds == [0, 600, 768, 1024, 1280, 1536, 1792, 2000]
  expect nodes[598..604] == [598, 599, 600, 1300, 601, 1301]
}
