test "the arguments are a number of nodes, and any shapes in place of the usual ones" {
  expect parse(["4"], [:web]) == Arguments { node_count: 4, shapes: [:web] }
  expect parse(["9", "ring", "grid"], [:web]) == Arguments { node_count: 9, shapes: [:ring, :grid] }
}

test "a bad number or an unknown shape is refused" {
  expect parse([], [:web]) is none and parse(["9", "circle"], [:web]) is none
  expect parse([each("3", "4294967296", "many")], [:web]) is none
}
