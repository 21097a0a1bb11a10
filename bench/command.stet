// What the benchmarks share: reading their arguments, and printing a table.
import knots
import ../test/support/shapes { Shape }

// The shapes that stand for real callers' graphs.
pub const realistic_shapes: List<Shape> = [:crawl, :social, :deps, :roads]

pub data Arguments { node_count: Size, shapes: List<Shape> }

// Reads a number of nodes, and then any shapes to time in place of the usual ones. If those are
// wrong, it says how to run the program and returns none.
pub fn read_arguments(program: Str, usual: [Shape]) -> Arguments? {
  arguments = parse(Env.args().map(word => "{word}"), usual)
  if arguments is none {
    Log.line("usage: {program} NODES [SHAPE...], with at least 4 nodes")
  }

  arguments
}

fn parse(words: [Text], usual: [Shape]) -> Arguments? {
  node_count = try words.first()?.to_int()
  if not 4 <= node_count <= knots.max_nodes { return none }
  Arguments { node_count, shapes: try shapes.named(words[1..], usual) }
}

pub fn print_row(cells: [Text], width: Size = 10) {
  Console.print(cells.map(cell => cell.pad_start(width)).join(""))
}
