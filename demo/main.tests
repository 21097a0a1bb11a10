import system { FakeLog, FakeStdout }

test "the demo prints both cycles, the graph between groups, and then a plan" {
  var stdout = FakeStdout.new()
  code = with Console = edit stdout, Log = FakeLog.new() { main() }
  expect code == 0
  expect stdout.out.utf8_lossy().lines() == [
    "cycle: orders -> billing -> customers -> orders",
    "cycle: store -> cache -> store",
    "[app] needs [orders billing customers]",
    "[app] needs [log]",
    "[orders billing customers] needs [store cache]",
    "[store cache] needs [log]",
    "level 0: [log]",
    "level 1: [store cache]",
    "level 2: [orders billing customers]",
    "level 3: [app]",
    "app waits because app imports orders",
    "app waits because billing imports store",
    "app waits because cache imports log",
    "if cache changes, redo [store cache] [orders billing customers] [app]",
  ]
}
