import system { FakeLog, FakeStdout }

test "the demo prints both cycles, and then the graph between groups" {
  var stdout = FakeStdout.new()
  code = with Console = edit stdout, Log = FakeLog.new() { main() }
  expect code == 0
  expect stdout.out.utf8_lossy().lines() == [
    "cycle: orders -> billing -> customers -> orders",
    "cycle: store -> cache -> store",
    "[app] needs [orders billing customers]",
    "[app] needs [log]",
    "[orders billing customers] needs [store cache]",
    "[store cache] needs [log]",
  ]
}
