import system { FakeLog, FakeStdout }

test "the demo stops at the wire, flies over it, and lands beside the building" {
  var stdout = FakeStdout.new()
  code = with Console = edit stdout, Log = FakeLog.new() { main() }
  expect code == 0
  expect stdout.out.utf8_lossy().lines()[..4] == [
    "low: obstacle at (15, 7, 8), 23% of the way",
    "high: clear",
    "north-east: unsurveyed at (45, 14, 19), 55% of the way",
    "land at (36500, 13500)",
  ]
}
