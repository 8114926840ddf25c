import system { FakeLog, FakeStdout }

test "the taker ends up next to the best possible odds" {
  var stdout = FakeStdout.new()
  code = with Console = edit stdout, Log = FakeLog.new() { main() }
  expect code == 0
  expect stdout.out.utf8_lossy().lines().last_items(2) == [
    " 100000  43.2%  22.6%  34.2%  0.10",
    "The best possible odds are sure of 73.86 goals in 100.",
  ]
}
