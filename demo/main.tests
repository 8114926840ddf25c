import system { FakeLog, FakeStdout }

test "the taker ends up next to the best possible odds" {
  var stdout = FakeStdout.new()
  code = with Console = edit stdout, Log = FakeLog.new() { main() }
  expect code == 0
  expect stdout.out.utf8_lossy().lines().last_items(2) == [
    " 100000  42.4%  23.2%  34.5%  0.29",
    "The best possible odds are sure of 73.86 goals in 100.",
  ]
}
