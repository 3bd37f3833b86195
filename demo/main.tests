import system { FakeLog, FakeStdout }

test "the demo prints what to ship, what to buy and the shared words" {
  var stdout = FakeStdout.new()
  code = with Console = edit stdout, Log = FakeLog.new() { main() }
  expect code == 0
  expect stdout.out.utf8_lossy().lines() == [
    "Can ship now: M6 bolt x12, M6 nut x10",
    "Have to buy: M6 nut x2, M8 washer x24",
    "Left afterward: M6 bolt x28",
    "3 of 12 words are shared: sat x1, the x2",
  ]
}
