import system { FakeLog, FakeStdout }

test "the demo's sound is unchanged when it's bypassed, and evened out when it isn't" {
  var stdout = FakeStdout.new()
  code = with Console = edit stdout, Log = FakeLog.new() { main() }
  expect code == 0
  expect stdout.out.utf8_lossy().lines() == [
    "The delay is 1023 frames.",
    "Bypassed, the output is exactly the input, that much later: true.",
    "The input peaks at 0.100 and then 1.000.",
    "The output peaks at 0.400 and then 0.575.",
  ]
}
