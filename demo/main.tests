import system { FakeLog, FakeStdout }

test "the demo's sound is evened out, then only clipped, and then unchanged" {
  var stdout = FakeStdout.new()
  code = with Console = edit stdout, Log = FakeLog.new() { main() }
  expect code == 0
  expect stdout.out.utf8_lossy().lines() == [
    "The delay is 1023 frames.",
    "The input peaks at 0.100 and then 1.000.",
    "The output peaks at 0.400 and then 0.575.",
    "With the knob turned to dry, it peaks at 0.800.",
    "With the clipper bypassed too, it fades to exactly the input: true.",
  ]
}
