import system { FakeLog, FakeStdout }

test "the elbow stays as thick as the arm" {
  var stdout = FakeStdout.new()
  code = with Console = edit stdout, Log = FakeLog.new() { main() }
  expect code == 0
  expect stdout.out.utf8_lossy().lines() == [
    "bend 0, twist 0: elbow 2.00 across, top of wrist at (8.00, 1.00, 0.00)",
    "bend 90, twist 0: elbow 2.00 across, top of wrist at (3.00, 4.00, 0.00)",
    "bend 0, twist 170: elbow 2.00 across, top of wrist at (8.00, -0.98, 0.17)",
    "bend 120, twist 90: elbow 2.00 across, top of wrist at (2.00, 3.46, 1.00)",
  ]
}
