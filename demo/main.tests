import system { FakeLog, FakeStdout }

test "one spare block is enough for a heap that two halves couldn't hold" {
  var stdout = FakeStdout.new()
  code = with Console = edit stdout, Log = FakeLog.new() { main() }
  expect code == 0
  expect stdout.out.utf8_lossy().lines().last_items(4) == [
    "pass 10 ███████████████████████████████████████···················▃·█",
    "10 passes freed 19 blocks.",
    "The peak was 258,576 of 262,144 bytes.",
    "Two halves would need at least 330,816.",
  ]
}
