import system { FakeLog, FakeStdout }

test "the second read needs one request" {
  var stdout = FakeStdout.new()
  code = with Console = edit stdout, Log = FakeLog.new() { main() }
  expect code == 0
  expect stdout.out.utf8_lossy().lines().last_items(4) == [
    "Wanted: [30, 90001]",
    "  fetch 20 bytes at 1779008",
    "  record 30: reading 30 is 570",
    "  record 90001: reading 90001 is 919",
  ]
}
