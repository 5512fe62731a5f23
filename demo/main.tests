import system { FakeLog, FakeStdout }

test "the demo reports on each part of the day" {
  var stdout = FakeStdout.new()
  code = with Console = edit stdout, Log = FakeLog.new() { main() }
  expect code == 0
  expect stdout.out.utf8_lossy().lines() == [
    "24 responses, in blocks of 4",
    "The table takes 21 bytes.",
    "0..8: mostly ok. Above a quarter: ok (6)",
    "8..16: mostly timeout. Above a quarter: timeout (4), refused (3)",
    "16..24: mostly ok. Above a quarter: ok (3), not_found (3)",
    "5..19: mostly ok. Above a quarter: ok (5), timeout (4)",
  ]
}
