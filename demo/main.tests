import system { FakeLog, FakeStdout }

test "the demo reads its hour back, and loses one epoch to a cut and one section to damage" {
  set_time_limit(120s)
  var stdout = FakeStdout.new()
  code = with Console = edit stdout, Log = FakeLog.new() { main() }
  expect code == 0
  expect stdout.out.utf8_lossy().lines() == [
    "183399 ranges took 173693 bytes, or 7.6 bits each",
    "read back exactly: true",
    "after 3599 good epochs, the record at byte 173652 is incomplete",
    "reading stopped at byte 0, and resumed at 10999",
    "salvaged 3300 epochs",
  ]
}
