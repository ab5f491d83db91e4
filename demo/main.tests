import system { FakeLog, FakeStdout }

test "every packet that arrives decodes exactly, and they're well under half their size" {
  var stdout = FakeStdout.new()
  code = with Console = edit stdout, Log = FakeLog.new() { main() }
  expect code == 0
  expect stdout.out.utf8_lossy().lines() == [
    "462 contexts share 13 tables, in 15786 bytes",
    "28109 bytes were sent as 10893",
    "800 of 1000 packets arrived, and 800 decoded exactly",
  ]
}
