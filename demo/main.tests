import system { FakeLog, FakeStdout }

test "only the careless service is fooled" {
  var stdout = FakeStdout.new()
  code = with Console = edit stdout, Log = FakeLog.new() { main() }
  expect code == 0
  expect stdout.out.utf8_lossy().lines() == [
    "Reading the shared memory directly:",
    "  The name's size passed a limit of 16, and then was 246.",
    "Through a Reader with 64 bytes of scratch space:",
    "  Received notes.txt, of 100000 bytes with checksum 100000.",
    "  It fetched 100024 of 100025 bytes, and 0 of them twice.",
    "Through a Reader with only 12:",
    "  Refused: the request needs more scratch space than Limits.bytes.",
    "  It fetched 7 of 100025 bytes, and 0 of them twice.",
  ]
}
