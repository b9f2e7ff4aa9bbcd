import system { FakeLog, FakeStdout }

test "every call is on record after the heap has been tidied" {
  var stdout = FakeStdout.new()
  code = with Console = edit stdout, Log = FakeLog.new() { main() }
  output = stdout.out.utf8_lossy()
  expect code == 0 and output.count("relocating") >= 3
  expect output.ends_with("3000 of 3000 calls are on record.\n")
}
