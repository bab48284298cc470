import system { FakeLog, FakeStdout }

test "the demo samples both servers, and even the rarest region" {
  var stdout = FakeStdout.new()
  code = with Console = edit stdout, Log = FakeLog.new() { main() }
  printed = stdout.out.utf8_lossy()
  expect code == 0
  expect printed.starts_with("Typical of all 200,000 requests:\n")
  expect printed.contains("Of 20 from the islands:\n")
  expect printed.count("  #") == 5 + 5 + 3 * 2
}
