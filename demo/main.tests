import system { FakeLog, FakeStdout }

test "the demo shows what its blank could see, and ends with a verdict" {
  var stdout = FakeStdout.new()
  code = with Console = edit stdout, Log = FakeLog.new() { main() }
  output = stdout.out.utf8_lossy()
  expect code == 0
  expect output.contains("prices = [3, 8, 5]; sum = 0 + ?4; price = 8\n")
  expect output.ends_with("  total = 16\n  verdict = \"I can buy them\"\n  change = 80\n")
}
