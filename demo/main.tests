import system { FakeLog, FakeStdout }

test "the demo shows a late report, a skip that's spent and a gap that's too wide" {
  var stdout = FakeStdout.new()
  code = with Console = edit stdout, Log = FakeLog.new() { main() }
  expect code == 0

  output = stdout.out.utf8_lossy()
  lines = output.lines()
  expect lines[4] == "Fri 4   streak 5, record 5, skips 1; next: 20 pages for Mon 7, or a skip"
  expect lines[10] == "Thu 10  streak 8, record 8, skips 1; next: 20 pages for Fri 11, or a skip"
  expect lines[16] == "Wed 16  streak 9, record 9, skips 1; next: 20 pages for Tue 15"
  expect lines[17] == "Thu 17  streak 1, record 9, skips 1; next: 20 pages for Fri 18, or a skip"
}
