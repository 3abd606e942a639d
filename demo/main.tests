import system { FakeLog, FakeStdout }

test "the demo prints its range and its report" {
  set_time_limit(120s)
  var stdout = FakeStdout.new()
  with Console = edit stdout, Log = FakeLog.new() { main() }
  printed = stdout.out.utf8_lossy()
  lines = printed.lines()
  expect lines.size == 2
  expect lines[0] == "from -Infinity to Infinity, median 14.5"
  expect lines[1].starts_with("1000003 values: ")
}
