import system { FakeLog, FakeStdout }

test "the film spreads, is missed while a node is off, and survives its move" {
  set_time_limit(120s)
  var stdout = FakeStdout.new()
  code = with Console = edit stdout, Log = FakeLog.new() { main() }
  printed = stdout.out.utf8_lossy()
  expect code == 0
  expect printed.contains("from 16 MiB: nodes [0, 1, 2]\n")
  expect printed.contains("note: Buy a fourth machine.\n  film: node 2 is unavailable\n")
  expect printed.contains("] 0 of 16384 KiB\n")
  expect printed.count("it's intact: true") == 2
}
