import system { FakeLog, FakeStdout }

test "the demo draws a braid and finds the three bobs" {
  var stdout = FakeStdout.new()
  code = with Console = edit stdout, Log = FakeLog.new() { main() }
  printed = stdout.out.utf8_lossy()
  expect code == 0
  expect printed.contains("  R   G   B\n    X     |\n  G   R   B\n  |     X\n  G   B   R\n")
  expect printed.contains("120 changes: bob on pass 3, bob on pass 7, bob on pass 11\n")
  expect printed.contains("In three parts of 4 passes, with 5 unaffected: bob on pass 3\n")
}
