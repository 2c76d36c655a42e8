import system { FakeLog, FakeStdout }

test "the demo draws each sample before and after" {
  var stdout = FakeStdout.new()
  code = with Console = edit stdout, Log = FakeLog.new() { main() }
  expect code == 0
  expect stdout.out.utf8_lossy().count("<path ") == 2 * samples().size
}

test "priority changes how the tab's top edge is shared" {
  expect soften(tab(0)).reports.map(report => report.received.round()) == [33.0, 27.0, 0.0, 0.0]
  expect soften(tab(1)).reports.map(report => report.received) == [50.0, 10.0, 0.0, 0.0]
}
