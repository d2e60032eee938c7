import system { FakeLog, FakeStdout }

test "Di gets the others' share from the time of joining" {
  var stdout = FakeStdout.new()
  code = with Console = edit stdout, Log = FakeLog.new() { main() }
  expect code == 0

  lines = stdout.out.utf8_lossy().lines()
  expect lines.has("Ann       434      17480   2185      2185  processor          29918")
  expect lines.has("Ann       766      30720   3840      3840  processor          59957")
  expect lines.has("Di        329      13240   1655      1655  processor          29915")
}
