import system { FakeLog, FakeStdout }

test "the first example prints what its comment says" {
  var stdout = FakeStdout.new()
  code = with Console = edit stdout, Log = FakeLog.new() { main() }
  expect code == 0
  expect stdout.out.utf8_lossy().lines() == [`Map { "workers": 4, "port": 80 }`]
}
