import system { FakeLog, FakeStdout }

test "the example reports each late answer" {
  var stdout = FakeStdout.new()
  code = with Console = edit stdout, Log = FakeLog.new() { main() }
  expect code == 0
  expect stdout.out.utf8_lossy().lines() == [
    "reply: ann asked at 0s, and had no answer by 5s",
    "reply: ann asked at 1s, and had no answer by 6s",
    "1 of 3 answered in time",
  ]
}
