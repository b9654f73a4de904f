import system { FakeLog, FakeStdout }

test "the demo explains each order's verdict" {
  var stdout = FakeStdout.new()
  code = with Console = edit stdout, Log = FakeLog.new() { main() }
  expect code == 0
  expect stdout.out.utf8_lossy().lines() == [
    "order C: violated",
    "  30s it was refunded",
    "  45s it was shipped",
    "order B: violated",
    "  5s it was placed",
    "  65s time ran out after it was placed",
    "B's payment is refused, since it's dated 70s ago",
    "order A: satisfied",
    "  0s it was placed",
    "  120s the stream ended",
  ]
}
