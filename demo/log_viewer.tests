import system { FakeLog, FakeStdout }

test "the viewer finds each error once, old or new" {
  var stdout = FakeStdout.new()
  code = with Console = edit stdout, Log = FakeLog.new() { main() }
  expect code == 0
  expect stdout.out.utf8_lossy() == """
    at the end:
      ERROR in job 480
      ERROR in job 495
    scrolling up:
      (still searching)
      (still searching)
      ERROR in job 3
    following:
      ERROR in job 501

    """
}
