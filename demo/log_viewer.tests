import system { FakeLog, FakeStdout }

test "the viewer finds each error once, old or new" {
  var stdout = FakeStdout.new()
  code = with Console = edit stdout, Log = FakeLog.new() { main() }
  expect code == 0
  expect stdout.out.utf8_lossy() == """
    at the end:
      ERROR in job 480
      ERROR in job 495
    scrolling up:
      (still searching)
      (still searching)
      ERROR in job 3
    following:
      ERROR in job 501

    """
}

test "a line that's half written when its page is fetched is shown once it's whole"
    with Console = FakeStdout.new() {
  var log = List<Line>()
  append(edit log, "job 1: ERROR\njob 2: ER")
  bottom = scroll(log, :backward, :outside)
  expect bottom.items == [Line { offset: 0, text: "job 1: ERROR" }]
  expect bottom.end == :after(Ascending(0))

  append(edit log, "ROR")
  polled = scroll(log, :forward, bottom.end)
  expect polled.items.is_empty()

  append(edit log, "\njob 3: ERROR\n")
  expect scroll(log, :forward, polled.end).items
    == [Line { offset: 13, text: "job 2: ERROR" }, Line { offset: 26, text: "job 3: ERROR" }]
}
