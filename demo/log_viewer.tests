import system { FakeLog, FakeStdout }

test "the viewer finds each error once, old or new" {
  var stdout = FakeStdout.new()
  code = with Console = edit stdout, Log = FakeLog.new() { main() }
  expect code == 0
  expect stdout.out.utf8_lossy() == """
    at the end:
      ERROR in job 480
      ERROR in job 495
    scrolling up:
      (still searching)
      (still searching)
      ERROR in job 3
    following:
      ERROR in job 501
    once the next line is whole:
      ERROR in job 502

    """
}

test "a line that's half written when its page is fetched is shown once it's whole"
    with Console = FakeStdout.new() {
  var log = LogReader {}
  log.append("job 1: ERROR\njob 2: ER")
  bottom = scroll(log, :backward, :outside)
  expect bottom.items == [Line { offset: 0, text: "job 1: ERROR" }]
  expect bottom.end == :after(Ascending(0))

  log.append("ROR")
  polled = scroll(log, :forward, bottom.end)
  expect polled.items.is_empty()

  log.append("\njob 3: ERROR\n")
  expect scroll(log, :forward, polled.end).items
    == [Line { offset: 13, text: "job 2: ERROR" }, Line { offset: 26, text: "job 3: ERROR" }]
}

table Fragment | text: Str {
  error        | "ERROR"
  error_line   | "ERROR\n"
  newline      | "\n"
  accented     | "é "
}

type PieceSize = Int where 0 <= it <= 20

test "however a log's text is cut into pieces, a walk and its polls show each error once" (
  fragments: List<Fragment>,
  first_size: u8,
  later_sizes: List<PieceSize>,
) with Console = FakeStdout.new() {
  text = fragments.map(fragment => fragment.text).join("")
  var log = LogReader {}, written = min(Int(first_size), text.size)
  log.append(text.bytes[..written])

  bottom = scroll(log, :backward, :outside)
  var shown = copy bottom.items, above = bottom.previous(), end = bottom.end
  while above is some(cursor) {
    page = scroll(log, :backward, cursor)
    shown = page.items + shown
    above = page.previous()
  }

  for size in later_sizes.map(each => Int(each)) + [text.size] {
    piece = text.bytes[written..].first_items(size)
    log.append(piece)
    written += piece.size
    loop {
      page = scroll(log, :forward, end)
      shown.extend(page.items)
      end = page.end
      if page.is_last { break }
    }
  }

  var errors = List<Line>(), offset = 0
  for line in text.split('\n') {
    is_whole = offset + line.size < text.size
    if is_whole and line.contains("ERROR") { errors.push(Line { offset, text: line }) }
    offset += line.size + 1
  }

  expect shown == errors
}
