// A viewer shows the errors at the end of a growing log, scrolls up, and then follows new lines. It
// drives the scan itself, and its budget keeps a long stretch with no errors from freezing the
// screen.
import keyset { Ascending, Cursor, Direction, Page, Pager }

data Line { offset: Int, text: Text }
type LineKey = Ascending<Int>

fn by_offset(line: Line) -> LineKey { Ascending(line.offset) }
fn mentions(line: Line, word: Str) -> Bool { line.text.contains(word) }

// The source. A log's text arrives in pieces, which may end partway through a line or a character.
// A poll never judges a line again, so each is held back until its newline has arrived.
type LogReader { lines: List<Line> = [], unfinished: List<u8> = [], next_offset: Int = 0 }

fn LogReader.append(edit self, piece: [u8]) {
  newline = piece.find_last('\n') else {
    @unfinished.extend(piece)
    return
  }

  finished = concat([@unfinished, piece[..newline]])
  for line in finished.split('\n') {
    @lines.push(Line { offset: @next_offset, text: line.utf8_lossy() })
    @next_offset += line.size + 1
  }

  @unfinished = copy piece[newline + 1..]
}

fn scroll(log: LogReader, direction: Direction, cursor: Cursor<LineKey>) -> Page<Line, LineKey> {
  pager =
    Pager(by_offset, page_size: 2, filter: mentions(_, "ERROR"), batch_size: 50, max_fetches: 4)
  var scan = pager.scan(direction, cursor)
  while scan.request() is some(request) { scan.supply(request.select(log.lines, by_offset)) }
  page = scan.finish()

  for line in page.items { Console.print("  {line.text}") }
  if page.is_cut_short { Console.print("  (still searching)") }
  page
}

fn main() {
  var log = LogReader {}
  for job in 1..=500 {
    log.append(if job is 3 | 480 | 495 { "ERROR in job {job}\n" } else { "finished job {job}\n" })
  }

  Console.print("at the end:")
  bottom = scroll(log, :backward, :outside)

  Console.print("scrolling up:")
  var above = bottom.previous()
  while above is some(cursor) { above = scroll(log, :backward, cursor).previous() }

  // `bottom.next()` is none, since that was the last page, but its end still marks the place.
  log.append("ERROR in job 501\nER")
  Console.print("following:")
  polled = scroll(log, :forward, bottom.end)

  log.append("ROR in job 502\n")
  Console.print("once the next line is whole:")
  _ = scroll(log, :forward, polled.end)
}
