// A viewer shows the errors at the end of a growing log, scrolls up, and then follows new lines. It
// drives the scan itself, and its budget keeps a long stretch with no errors from freezing the
// screen.
import keyset { Ascending, Cursor, Direction, Page, Pager }

data Line { offset: Int, text: Text }
type LineKey = Ascending<Int>

fn by_offset(line: Line) -> LineKey { Ascending(line.offset) }
fn mentions(line: Line, word: Str) -> Bool { line.text.contains(word) }

fn append(edit log: List<Line>, text: Str) {
  offset = if log.last() is some(last) { last.offset + last.text.size + 1 } else { 0 }
  log.push(Line { offset, text })
}

fn scroll(log: [Line], direction: Direction, cursor: Cursor<LineKey>) -> Page<Line, LineKey> {
  pager =
    Pager(by_offset, page_size: 2, filter: mentions(_, "ERROR"), batch_size: 50, max_fetches: 4)
  var scan = pager.scan(direction, cursor)
  while scan.request() is some(request) { scan.supply(request.select(log, by_offset)) }
  page = scan.finish()

  for line in page.items { Console.print("  {line.text}") }
  if page.is_cut_short { Console.print("  (still searching)") }
  page
}

fn main() {
  var log = List<Line>()
  for job in 1..=500 {
    append(edit log, if job is 3 | 480 | 495 { "ERROR in job {job}" } else { "finished job {job}" })
  }

  Console.print("at the end:")
  bottom = scroll(log, :backward, :outside)

  Console.print("scrolling up:")
  var above = bottom.previous()
  while above is some(cursor) { above = scroll(log, :backward, cursor).previous() }

  // `bottom.next()` is none, since that was the last page, but its end still marks the place.
  append(edit log, "ERROR in job 501")
  Console.print("following:")
  _ = scroll(log, :forward, bottom.end)
}
