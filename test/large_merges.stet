// Walks large merges in a built program. A cost for each row or request that grew with the number
// of sources would take minutes here. The key has a text, so `stet prove` also shows that the
// claims on merging can be proved for such a key.
import keyset { Ascending, Count, Cursor, Pager, Request }

type EntryKey = (Ascending<Text>, Ascending<Int>)

fn key_of(number: Int) -> EntryKey { (Ascending("log"), Ascending(number)) }
fn is_multiple(number: Int, factor: Count) -> Bool { number % factor == 0 }

// Deals the numbers from 0 out to the sources, whose answers have at most `cap` rows, and expects a
// walk to show every multiple of `factor` in turn.
fn check_walk(
  source_count: Size,
  rows_each: Size,
  page_size: Count,
  factor: Count,
  cap: Count,
  ceiling: Count? = none,
) {
  sources = List.filled_by(
    source_count,
    source => List.filled_by(rows_each, at => at * source_count + source),
  )
  pager = Pager(key_of, page_size, filter: is_multiple(_, factor), batch_ceiling: ceiling)
  var onward: Cursor<EntryKey>? = Cursor<EntryKey>.outside, expected = 0
  while onward is some(cursor) {
    page = pager.merged_page(:forward, cursor, source_count, (source, request) => {
      Request { ..request, limit: min(request.limit, cap) }.select(sources[source], key_of)
    })

    for number in page.items {
      if number != expected { panic("saw {number} in place of {expected}") }
      expected += factor
    }

    onward = page.next()
  }

  if expected < source_count * rows_each { panic("the walk ended before {expected}") }
}

fn main() {
  check_walk(2, 500_000, page_size: 100, factor: 1, cap: 5)
  check_walk(2, 500_000, page_size: 1_000_000, factor: 1, cap: 1_000_000)
  check_walk(200_000, 5, page_size: 100, factor: 100_000, cap: 1)
  check_walk(2, 500_000, page_size: 3, factor: 100_000, cap: 1_000_000, ceiling: 1_000_000)
}
