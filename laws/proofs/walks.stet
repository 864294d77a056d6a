// Steps of `turn_around` and `walk_to_the_end`, each proved by itself.

part of proved

// Returns all that a cursor leads to, or none if the walk stops short.
fn rest_of(
  settings: Settings,
  ways: [Way],
  direction: Direction,
  cursor: Cursor<RowKey>?,
  rows: [Row],
  caps: [Count],
) -> List<Row>? {
  proved require is_ordered(:forward, rows) and keeps_promise(settings.fills_answers, caps)
  claim succeeds
  claim if succeeds and result is some(rest) {
    is_ordered(:forward, rest)
      and (every row in rest {
        rows.has(row) and settings.filter.keeps(row) and leads_to(cursor, direction, key_of(row))
      })
      and every row in rows {
        if settings.filter.keeps(row) and leads_to(cursor, direction, key_of(row)) { rest.has(row) }
      }
  }

  origin = cursor else return []
  done = walk_unchanging(settings, ways, direction, origin, rows, caps)
  if done.onward is none { done.rows } else { none }
}

// Answers the scan's request, if it has one.
fn answer_scan(edit scan: Scan<Row, RowKey>, source: [Row], cap: Count?) {
  spec direction = old scan.direction
  spec from = (old scan).position()
  proved require is_ordered(:forward, source) and has_sample_key(scan.pager)
  claim succeeds
  claim identical(scan.pager, old scan.pager) and scan.direction == direction
  claim if (old scan).request() is not none {
    work_left(scan, source) < work_left(old scan, source)
  }

  request = scan.request() else return
  rows = correct_answer(request, source, cap)
  scan.supply(copy rows)
  prove if not scan.is_exhausted {
    rows.size > 0
      and is_ahead(from, direction, key_of(rows[0]))
      and not is_ahead(scan.position(), direction, key_of(rows[0]))
  }
}

spec fn work_left(scan: Scan<Row, RowKey>, source: [Row]) -> Int {
  if scan.is_exhausted { return 0 }
  1 + source.count(row => is_ahead(scan.position(), scan.direction, key_of(row)))
}
