// The two ways to get a page, each proved by itself for `get_page`.

part of proved

fn call_page(
  pager: Pager<Row, RowKey>,
  filter: Filter,
  direction: Direction,
  cursor: Cursor<RowKey>,
  edit source: Source,
) -> Page<Row, RowKey> {
  spec states = old source.states
  proved require is_sample(pager, filter) and keeps_promise(pager.fills_answers, source.caps)
  claim succeeds
  claim identical(source.states, states) and identical(source.caps, old source.caps)
  claim if succeeds { is_sound(filter, direction, cursor, result) }
  claim if succeeds {
    every row in result.items { was_in(states, row) }
  }

  claim if succeeds { is_complete(filter, direction, cursor, states, result) }
  claim if succeeds {
    is_known(states, cursor, result.start) and is_known(states, cursor, result.end)
  }

  claim if succeeds { makes_headway(direction, cursor, result) }

  page = pager.page(direction, cursor, request => source.fetch(request))
  prove every passed: Passed<Row> {
    if pager.is_page_of(cursor, direction, passed.rows, page) {
      is_sound(filter, direction, cursor, page)
        and (passed.rows.size == 0 or makes_headway(direction, cursor, page))
    }
  } by {
    page_is_sound(pager, filter, direction, cursor, passed.rows, page)
  }

  // Each direction is stated by itself, so that the prover finds the invariant for `page`'s loop.
  prove if direction is :forward {
    every key: RowKey {
      if is_ahead(cursor, direction, key) and stays(filter, states, key) {
        has_match(filter, page.items, key)
          or (not page.is_last and is_ahead(page.end, direction, key))
      }
    }
  }

  prove if direction is :backward {
    every key: RowKey {
      if is_ahead(cursor, direction, key) and stays(filter, states, key) {
        has_match(filter, page.items, key)
          or (not page.is_first and is_ahead(page.start, direction, key))
      }
    }
  }

  page
}

fn run_scan(
  pager: Pager<Row, RowKey>,
  filter: Filter,
  most: Size,
  direction: Direction,
  cursor: Cursor<RowKey>,
  edit source: Source,
) -> Page<Row, RowKey> {
  spec states = old source.states
  proved require is_sample(pager, filter) and keeps_promise(pager.fills_answers, source.caps)
  claim succeeds
  claim identical(source.states, states) and identical(source.caps, old source.caps)
  claim if succeeds { is_sound(filter, direction, cursor, result) }
  claim if succeeds {
    every row in result.items { was_in(states, row) }
  }

  claim if succeeds { is_complete(filter, direction, cursor, states, result) }
  claim if succeeds {
    is_known(states, cursor, result.start) and is_known(states, cursor, result.end)
  }

  claim if succeeds and most > 0 { makes_headway(direction, cursor, result) }

  var scan = pager.scan(direction, cursor)
  for count in 0..most {
    invariant count == 0 or scan.passed.size > 0 or scan.is_exhausted
    invariant count > 0 or scan.request() is not none
    invariant every row in scan.passed { was_in(states, row) }
    invariant every key: RowKey {
      if stays(filter, states, key) and is_ahead(cursor, direction, key) {
        has_match(filter, scan.items, key) or will_reach(scan, key)
      }
    }

    request = scan.request() else break
    scan.supply(source.fetch(request))
  }

  spec passed = scan.passed
  page = scan.finish()
  proof page_is_sound(pager, filter, direction, cursor, passed, page)
  page
}

proof fn page_is_sound(
  pager: Pager<Row, RowKey>,
  filter: Filter,
  direction: Direction,
  cursor: Cursor<RowKey>,
  passed: [Row],
  page: Page<Row, RowKey>,
) {
  require is_sample(pager, filter) and pager.is_page_of(cursor, direction, passed, page)
  claim is_sound(filter, direction, cursor, page)
  claim if passed.size > 0 { makes_headway(direction, cursor, page) }

  prove is_ordered(direction, passed)
  prove is_ordered(direction, passed.filter(row => pager.matches(row)))
  prove every row in page.items { passed.has(row) and filter.keeps(row) }
}

// Nothing that stays is skipped.
spec fn is_complete(
  filter: Filter,
  direction: Direction,
  cursor: Cursor<RowKey>,
  states: [List<Row>],
  page: Page<Row, RowKey>,
) -> Bool {
  every key: RowKey {
    if stays(filter, states, key) and is_ahead(cursor, direction, key) {
      has_match(filter, page.items, key) or leads_to(onward(page, direction), direction, key)
    }
  }
}

// Whether an edge is the cursor itself, or is beside a row that the source had.
spec fn is_known(states: [List<Row>], cursor: Cursor<RowKey>, edge: Cursor<RowKey>) -> Bool {
  edge == cursor or any state in states {
    any row in state { edge == :before(key_of(row)) or edge == :after(key_of(row)) }
  }
}

// Whether the way on, if there is one, is just past a key that was ahead of the cursor.
spec fn makes_headway(
  direction: Direction,
  cursor: Cursor<RowKey>,
  page: Page<Row, RowKey>,
) -> Bool {
  next = onward(page, direction) else return true
  match next {
    :outside => false
    :before(key) | :after(key) => is_between(cursor, next, direction, key)
  }
}

spec fn will_reach(scan: Scan<Row, RowKey>, key: RowKey) -> Bool {
  not scan.is_exhausted and is_ahead(scan.position(), scan.direction, key)
}
