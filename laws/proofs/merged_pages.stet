// The two ways to get a page of several sources, each proved by itself for `get_merged_page`.

part of proved

fn call_merged_page(
  pager: Pager<Row, RowKey>,
  filter: Filter,
  direction: Direction,
  cursor: Cursor<RowKey>,
  edit sources: Sources,
) -> Page<Row, RowKey> {
  spec histories = old sources.histories
  proved require is_sample(pager, filter) and keeps_promise(pager.fills_answers, sources.caps)
  proved require if pager.max_fetches is some(budget) { budget >= sources.histories.size }
  claim succeeds
  claim identical(sources.histories, histories) and identical(sources.caps, old sources.caps)
  claim if succeeds {
    asks_only_sources(histories.size)
      and is_good_merge(filter, direction, cursor, histories, result)
      and moves_on(direction, cursor, histories, result)
  }

  spec is_uncapped = sources.caps.size == 0
  page = pager.merged_page(
    direction,
    cursor,
    sources.histories.size,
    (source, request) => sources.fetch(source, request),
  )
  prove every call_merged_fetch<RowKey, Row>(source, request, _) returned rows {
    is_correct(histories, is_uncapped, source, request, rows)
  }

  prove every merge: Merge<Row, RowKey> {
    if pager.is_merged_page(cursor, direction, histories.size, merge.passed, merge.answers, page)
        and were_answered(merge.answers) {
      is_good_merge(filter, direction, cursor, histories, page)
        and (merge.passed.size == 0 or moves_on(direction, cursor, histories, page))
    }
  } by {
    merge_is_good(
      pager, filter, direction, cursor, histories, is_uncapped, merge.passed, merge.answers, page,
    )
  }

  page
}

fn run_merged_scan(
  pager: Pager<Row, RowKey>,
  filter: Filter,
  picks: [Size],
  direction: Direction,
  cursor: Cursor<RowKey>,
  edit sources: Sources,
) -> Page<Row, RowKey> {
  spec histories = old sources.histories
  proved require is_sample(pager, filter) and keeps_promise(pager.fills_answers, sources.caps)
  proved require if pager.max_fetches is some(budget) { budget >= sources.histories.size }
  claim succeeds
  claim identical(sources.histories, histories) and identical(sources.caps, old sources.caps)
  claim if succeeds { is_good_merge(filter, direction, cursor, histories, result) }
  claim if succeeds and picks.size >= histories.size {
    moves_on(direction, cursor, histories, result)
  }

  spec is_uncapped = sources.caps.size == 0
  var scan = pager.merged_scan(direction, cursor, sources.histories.size)
  for count, pick in picks {
    invariant identical(scan.merged.pager, pager) and scan.merged.direction == direction
    invariant scan.can_move() and are_correct(histories, is_uncapped, scan.answers)
    invariant scan.merged.passed.size > 0
      or scan.merged.is_exhausted
      or scan.due.items.size + count == histories.size

    requests = scan.requests()
    if requests.is_empty() { break }
    SourceRequest { source, request } = requests[pick % requests.size]
    scan.supply(source, sources.fetch(source, request))
  }

  spec passed = scan.merged.passed
  spec answers = scan.answers
  page = scan.finish()
  proof merge_is_good(
    pager, filter, direction, cursor, histories, is_uncapped, passed, answers, page,
  )
  page
}

proof fn merge_is_good(
  pager: Pager<Row, RowKey>,
  filter: Filter,
  direction: Direction,
  cursor: Cursor<RowKey>,
  histories: [History],
  is_uncapped: Bool,
  passed: [Row],
  answers: [Answer<Row, RowKey>],
  page: Page<Row, RowKey>,
) {
  require is_sample(pager, filter) and (is_uncapped or not pager.fills_answers)
  require pager.is_merged_page(cursor, direction, histories.size, passed, answers, page)
  require are_correct(histories, is_uncapped, answers)
  claim is_good_merge(filter, direction, cursor, histories, page)
  claim if passed.size > 0 { moves_on(direction, cursor, histories, page) }

  page_is_sound(pager, filter, direction, cursor, passed, page)
  prove every row in passed {
    is_between(cursor, onward(page, direction), direction, key_of(row))
  }

  prove every row in page.items { passed.has(row) }
  prove every row in passed {
    if filter.keeps(row) { page.items.has(row) }
  }

  // Each source gave every key that it kept throughout, and that the page moved past.
  prove every source in 0..histories.size {
    every key: RowKey {
      if stays(:left_out, histories[source], key)
          and is_between(cursor, onward(page, direction), direction, key) {
        any each in answers {
          each.source == source and has_match(:left_out, each.rows, key)
        }
      }
    }
  }

  prove every row in passed { may_count(histories, row) }
  prove misses_nothing(filter, direction, cursor, histories, page)
}

// If no source changes, the one copy of a key that may count is its first, and has to be seen if it
// matches.
proof fn first_copies_count(filter: Filter, histories: [History]) {
  require every history in histories {
    every state in history { is_ordered(:forward, state) }
  }

  claim if are_unchanging(histories) {
    every row: Row { may_count(histories, row) == is_first_copy(histories, row) }
  }

  claim if are_unchanging(histories) {
    every row: Row {
      if is_first_copy(histories, row) and filter.keeps(row) {
        must_be_seen(filter, histories, key_of(row))
      }
    }
  }

  claim if are_unchanging(histories) {
    every row: Row {
      every other: Row {
        if is_first_copy(histories, row)
            and is_first_copy(histories, other)
            and key_of(row) == key_of(other) {
          row == other
        }
      }
    }
  }
}

spec fn is_good_merge(
  filter: Filter,
  direction: Direction,
  cursor: Cursor<RowKey>,
  histories: [History],
  page: Page<Row, RowKey>,
) -> Bool {
  is_sound(filter, direction, cursor, page)
    and (every row in page.items { may_count(histories, row) })
    and misses_nothing(filter, direction, cursor, histories, page)
}

spec fn are_correct(
  histories: [History],
  is_uncapped: Bool,
  answers: [Answer<Row, RowKey>],
) -> Bool {
  every each in answers {
    is_correct(histories, is_uncapped, each.source, each.request, each.rows)
  }
}
