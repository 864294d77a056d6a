// The terms that only the laws on several sources are stated in.

part of proved

spec fn can_ask_all(settings: Settings, source_count: Int) -> Bool {
  if settings.max_fetches is some(budget) { budget >= source_count }
}

spec fn hears_all(way: MergedWay, source_count: Int) -> Bool {
  if way is :scan(picks) { picks.size >= source_count }
}

// Whether a source had this row, and no lower source had its key throughout.
spec fn may_count(histories: [History], row: Row) -> Bool {
  any source in 0..histories.size {
    was_in(histories[source], row)
      and every lower in 0..source { not stays(:left_out, histories[lower], key_of(row)) }
  }
}

// Whether a key stays in one source, and its copies there and in lower sources all match.
spec fn must_be_seen(filter: Filter, histories: [History], key: RowKey) -> Bool {
  any source in 0..histories.size {
    stays(:left_out, histories[source], key)
      and every other in 0..=source { all_copies_match(filter, histories[other], key) }
  }
}

spec fn all_copies_match(filter: Filter, history: History, key: RowKey) -> Bool {
  every state in history {
    every row in state {
      if key_of(row) == key { filter.keeps(row) }
    }
  }
}

spec fn misses_nothing(
  filter: Filter,
  direction: Direction,
  cursor: Cursor<RowKey>,
  histories: [History],
  page: Page<Row, RowKey>,
) -> Bool {
  every key: RowKey {
    if must_be_seen(filter, histories, key) and is_ahead(cursor, direction, key) {
      has_match(filter, page.items, key) or leads_to(onward(page, direction), direction, key)
    }
  }
}

// Whether the way on, if there is one, is past a row that some source had.
spec fn moves_on(
  direction: Direction,
  cursor: Cursor<RowKey>,
  histories: [History],
  page: Page<Row, RowKey>,
) -> Bool {
  next = onward(page, direction) else return true
  any history in histories {
    any state in history {
      any row in state { is_between(cursor, next, direction, key_of(row)) }
    }
  }
}

spec fn are_unchanging(histories: [History]) -> Bool {
  every history in histories { history.size == 1 }
}

// Whether a source has this row, and no lower source has a row with its key.
spec fn is_first_copy(histories: [History], row: Row) -> Bool {
  any source in 0..histories.size {
    was_in(histories[source], row) and every lower in 0..source {
      every state in histories[lower] {
        every other in state { key_of(other) != key_of(row) }
      }
    }
  }
}

// Whether an answer has only its source's rows, and leaves out no key that stays, unless that's
// beyond its last row.
spec fn is_correct(
  histories: [History],
  is_uncapped: Bool,
  source: Int,
  request: Request<RowKey>,
  rows: [Row],
) -> Bool {
  0 <= source < histories.size
    and (every row in rows { was_in(histories[source], row) })
    and every key: RowKey {
      if stays(:left_out, histories[source], key) and request.covers(key) {
        has_match(:left_out, rows, key)
          or (rows.size > 0
            and (not is_uncapped or rows.size == request.limit)
            and is_nearer(request.direction, key_of(rows[rows.size - 1]), key))
      }
    }
}

// What's known of `merged_page` comes from its calls of `fetch`. A caller can only build on such a
// fact if its claim names those calls, so the claims that pass it on begin with this.
spec fn asks_only_sources(source_count: Int) -> Bool {
  every call_merged_fetch<RowKey, Row>(source, _, _) returned _ { source < source_count }
}
