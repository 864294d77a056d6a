// The terms that the laws are stated in. They spell out the order for themselves, and don't use the
// package's, so that one slip can't change both.

part of proved

spec fn sorts_before(a: RowKey, b: RowKey) -> Bool {
  a.0.value > b.0.value or (a.0.value == b.0.value and a.1.value < b.1.value)
}

spec fn is_nearer(direction: Direction, a: RowKey, b: RowKey) -> Bool {
  if direction is :forward { sorts_before(a, b) } else { sorts_before(b, a) }
}

spec fn is_ahead(cursor: Cursor<RowKey>, direction: Direction, key: RowKey) -> Bool {
  match cursor {
    :outside => true
    :before(edge) => sorts_before(key, edge) == (direction is :backward)
    :after(edge) => sorts_before(edge, key) == (direction is :forward)
  }
}

spec fn leads_to(cursor: Cursor<RowKey>?, direction: Direction, key: RowKey) -> Bool {
  cursor is some(edge) and is_ahead(edge, direction, key)
}

spec fn is_between(
  from: Cursor<RowKey>,
  to: Cursor<RowKey>?,
  direction: Direction,
  key: RowKey,
) -> Bool {
  is_ahead(from, direction, key) and not leads_to(to, direction, key)
}

// Whether a key is further that way than the cursor, and than any row that the source has had.
spec fn is_beyond_all(
  states: [List<Row>],
  cursor: Cursor<RowKey>,
  direction: Direction,
  key: RowKey,
) -> Bool {
  is_ahead(cursor, direction, key) and every state in states {
    every row in state { is_nearer(direction, key_of(row), key) }
  }
}

spec fn stays(filter: Filter, states: [List<Row>], key: RowKey) -> Bool {
  every state in states { has_match(filter, state, key) }
}

spec fn was_in(states: [List<Row>], row: Row) -> Bool {
  any state in states { state.has(row) }
}

// Whether the last of these fetches got fewer than `count` rows. Once the answers run out, they're
// empty.
spec fn ends_short_of(count: Int, answers: [List<Row>], fetches: Int) -> Bool {
  fetches > 0 and (fetches > answers.size or answers[fetches - 1].size < count)
}

// Whether the last of these fetches, which had this limit, was told that the source has no more.
spec fn has_ended(settings: Settings, answers: [List<Row>], fetches: Int, limit: Int) -> Bool {
  ends_short_of(if settings.fills_answers { limit } else { 1 }, answers, fetches)
}

// Whether a limit is neither below the batch size, nor above both that and the ceiling.
spec fn is_within_bounds(settings: Settings, limit: Int) -> Bool {
  first = settings.batch_size else (settings.page_size + 1)
  first <= limit <= max(first, settings.batch_ceiling else first)
}

// A source that's promised to fill its answers has no caps. Any other source may have any.
spec fn keeps_promise(fills_answers: Bool, caps: [Count]) -> Bool {
  if fills_answers { caps.size == 0 }
}

// The order is strict, so no two rows have the same key.
spec fn is_ordered(direction: Direction, rows: [Row]) -> Bool {
  every i in 0..rows.size {
    every j in 0..i { is_nearer(direction, key_of(rows[j]), key_of(rows[i])) }
  }
}

spec fn Filter.keeps(self, row: Row) -> Bool { self is :left_out or row.is_wanted }

spec fn has_match(filter: Filter, rows: [Row], key: RowKey) -> Bool {
  any row in rows { filter.keeps(row) and key_of(row) == key }
}

spec fn has_sample_key(pager: Pager<Row, RowKey>) -> Bool {
  every row: Row { pager.key_of(row) == key_of(row) }
}

spec fn is_sample(pager: Pager<Row, RowKey>, filter: Filter) -> Bool {
  has_sample_key(pager) and every row: Row { pager.matches(row) == filter.keeps(row) }
}

// Nothing is on the page, or is led to, that shouldn't be.
spec fn is_sound(
  filter: Filter,
  direction: Direction,
  cursor: Cursor<RowKey>,
  page: Page<Row, RowKey>,
) -> Bool {
  back = onward(page, direction.opposite())
  is_ordered(:forward, page.items)
    and (every row in page.items {
      filter.keeps(row)
        and is_ahead(cursor, direction, key_of(row))
        and not is_ahead(page.end, :forward, key_of(row))
        and not is_ahead(page.start, :backward, key_of(row))
    })
    and (back is none) == (cursor is :outside)
    and every key: RowKey {
      (if leads_to(onward(page, direction), direction, key) {
        is_ahead(cursor, direction, key) and not leads_to(back, direction.opposite(), key)
      }) and (is_ahead(cursor, direction, key) or leads_to(back, direction.opposite(), key))
    }
}
