// The terms that the claims on Pager and Scan are stated in. None of this is compiled.

part of keyset

// The rows that a scan has dealt with. In an `any`, a plain List would have a limit on its size.
internal spec data Passed<Item: Exact> { rows: List<Item> }

// Whether each of these rows was in an answer that `fetch` has given.
spec fn were_fetched<K: SortKey, Item: Owned>(rows: [Item]) -> Bool {
  every row in rows {
    any call_fetch<K, Item>(_, _) returned answer {
      any each in answer { identical(each, row) }
    }
  }
}

// Whether an answer that `fetch` has given was empty, or with the promise, short of its limit.
internal spec fn got_final_answer<K: SortKey, Item: Owned>(fills_answers: Bool) -> Bool {
  any call_fetch<K, Item>(request, _) returned answer {
    answer.size < if fills_answers { request.limit } else { 1 }
  }
}

// Whether this is the page that comes of passing these rows, on a walk from the cursor.
internal spec fn Pager.is_page_of(
  self,
  cursor: Cursor<K>,
  direction: Direction,
  rows: [Item],
  page: Page<Item, K>,
) -> Bool {
  matches = rows.filter(row => @matches(row))
  behind = @edge_behind(cursor, direction, rows)
  beyond = @edge_beyond(cursor, direction, rows)
  @runs_from(cursor, direction, rows) and match direction {
    :forward => identical(page.items, matches)
      and identical(page.start, behind)
      and identical(page.end, beyond)
      and page.is_first == (cursor is :outside)
    :backward => identical(page.items, matches.reversed())
      and identical(page.end, behind)
      and identical(page.start, beyond)
      and page.is_last == (cursor is :outside)
  }
}

spec fn Page.is_at_end(self, direction: Direction) -> Bool {
  if direction is :forward { @is_last } else { @is_first }
}

// Whether the rows begin ahead of the cursor, and each is strictly further on than the last.
spec fn Pager.runs_from(self, cursor: Cursor<K>, direction: Direction, rows: [Item]) -> Bool {
  (rows.size == 0 or cursor.leads_to(direction, @key_of(rows[0]))) and every at in 1..rows.size {
    direction.meets_first(@key_of(rows[at - 1]), @key_of(rows[at]))
  }
}

// The edge that a page leads back from.
spec fn Pager.edge_behind(
  self,
  cursor: Cursor<K>,
  direction: Direction,
  rows: [Item],
) -> Cursor<K> {
  if rows.size == 0 { cursor } else { just_past(@key_of(rows[0]), direction.opposite()) }
}

// The edge that a walk goes on from.
spec fn Pager.edge_beyond(
  self,
  cursor: Cursor<K>,
  direction: Direction,
  rows: [Item],
) -> Cursor<K> {
  if rows.size == 0 { cursor } else { just_past(@key_of(rows[rows.size - 1]), direction) }
}

// The gap that a scan has come to.
internal spec fn Scan.position(self) -> Cursor<K> {
  if @stretch is some(stretch) { just_past(stretch.last, @direction) } else { @origin }
}

// Whether a scan has yet to pass a key.
spec fn Scan.is_ahead(self, key: K) -> Bool { @position().leads_to(@direction, key) }

// Whether a walk from this cursor would come to a key.
spec fn Cursor.leads_to(self, direction: Direction, key: K) -> Bool {
  Request { direction, bound: @bound(direction), limit: 1 }.covers(key)
}
