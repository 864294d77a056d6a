// The terms that only the claims on merging are stated in. They build on those in terms.stet. None
// of this is compiled.

part of keyset

// An answer that a scan has accepted.
internal spec data Answer<Item: Exact, K: SortKey> {
  source: Size,
  request: Request<K>,
  rows: List<Item>,
}

// What a page was made from. In an `any`, a plain List would have a limit on its size.
internal spec data Merge<Item: Exact, K: SortKey> {
  passed: List<Item>,
  answers: List<Answer<Item, K>>,
}

// Whether `fetch` has given each of these answers.
internal spec fn were_answered<Item: Owned, K: SortKey>(answers: [Answer<Item, K>]) -> Bool {
  every answer in answers {
    any call_merged_fetch<K, Item>(source, request, _) returned rows {
      source == answer.source
        and identical(request, answer.request)
        and identical(rows, answer.rows)
    }
  }
}

// Whether this is the page that comes of passing these rows, and they're the answers merged.
internal spec fn Pager.is_merged_page(
  self,
  cursor: Cursor<K>,
  direction: Direction,
  source_count: Int,
  passed: [Item],
  answers: [Answer<Item, K>],
  page: Page<Item, K>,
) -> Bool {
  onward = if direction is :forward { page.next() } else { page.previous() }
  @is_page_of(cursor, direction, passed, page)
    and @are_first_copies(passed, answers)
    and @skips_no_row(passed, answers, onward, direction)
    and @outruns_no_source(source_count, answers, cursor, onward, direction)
}

// Whether an answer speaks for a key: if its source had that key, the answer would have it too.
internal spec fn Pager.spans(self, answer: Answer<Item, K>, key: K) -> Bool {
  size = answer.rows.size
  answer.request.covers(key)
    and (size == 0
      or (@fills_answers and size < answer.request.limit)
      or not answer.request.direction.meets_first(@key_of(answer.rows[size - 1]), key))
}

spec fn Pager.was_answered(self, answers: [Answer<Item, K>], source: Int, key: K) -> Bool {
  any answer in answers { answer.source == source and @spans(answer, key) }
}

// Whether each of these rows was fetched, and no lower source gave a row with its key.
spec fn Pager.are_first_copies(self, rows: [Item], answers: [Answer<Item, K>]) -> Bool {
  every row in rows { @is_first_copy(row, answers) }
}

spec fn Pager.is_first_copy(self, row: Item, answers: [Answer<Item, K>]) -> Bool {
  any answer in answers {
    includes(answer.rows, row) and every other in answers {
      if other.source < answer.source { not @has_key(other.rows, @key_of(row)) }
    }
  }
}

// Whether each row that was fetched is still to come, or has its key among those that were passed.
spec fn Pager.skips_no_row(
  self,
  passed: [Item],
  answers: [Answer<Item, K>],
  onward: Cursor<K>?,
  direction: Direction,
) -> Bool {
  every answer in answers {
    every row in answer.rows {
      is_led_to(onward, direction, @key_of(row)) or @has_key(passed, @key_of(row))
    }
  }
}

// Whether every source has answered for every key that the walk has moved past.
spec fn Pager.outruns_no_source(
  self,
  source_count: Int,
  answers: [Answer<Item, K>],
  origin: Cursor<K>,
  onward: Cursor<K>?,
  direction: Direction,
) -> Bool {
  every source in 0..source_count {
    every key: K {
      if origin.leads_to(direction, key) and not is_led_to(onward, direction, key) {
        @was_answered(answers, source, key)
      }
    }
  }
}

// Whether the waiting rows were fetched, are ahead of the walk, and will come out in its order.
spec fn MergedScan.waits_in_order(self) -> Bool {
  is_walk_heap(@waiting, @merged.direction) and every each in @waiting.items() {
    identical(each.key, @merged.pager.key_of(each.row))
      and @merged.is_ahead(each.key)
      and each.source < @source_count
      and any answer in @answers {
        answer.source == each.source and includes(answer.rows, each.row)
      }
  }
}

// Whether each row that was fetched, and is ahead of the walk, is waiting.
spec fn MergedScan.holds_the_rest(self) -> Bool {
  every answer in @answers {
    every row in answer.rows {
      if @merged.is_ahead(@merged.pager.key_of(row)) {
        any each in @waiting.items() { each.source == answer.source and identical(each.row, row) }
      }
    }
  }
}

// Whether each source will be due before the walk comes to a key that it hasn't answered for.
spec fn MergedScan.will_ask_for_the_rest(self) -> Bool {
  every source in 0..@source_count {
    every key: K {
      if @merged.origin.leads_to(@merged.direction, key) {
        @merged.pager.was_answered(@answers, source, key) or @will_ask(source, key)
      }
    }
  }
}

spec fn MergedScan.will_ask(self, source: Int, key: K) -> Bool {
  (@merged.is_ahead(key) and @due.items.has(source))
    or has_sequel_before(@waiting, source, key, @merged.direction)
}

spec fn has_sequel_before<Item: Owned, K: SortKey>(
  waiting: Heap<Fetched<Item, K>>,
  source: Int,
  key: K,
  direction: Direction,
) -> Bool {
  any each in waiting.items() {
    each.source == source and each.has_sequel and direction.meets_first(each.key, key)
  }
}

// Whether a page with room has a source to ask, and one that hasn't moved can afford to ask them
// all.
internal spec fn MergedScan.can_move(self) -> Bool {
  if @merged.wants_rows() {
    @due.items.size > 0
      and (@merged.passed.size > 0
        or if @merged.fetches_left is some(left) { left >= @due.items.size })
  }
}

internal spec fn MergedScan.is_same_page_as(self, earlier: MergedScan<Item, K>) -> Bool {
  identical(@merged.pager, earlier.merged.pager)
    and @merged.direction == earlier.merged.direction
    and identical(@merged.origin, earlier.merged.origin)
    and @source_count == earlier.source_count
}

// Whether `after` has all of `before` and these first rows of an answer, and nothing else.
spec fn is_added<Item: Owned, K: SortKey>(
  before: [Fetched<Item, K>],
  source: Size,
  rows: [Item],
  keys: [K],
  is_final: Bool,
  after: [Fetched<Item, K>],
) -> Bool {
  rows.size <= keys.size
    and (every each in before { includes(after, each) })
    and (every at in 0..rows.size {
      any each in after {
        each.is_row(source, rows[at], keys[at], at == keys.size - 1 and not is_final)
      }
    })
    and every each in after {
      includes(before, each) or any at in 0..rows.size {
        each.is_row(source, rows[at], keys[at], at == keys.size - 1 and not is_final)
      }
    }
}

spec fn Fetched.is_row(self, source: Size, row: Item, key: K, has_sequel: Bool) -> Bool {
  @source == source and identical(@row, row) and identical(@key, key) and @has_sequel == has_sequel
}

spec fn is_walk_heap<Item: Owned, K: SortKey>(
  waiting: Heap<Fetched<Item, K>>,
  direction: Direction,
) -> Bool {
  is_heap(waiting.items(), (a, b) => a.comes_before(b, direction))
}

// The cursor that a scan's page would lead on from.
spec fn Scan.onward(self) -> Cursor<K>? {
  if @is_exhausted { none } else { @position() }
}

spec fn is_led_to<K: SortKey>(onward: Cursor<K>?, direction: Direction, key: K) -> Bool {
  onward is some(cursor) and cursor.leads_to(direction, key)
}

spec fn Pager.has_key(self, rows: [Item], key: K) -> Bool {
  any row in rows {
    not @key_of(row).precedes(key) and not key.precedes(@key_of(row))
  }
}

spec fn includes<T: Exact>(items: [T], item: T) -> Bool {
  any each in items { identical(each, item) }
}
