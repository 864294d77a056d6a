// Pages through several sources as one, by merging their answers.

part of keyset

// A request, and the number of the source that it's for.
pub data SourceRequest<K: SortKey> { source: Size, request: Request<K> }

// An answer that was refused, and the number of the source that gave it.
pub data BadSourceAnswer { source: Size, problem: BadAnswer }

BadSourceAnswer is Shown {
  fn text(self) -> Text { "source {@source} gave a bad answer: {@problem}" }
}

// A page has to hear from every source before it can move, so this budget would never get anywhere.
pub data BudgetTooSmall { max_fetches: Size, source_count: Size }

BudgetTooSmall is Shown {
  fn text(self) -> Text {
    "max_fetches is {@max_fetches}, but each page has to ask all {@source_count} sources"
  }
}

// Builds one page from several sources' answers. Like a Scan, it does no fetching of its own.
//
// The walk stands still while any source is due, since that source may have the next key. That's
// why the answers can come in any order, and why every due source gets the same request.
pub type MergedScan<Item: Owned, K: SortKey> {
  // This is handed the merged rows, as if they came from one source. It has the page's budget.
  internal readonly merged: Scan<Item, K>,

  // The sources that haven't ended, and have no rows waiting.
  internal readonly due: DueSources,

  // The rows that have been fetched, and that the walk hasn't moved past.
  waiting: Heap<Fetched<Item, K>>,

  internal readonly source_count: ProofOnly<Size>,
  internal readonly answers: ProofOnly<List<Answer<Item, K>>> = proof_only([]),
}
  // It has passed the first copy of each key that was fetched, and gone no further than every
  // source has answered.
  claim @merged.pager.are_first_copies(@merged.passed, @answers)
  claim @merged.pager.skips_no_row(@merged.passed, @answers, @merged.onward(), @merged.direction)
  claim @merged.pager.outruns_no_source(
    @source_count,
    @answers,
    @merged.origin,
    @merged.onward(),
    @merged.direction,
  )

  claim every row in @merged.passed { not @merged.is_ahead(@merged.pager.key_of(row)) }
  claim @due.source_count() == @source_count

  // If more sources are due than the budget has left, only the lowest are asked.
  claim @due.keeps_to(@merged.fetches_left)

  // While the page has room, nothing further on is lost.
  claim if @merged.wants_rows() { @waits_in_order() }
  claim if @merged.wants_rows() { @holds_the_rest() }
  claim if @merged.wants_rows() { @will_ask_for_the_rest() }

type Fetched<Item: Owned, K: SortKey> {
  row: Item,
  key: K,
  source: Size,

  // Whether this is the last row of an answer that didn't end its source.
  has_sequel: Bool,
}

// Rows come in the walk's order, and the copies of one item come lowest source first.
fn Fetched.comes_before(self, other: Fetched<Item, K>, direction: Direction) -> Bool {
  direction.meets_first(@key, other.key)
    or (not direction.meets_first(other.key, @key) and @source < other.source)
}

// Returns the page that lies next to a cursor, in sources that are numbered from 0. It calls
// `fetch` with a source's number and a request for that source. To make the requests yourself, or
// several at once, use `merged_scan`.
pub fn Pager.merged_page<Item: Owned, K: SortKey, E>(
  self,
  direction: Direction,
  cursor: Cursor<K>,
  source_count: Size,
  fetch: fn(Size, Request<K>) -> List<Item> fails E,
) -> Page<Item, K> fails E | BadSourceAnswer | BudgetTooSmall {
  // The page is a merge of answers that were fetched, and gets past a row unless there are none.
  claim if succeeds {
    any merge: Merge<Item, K> {
      @is_merged_page(cursor, direction, source_count, merge.passed, merge.answers, result)
        and were_answered(merge.answers)
        and (merge.passed.size > 0 or result.is_at_end(direction))
    }
  }

  // It's never too long, and it's only short at the end, or if it was cut short.
  claim if succeeds { result.items.size <= @page_size }
  claim if succeeds {
    result.is_cut_short == (result.items.size < @page_size and not result.is_at_end(direction))
  }

  // It keeps to its budget, and is only cut short once that's spent.
  claim if @max_fetches is some(budget) { call_merged_fetch.calls.size <= budget }
  claim if succeeds and result.is_cut_short { @max_fetches == call_merged_fetch.calls.size }
  claim if @max_fetches is some(budget) and budget < source_count {
    fails and call_merged_fetch never called
  }

  // No request is for less than the batch size, or for more unless the ceiling allows it.
  claim before call_merged_fetch<K, Item>(_, request, _) {
    @first_limit <= request.limit <= @max_limit
  }

  var scan = @merged_scan(direction, cursor, source_count)
  while scan.merged.request() is some(request) and scan.due.lowest() is some(source) {
    invariant identical(scan.merged.pager, self) and scan.merged.direction == direction
    invariant identical(scan.merged.origin, cursor) and scan.source_count == source_count
    invariant scan.can_move()
    invariant were_answered(scan.answers)
    invariant if @max_fetches is some(budget) {
      scan.merged.fetches_left == budget - call_merged_fetch.calls.size
    }

    scan.supply(source, call_merged_fetch(source, request, fetch))
  }

  spec witness = Merge { passed: scan.merged.passed, answers: scan.answers }
  page = scan.finish()
  prove @is_merged_page(cursor, direction, source_count, witness.passed, witness.answers, page)
  page
}

// Starts on the page that lies next to a cursor, in sources that are numbered from 0. Answer each
// of its `requests` with `supply`, and then call `finish`.
pub fn Pager.merged_scan(
  self,
  direction: Direction,
  cursor: Cursor<K>,
  source_count: Size,
) -> MergedScan<Item, K> fails BudgetTooSmall {
  claim fails == (@max_fetches is some(budget) and budget < source_count)
  claim if succeeds {
    identical(result.merged.pager, self)
      and result.merged.direction == direction
      and identical(result.merged.origin, cursor)
      and result.merged.fetches_left == @max_fetches
      and result.merged.limit == @first_limit
      and result.source_count == source_count
      and result.answers.size == 0
      and result.due.items.size == source_count
      and result.can_move()
  }

  if @max_fetches is some(max_fetches) and max_fetches < source_count {
    fail BudgetTooSmall { max_fetches, source_count }
  }

  var merged = @scan(direction, cursor)
  if source_count == 0 { merged.mark_exhausted() }
  due = DueSources.all(source_count)
  MergedScan { merged, due, waiting: Heap(), source_count: proof_only(source_count) }
}

// Returns the requests that are due and unanswered, lowest source first. There are none if the page
// is ready or the budget is spent.
pub fn MergedScan.requests(self) -> List<SourceRequest<K>> {
  claim result.size == if @merged.request() is none { 0 } else { @due.asked_count }
  claim every at, each in result {
    each.source == @due.items[at] and identical(some(each.request), @merged.request())
  }

  request = @merged.request() else return []
  @due.requests(request)
}

// Takes a source's answer to its request. An answer that's refused changes nothing, so the request
// can be tried again.
pub fn MergedScan.supply(edit self, source: Size, take rows: List<Item>) fails BadSourceAnswer {
  claim if (old @merged).request() is some(asked)
      and @merged.pager.keys_of(old rows) returns found {
    succeeds == asked.is_in_order(found)
  }

  claim if fails BadSourceAnswer(refusal) { refusal.source == source }
  claim if fails { identical(self, old self) }
  claim @is_same_page_as(old self)
  claim if succeeds and (old @merged).request() is some(request) {
    identical(@answers, old @answers + [Answer { source, request, rows: old rows }])
  }

  claim if succeeds and old @merged.fetches_left is some(left) { @merged.fetches_left == left - 1 }

  // The limit grows once all the requests that were due together have been answered.
  claim if succeeds {
    @merged.limit
      == if old @due.items.size == 1 {
        min(2 * old @merged.limit, @merged.pager.max_limit)
      } else {
        old @merged.limit
      }
  }

  claim if succeeds and (old self).can_move() { @can_move() }
  claim if succeeds and @merged.passed.size == 0 and not @merged.is_exhausted {
    old @merged.passed.size == 0 and @due.items.size == old @due.items.size - 1
  }

  request = @merged.request() else supplied_unasked()
  if not @due.is_asked(source) { supplied_unasked() }
  keys = @merged.pager.keys_of(rows)
  request.check(keys) catch problem { fail BadSourceAnswer { source, problem } }

  @due.remove(source)
  @merged.spend_fetch()
  is_final = @merged.pager.is_final_answer(request, rows.size)
  hold(edit @waiting, request.direction, source, rows, keys, is_final)

  // For the proof: the new rows are all ahead of the walk, so none is a copy of one that it passed.
  spec answer = Answer { source, request, rows: old rows }
  @answers = proof_only(@answers + [answer])
  prove every key in keys { request.covers(key) }
  prove every row in @merged.passed {
    not @merged.pager.has_key(old rows, @merged.pager.key_of(row))
  }

  proof answer_is_held(old self, answer, keys, is_final, @waiting)

  // Requests that are still due may have been sent, so their limit mustn't change.
  if @due.is_empty() {
    @merged.grow_limit()
    @advance()
  }
}

// Moves past every key that the answers have settled, as far as the first match that doesn't fit.
// Then it asks any sources that have fallen due.
fn MergedScan.advance(edit self) {
  proved require @merged.wants_rows() and @due.items.size == 0
  claim @is_same_page_as(old self) and identical(@answers, old @answers)
  claim @merged.fetches_left == old @merged.fetches_left
  claim @merged.limit == old @merged.limit
  claim @merged.passed.size > 0 or @merged.is_exhausted
  claim not @merged.wants_rows() or @due.items.size > 0

  while @due.is_empty() {
    invariant not @merged.is_exhausted and @due.asked_count == 0
    invariant @waits_in_order()
    invariant @holds_the_rest()
    invariant @will_ask_for_the_rest()
    decreases @waiting.size

    spec earlier = @merged
    first = pop_copies(edit @waiting, @merged.direction, edit @due) else {
      @merged.mark_exhausted()
      return
    }

    // Every fetched row that's ahead of the walk is a copy of this one, or is beyond it.
    prove every answer in @answers {
      every row in answer.rows {
        key = @merged.pager.key_of(row)
        if @merged.is_ahead(key) { not @merged.direction.meets_first(key, first.key) }
      }
    }

    spec next = first
    if not @merged.pass(first.row, first.key) { break }

    // So passing it skips none.
    proof no_row_is_skipped(earlier, @merged, @answers, next.row)
  }

  @due.ask_within(@merged.fetches_left)
}

// Adds an answer's rows to those that are waiting.
fn hold<Item: Owned, K: SortKey>(
  edit waiting: Heap<Fetched<Item, K>>,
  direction: Direction,
  source: Size,
  take rows: List<Item>,
  keys: [K],
  is_final: Bool,
) {
  require keys.size == rows.size
  proved require is_walk_heap(waiting, direction)
  claim is_walk_heap(waiting, direction)
  claim is_added(old waiting.items(), source, old rows, keys, is_final, waiting.items())

  for at, row in take rows {
    invariant is_walk_heap(waiting, direction)
    invariant is_added(
      old waiting.items(),
      source,
      (old rows)[..at],
      keys,
      is_final,
      waiting.items(),
    )

    has_sequel = at == keys.size - 1 and not is_final
    waiting.push(
      Fetched { row, key: keys[at], source, has_sequel },
      (a, b) => a.comes_before(b, direction),
    )
  }
}

// Removes every copy of the next item, and returns the one that counts. Each source that this
// leaves with no rows, and that hasn't ended, falls due, lowest first.
fn pop_copies<Item: Owned, K: SortKey>(
  edit waiting: Heap<Fetched<Item, K>>,
  direction: Direction,
  edit due: DueSources,
) -> Fetched<Item, K>? {
  proved require is_walk_heap(waiting, direction)
  proved require every each in waiting.items() { each.source < due.source_count() }
  claim is_walk_heap(waiting, direction)
  claim (result is none) == (old waiting.size == 0)
  claim due.source_count() == (old due).source_count() and due.asked_count == old due.asked_count
  claim if result is none { identical(waiting, old waiting) and identical(due, old due) }
  claim if result is not none { waiting.size < old waiting.size }
  claim if result is some(first) {
    includes(old waiting.items(), first)
      and (every each in old waiting.items() { not each.comes_before(first, direction) })
      and (every each in waiting.items() {
        includes(old waiting.items(), each) and direction.meets_first(first.key, each.key)
      })
      and every each in old waiting.items() {
        includes(waiting.items(), each)
          or (not direction.meets_first(first.key, each.key)
            and (not each.has_sequel or due.items.has(each.source)))
      }
  }

  first = try waiting.pop((a, b) => a.comes_before(b, direction))
  if first.has_sequel { due.add(first.source) }
  while waiting.peek() is some(next) and not direction.meets_first(first.key, next.key) {
    invariant is_walk_heap(waiting, direction)
    invariant every each in waiting.items() { includes(old waiting.items(), each) }
    invariant every each in old waiting.items() {
      includes(waiting.items(), each)
        or (not direction.meets_first(first.key, each.key)
          and (not each.has_sequel or due.items.has(each.source)))
    }

    invariant due.source_count() == (old due).source_count()
      and due.asked_count == old due.asked_count

    if next.has_sequel { due.add(next.source) }
    _ = waiting.pop((a, b) => a.comes_before(b, direction))
  }

  proof heap_root_is_minimum(waiting.items(), (a, b) => a.comes_before(b, direction))
  first
}

// Returns the page. Calling this while there are still requests cuts the page short, with all that
// the accepted answers settle.
pub fn MergedScan.finish(take self) -> Page<Item, K> {
  spec merged = old @merged
  claim merged.pager.is_merged_page(
    merged.origin,
    merged.direction,
    old @source_count,
    merged.passed,
    old @answers,
    result,
  )
  claim result.is_at_end(merged.direction) == merged.is_exhausted
  claim result.items.size <= merged.pager.page_size
  claim result.is_cut_short == merged.wants_rows()

  @merged.finish()
}
