// The settings for paging through one listing.

part of keyset

pub type Count = Size where it >= 1

// A request's limit may be one more than the largest Count.
internal type Limit = Int where 1 <= it <= Size.largest() + 1

// A pager holds no position, so one can serve any number of walks.
pub type Pager<Item: Owned, K: SortKey> {
  // Each scan has a copy of its pager, and these may carry any amount of data, so they're shared.
  functions: Frozen<Functions<Item, K>>,
  internal readonly page_size: Count,
  internal readonly max_fetches: Count?,
  internal readonly fills_answers: Bool,

  // A page's limits grow from the first of these to the second.
  internal readonly first_limit: Limit,
  internal readonly max_limit: Limit,
}
  claim @first_limit <= @max_limit

type Functions<Item: Owned, K: SortKey> { key_of: fn(Item) -> K, filter: (fn(Item) -> Bool)? }

// `filter` keeps the items for which it returns true.
//
// `batch_size` is how many rows each request asks for, which by default is one more than a page.
// For a selective filter, set it higher, or give a `batch_ceiling`.
//
// `max_fetches` is each page's budget of requests. Without one, a page may scan the whole source.
//
// `fills_answers` promises that the source only gives fewer rows than the limit when it has no
// more, which saves asking it again. If that's false, a walk may end early with no warning. Without
// the promise, only an empty answer is taken for the source's end.
//
// With a `batch_ceiling` above the batch size, only a page's first request to each source asks for
// the batch size. Each refill asks for twice as many rows as the last, up to the ceiling. The
// promise of `fills_answers` then has to hold for every limit up to it. With many sources, keep it
// near the rows that a page passes in each one, since a page may waste an answer from them all.
pub fn Pager.new(
  take key_of: fn(Item) -> K,
  page_size: Count,
  take filter: (fn(Item) -> Bool)? = none,
  batch_size: Count? = none,
  max_fetches: Count? = none,
  fills_answers: Bool = false,
  batch_ceiling: Count? = none,
) -> Pager<Item, K> {
  claim identical(result.functions.key_of, old key_of)
  claim identical(result.functions.filter, old filter)
  claim result.page_size == page_size
  claim result.max_fetches == max_fetches
  claim result.fills_answers == fills_answers
  claim result.first_limit == (batch_size else (page_size + 1))
  claim result.max_limit == max(result.first_limit, batch_ceiling else 0)

  functions = Frozen.of(Functions { key_of, filter })

  // The row beyond a full page shows whether there's another page.
  first_limit: Limit = if batch_size is some(size) { size } else { page_size + 1 }
  max_limit: Limit = if batch_ceiling is some(most) and most > first_limit {
    most
  } else {
    first_limit
  }

  Pager { functions, page_size, max_fetches, fills_answers, first_limit, max_limit }
}

// Returns the page that lies next to a cursor, calling `fetch` for its rows. To make the requests
// yourself, use `scan`.
pub fn Pager.page<Item: Owned, K: SortKey, E>(
  self,
  direction: Direction,
  cursor: Cursor<K>,
  fetch: fn(Request<K>) -> List<Item> fails E,
) -> Page<Item, K> fails E | BadAnswer {
  // The page is made of rows that run on from the cursor, and its items were all fetched. It gets
  // past at least one row, unless there are none.
  claim if succeeds {
    any passed: Passed<Item> {
      @is_page_of(cursor, direction, passed.rows, result)
        and (passed.rows.size > 0 or result.is_at_end(direction))
    }
  }

  claim if succeeds { were_fetched<K, Item>(result.items) }

  // It's never too long, and it's only short at the source's end, or if it was cut short.
  claim if succeeds { result.items.size <= @page_size }
  claim if succeeds {
    result.is_cut_short == (result.items.size < @page_size and not result.is_at_end(direction))
  }

  // Without the promise, it's at the source's end just when an answer came back empty. With it,
  // that takes an answer short of its limit, which is enough if the page still has room.
  claim if succeeds {
    if result.is_at_end(direction) {
      got_final_answer<K, Item>(@fills_answers)
    } else {
      not got_final_answer<K, Item>(@fills_answers)
        or (@fills_answers and result.items.size == @page_size)
    }
  }

  // It keeps to its budget, and is only cut short once that's spent.
  claim if @max_fetches is some(budget) { call_fetch.calls.size <= budget }
  claim if succeeds and result.is_cut_short { @max_fetches == call_fetch.calls.size }

  // No request is for less than the batch size, or for more unless the ceiling allows it.
  claim before call_fetch<K, Item>(request, _) { @first_limit <= request.limit <= @max_limit }

  var scan = @scan(direction, cursor)
  while scan.request() is some(request) {
    invariant identical(scan.pager, self) and scan.direction == direction
    invariant identical(scan.origin, cursor) and were_fetched<K, Item>(scan.items)
    invariant scan.passed.size > 0 or scan.is_exhausted or scan.fetches_left == @max_fetches
    invariant if scan.is_exhausted {
      got_final_answer<K, Item>(@fills_answers)
    } else {
      not got_final_answer<K, Item>(@fills_answers) or (@fills_answers and scan.is_full())
    }

    invariant if @max_fetches is some(budget) {
      scan.fetches_left == budget - call_fetch.calls.size
    }

    scan.supply(call_fetch(request, fetch))
  }

  spec witness = Passed { rows: scan.passed }
  page = scan.finish()
  prove @is_page_of(cursor, direction, witness.rows, page)
  page
}

// Whether an answer of this many rows says that its source has no more.
fn Pager.is_final_answer(self, request: Request<K>, row_count: Size) -> Bool {
  if @fills_answers { row_count < request.limit } else { row_count == 0 }
}

internal fn Pager.key_of(self, item: Item) -> K { @functions.key_of(item) }

fn Pager.keys_of(self, rows: [Item]) -> List<K> {
  claim result.size == rows.size

  rows.map(row => @key_of(row))
}

internal fn Pager.matches(self, item: Item) -> Bool {
  // A pager with no filter keeps every item.
  claim if @functions.filter is none { result }

  keeps = @functions.filter else return true
  keeps(item)
}
