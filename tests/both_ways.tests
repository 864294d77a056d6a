// Helpers that get a page in one call, and expect the same page and requests from a scan.
import keyset { Cursor, Direction, Page, Pager, Request, SortKey, SourceRequest }
import ./numbers { NumberKey, key_of }

// A page, and the requests that it took. A lone source has the number 0.
pub data Seen<Item: Owned, K: SortKey> { page: Page<Item, K>, asked: List<SourceRequest<K>> }

pub fn Seen.limits(self) -> List<Int> { @asked.map(each => each.request.limit) }

pub fn page_both_ways<Item: Owned + Copy + Equal, K: SortKey + Equal>(
  pager: Pager<Item, K>,
  direction: Direction,
  cursor: Cursor<K>,
  fetch: fn(Request<K>) -> List<Item>,
) -> Seen<Item, K> {
  var asked = List<SourceRequest<K>>()
  page = pager.page(direction, cursor, request => {
    asked.push(SourceRequest { source: 0, request })
    fetch(request)
  })

  var scan = pager.scan(direction, cursor)
  for each in asked {
    expect scan.request() == each.request
    scan.supply(fetch(each.request))
  }

  expect scan.request() is none and scan.finish() == page
  Seen { page, asked }
}

// The scan is answered highest source first, which is the reverse of `merged_page`'s order.
pub fn merged_page_both_ways<Item: Owned + Copy + Equal, K: SortKey + Equal>(
  pager: Pager<Item, K>,
  direction: Direction,
  cursor: Cursor<K>,
  source_count: Size,
  fetch: fn(Size, Request<K>) -> List<Item>,
) -> Seen<Item, K> {
  var asked = List<SourceRequest<K>>(), asked_by_scan = List<SourceRequest<K>>()
  page = pager.merged_page(direction, cursor, source_count, (source, request) => {
    asked.push(SourceRequest { source, request })
    fetch(source, request)
  })

  var scan = pager.merged_scan(direction, cursor, source_count)
  loop {
    requests = scan.requests()
    if requests.is_empty() { break }
    asked_by_scan.extend(requests)
    for due in reverse requests { scan.supply(due.source, fetch(due.source, due.request)) }
  }

  expect asked_by_scan == asked and scan.finish() == page
  Seen { page, asked }
}

// Merges sorted lists of numbers, which give full answers.
pub fn merge_both_ways(
  pager: Pager<Int, NumberKey>,
  sources: [List<Int>],
  cursor: Cursor<NumberKey> = :outside,
  direction: Direction = :forward,
) -> Seen<Int, NumberKey> {
  merged_page_both_ways(
    pager,
    direction,
    cursor,
    sources.size,
    (source, request) => request.select(sources[source], key_of),
  )
}

// `:last` is the end in the walk's direction, so going backward it's `is_first`.
pub type Mark = unmarked | cut_short | last

// What a test expects of one page in a walk. `asked` sums up its requests, as that test chooses.
pub data Step<Asked: Owned> { items: List<Int>, asked: Asked, mark: Mark }

pub fn step<Asked: Owned>(
  take items: List<Int>,
  take asked: Asked,
  mark: Mark = :unmarked,
) -> Step<Asked> {
  Step { items, asked, mark }
}

// Walks from a cursor to the end.
pub fn steps_from<Asked: Owned>(
  origin: Cursor<NumberKey>,
  direction: Direction,
  sum_up: fn(Seen<Int, NumberKey>) -> Asked,
  get_page: fn(Cursor<NumberKey>) -> Seen<Int, NumberKey>,
) -> List<Step<Asked>> {
  var steps = List<Step<Asked>>(), onward: Cursor<NumberKey>? = origin
  while onward is some(cursor) {
    seen = get_page(cursor)
    onward = if direction is :forward { seen.page.next() } else { seen.page.previous() }
    expect not (seen.page.is_cut_short and onward is none)
    mark: Mark = if onward is none {
      :last
    } else if seen.page.is_cut_short {
      :cut_short
    } else {
      :unmarked
    }

    steps.push(step(seen.page.items, sum_up(seen), mark))
  }

  steps
}
