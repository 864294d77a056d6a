// Pages through several sources as one, by merging their answers.

part of keyset

// A request, and the number of the source that it's for.
pub data SourceRequest<K: SortKey> { source: Size, request: Request<K> }

// An answer that was refused, and the number of the source that gave it.
pub data BadSourceAnswer { source: Size, problem: BadAnswer }

BadSourceAnswer is Shown {
  fn text(self) -> Text { "source {@source} gave a bad answer: {@problem}" }
}

// A page has to hear from every source before it can move, so this budget would never get anywhere.
pub data BudgetTooSmall { max_fetches: Size, source_count: Size }

BudgetTooSmall is Shown {
  fn text(self) -> Text {
    "max_fetches is {@max_fetches}, but each page has to ask all {@source_count} sources"
  }
}

// Builds one page from several sources' answers. Like a Scan, it does no fetching of its own.
//
// The walk stands still while any source is due, since that source may have the next key. That's
// why the answers can come in any order, and why every due source is asked from the same place.
pub type MergedScan<Item: Owned, K: SortKey> {
  // This is handed the merged rows, as if they came from one source. It has the page's budget.
  internal readonly merged: Scan<Item, K>,

  // The sources that haven't ended, and have no rows waiting. The lowest is first.
  due: Deque<Size>,

  // The rows that have been fetched, and that the walk hasn't moved past.
  waiting: Heap<Fetched<Item, K>>,
}

type Fetched<Item: Owned, K: SortKey> {
  row: Item,
  key: K,
  source: Size,

  // Whether this is the last row of an answer that didn't end its source.
  has_sequel: Bool,
}

// Rows come in the walk's order, and the copies of one item come lowest source first.
fn Fetched.comes_before(self, other: Fetched<Item, K>, direction: Direction) -> Bool {
  direction.meets_first(@key, other.key)
    or (not direction.meets_first(other.key, @key) and @source < other.source)
}

// Returns the page that lies next to a cursor, in sources that are numbered from 0. It calls
// `fetch` with a source's number and a request for that source. To make the requests yourself, or
// several at once, use `merged_scan`.
pub fn Pager.merged_page<Item: Owned, K: SortKey, E>(
  self,
  direction: Direction,
  cursor: Cursor<K>,
  source_count: Size,
  fetch: fn(Size, Request<K>) -> List<Item> fails E,
) -> Page<Item, K> fails E | BadSourceAnswer | BudgetTooSmall {
  var scan = @merged_scan(direction, cursor, source_count)
  while scan.merged.request() is some(request) and scan.due.size > 0 {
    source = scan.due[0]
    scan.supply(source, fetch(source, request))
  }

  scan.finish()
}

// Starts on the page that lies next to a cursor, in sources that are numbered from 0. Answer each
// of its `requests` with `supply`, and then call `finish`.
pub fn Pager.merged_scan(
  self,
  direction: Direction,
  cursor: Cursor<K>,
  source_count: Size,
) -> MergedScan<Item, K> fails BudgetTooSmall {
  if @max_fetches is some(max_fetches) and max_fetches < source_count {
    fail BudgetTooSmall { max_fetches, source_count }
  }

  var merged = @scan(direction, cursor)
  if source_count == 0 { merged.progress = :exhausted }
  MergedScan { merged, due: Deque.of(List<Size>.filled_by(source_count, n => n)), waiting: Heap() }
}

// Returns the requests that are due and unanswered, lowest source first. There are none if the page
// is ready or the budget is spent.
pub fn MergedScan.requests(self) -> List<SourceRequest<K>> {
  request = @merged.request() else return []
  List.filled_by(@request_count(), at => SourceRequest { source: @due[at], request })
}

// If more sources are due than the budget has left, only the lowest are asked.
inline fn MergedScan.request_count(self) -> Size {
  if @merged.fetches_left is some(left) { min(left, @due.size) } else { @due.size }
}

// Returns where a source is among those that are asked.
fn MergedScan.find_asked(self, source: Size) -> Size? {
  for at in 0..@request_count() {
    if @due[at] == source { return at }
  }

  none
}

// Takes a source's answer to its request. An answer that's refused changes nothing, so the request
// can be tried again.
pub fn MergedScan.supply(edit self, source: Size, take rows: List<Item>) fails BadSourceAnswer {
  request = @merged.request() else supplied_unasked()
  place = @find_asked(source) else supplied_unasked()
  keys = @merged.pager.keys_of(rows)
  request.check(keys) catch problem { fail BadSourceAnswer { source, problem } }

  _ = @due.remove(place)
  if @merged.fetches_left is some(left) { @merged.fetches_left = left - 1 }
  has_ended = if @merged.pager.fills_answers { rows.size < request.limit } else { rows.is_empty() }
  for at, row in take rows {
    has_sequel = at == keys.size - 1 and not has_ended
    @waiting.push(
      Fetched { row, key: keys[at], source, has_sequel },
      (a, b) => a.comes_before(b, request.direction),
    )
  }

  @advance()
}

// Moves past every key that the answers have settled, as far as the first match that doesn't fit.
fn MergedScan.advance(edit self) {
  direction = @merged.direction
  while @due.is_empty() {
    first = @waiting.pop((a, b) => a.comes_before(b, direction)) else {
      @merged.progress = :exhausted
      return
    }

    if first.has_sequel { @due.push_back(first.source) }
    while @waiting.peek() is some(next) and not direction.meets_first(first.key, next.key) {
      if next.has_sequel { @due.push_back(next.source) }
      _ = @waiting.pop((a, b) => a.comes_before(b, direction))
    }

    if not @merged.pass(first.row, first.key) { return }
  }
}

// Returns the page. Calling this while there are still requests cuts the page short, with all that
// the accepted answers settle.
pub fn MergedScan.finish(take self) -> Page<Item, K> { @merged.finish() }
