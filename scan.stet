// Builds one page, from the rows that it's handed. It does no fetching of its own.
//
// A MergedScan follows the same rules by calling the same methods, so only this file changes a
// Scan's fields.

part of keyset

pub type Scan<Item: Owned, K: SortKey> {
  internal readonly pager: Pager<Item, K>,
  internal readonly direction: Direction,

  // The cursor that it began from.
  internal readonly origin: Cursor<K>,

  // This is none until it has passed a row.
  stretch: Stretch<K>? = none,

  // These are in the order that the walk came to them.
  internal readonly items: List<Item> = [],

  // Whether it has passed the last row that there is.
  internal readonly is_exhausted: Bool = false,

  // This counts down, so that it can't overflow. It's none if there's no budget.
  internal readonly fetches_left: Size?,

  // How many rows the current request asks for.
  internal readonly limit: Limit,

  // The rows that it has dealt with, matching or not.
  internal readonly passed: ProofOnly<List<Item>> = proof_only([]),
}
  // It holds the matches among the rows that it has passed, and the keys at their two ends.
  claim @pager.runs_from(@origin, @direction, @passed)
  claim identical(@items, @passed.filter(row => @pager.matches(row)))
  claim (@stretch is none) == (@passed.size == 0)
  claim if @stretch is some(stretch) {
    identical(stretch.first, @pager.key_of(@passed[0]))
      and identical(stretch.last, @pager.key_of(@passed[@passed.size - 1]))
  }

  // A page is never too long.
  claim @items.size <= @pager.page_size

  // Only a pager with a budget counts its fetches.
  claim (@fetches_left is none) == (@pager.max_fetches is none)

  // With no ceiling, these are all equal.
  claim @pager.first_limit <= @limit <= @pager.max_limit

// The keys of the first and the last row that a scan has passed.
type Stretch<K: SortKey> { first: K, last: K }

internal fn Scan.is_full(self) -> Bool { @items.size == @pager.page_size }

// Whether the page has room, and the source may have more.
internal fn Scan.wants_rows(self) -> Bool { not @is_full() and not @is_exhausted }

// Starts on the page that lies next to a cursor. Answer each `request` with `supply`, and then call
// `finish`.
pub fn Pager.scan(self, direction: Direction, cursor: Cursor<K>) -> Scan<Item, K> {
  // Each page gets the whole budget, and starts at the batch size.
  claim result.fetches_left == @max_fetches
  claim result.limit == @first_limit

  Scan { pager: self, direction, origin: cursor, fetches_left: @max_fetches, limit: @first_limit }
}

// Returns the range to fetch next, or none if the page is ready or the budget is spent. It's inline
// so that `spend_fetch` needs no guard to count the budget down.
pub inline fn Scan.request(self) -> Request<K>? {
  // A short page is refilled until the source or the budget runs out, and a full one never is.
  claim (result is none) == (@items.size == @pager.page_size or @is_exhausted or @fetches_left == 0)

  // It asks for the user's batch size, or for more if a ceiling allows that.
  claim if result is some(request) {
    request.limit == @limit and @pager.first_limit <= request.limit <= @pager.max_limit
  }

  if not @wants_rows() or @fetches_left == 0 { return none }
  bound: Bound<K> = match @stretch {
    none => @origin.bound(@direction)
    some(stretch) => :excluding(stretch.last)
  }

  Request { direction: @direction, bound, limit: @limit }
}

// Takes the source's answer to the current request. An answer that's refused changes nothing, so
// the request can be tried again.
pub fn Scan.supply(edit self, take rows: List<Item>) fails BadAnswer {
  claim if (old self).request() is some(asked) and @pager.keys_of(old rows) returns found {
    succeeds == asked.is_in_order(found)
  }

  claim if fails { identical(self, old self) }
  claim if succeeds {
    any count in 0..=(old rows).size { @follows(old self, old rows, count) }
  }

  request = @request() else supplied_unasked()
  keys = @pager.keys_of(rows)
  request.check(keys)

  @spend_fetch()
  @grow_limit()
  is_final = @pager.is_final_answer(request, rows.size)
  for at, row in take rows {
    invariant identical(@passed, old @passed + (old rows)[..at])
    invariant identical(@items, old @items + (old rows)[..at].filter(each => @pager.matches(each)))
    invariant identical(
      @position(),
      if at == 0 { (old self).position() } else { just_past(keys[at - 1], @direction) },
    )

    if not @pass(row, keys[at]) { return }
  }

  if is_final { @mark_exhausted() }
}

// Counts an accepted answer against the budget, whatever its request's limit was.
inline fn Scan.spend_fetch(edit self) {
  require @fetches_left != 0

  if @fetches_left is some(left) { @fetches_left = left - 1 }
}

// Doubles the limit of the requests to come, as far as the ceiling allows.
fn Scan.grow_limit(edit self) { @limit = min(2 * @limit, @pager.max_limit) }

// Records that the scan has passed the last row that there is.
fn Scan.mark_exhausted(edit self) { @is_exhausted = true }

// Moves past one row, and keeps it if it matches. If it's a match that doesn't fit, this returns
// false and stays short of it, so that the next page fetches it again.
fn Scan.pass(edit self, take row: Item, take key: K) -> Bool {
  proved require identical(key, @pager.key_of(row)) and @is_ahead(key) and not @is_exhausted
  claim identical(@pager, old @pager) and @direction == old @direction
  claim identical(@origin, old @origin) and @fetches_left == old @fetches_left
  claim not @is_exhausted
  claim @limit == old @limit
  claim if result {
    identical(@passed, old @passed + [old row])
      and identical(@position(), just_past(old key, @direction))
  } else {
    identical(self, old self) and @is_full()
  }

  spec passed = @passed + [row]
  if @pager.matches(row) {
    if @is_full() { return false }
    @items.push(row)
  }

  if edit @stretch is some(stretch) {
    stretch.last = key
  } else {
    @stretch = Stretch { first: key, last: key }
  }

  @passed = proof_only(passed)
  true
}

// This has a name so that `page_safely` can allow it, and no other panic.
internal fn supplied_unasked() -> never {
  panic("rows were supplied to a scan that had no request")
}

// Whether this is the scan that comes of dealing with the first `count` rows of an answer. It has
// kept the matches among them, and has moved just past the last.
pub spec fn Scan.follows(self, earlier: Scan<Item, K>, rows: [Item], count: Int) -> Bool {
  min(1, rows.size) <= count <= rows.size
    and identical(@pager, earlier.pager)
    and @direction == earlier.direction
    and identical(@origin, earlier.origin)
    and identical(@passed, earlier.passed + rows[..count])
    and (count == rows.size or @is_full())
    and (if earlier.fetches_left is some(left) { @fetches_left == left - 1 })
    and @limit == min(2 * earlier.limit, @pager.max_limit)
    and identical(@items, earlier.items + rows[..count].filter(row => @pager.matches(row)))
    and identical(
      @position(),
      if count == 0 {
        earlier.position()
      } else {
        just_past(@pager.key_of(rows[count - 1]), @direction)
      },
    )
    and @is_exhausted
      == (rows.size == 0
        or (@pager.fills_answers and count == rows.size and rows.size < earlier.limit))
}

// Returns the page. Calling this while there's still a request, as after a deadline or a failed
// fetch, cuts the page short just as the budget does.
pub fn Scan.finish(take self) -> Page<Item, K> {
  claim result.items.size <= old @pager.page_size
  claim (old @pager).is_page_of(old @origin, old @direction, old @passed, result)

  // A page is short only at the source's end, or if it says that it was cut short.
  claim result.is_cut_short == (result.items.size < old @pager.page_size and not old @is_exhausted)

  began_outside = @origin is :outside
  is_cut_short = @wants_rows()

  // The origin is only an edge if no row was passed, since it may be `:outside`.
  (first, last): (K?, K?) = if take @stretch is some(stretch) {
    (stretch.first, stretch.last)
  } else {
    (none, none)
  }

  behind = if take first is some(key) { just_past(key, @direction.opposite()) } else { @origin }
  beyond = if take last is some(key) { just_past(key, @direction) } else { @origin }

  var items = take @items
  match @direction {
    :forward => Page {
      items,
      start: behind,
      end: beyond,
      is_first: began_outside,
      is_last: @is_exhausted,
      is_cut_short,
    }
    :backward => {
      items.reverse()
      Page {
        items,
        start: beyond,
        end: behind,
        is_first: @is_exhausted,
        is_last: began_outside,
        is_cut_short,
      }
    }
  }
}
