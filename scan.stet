// Builds one page, from the rows that it's handed. It does no fetching of its own.

part of keyset

internal type Progress = short | full | exhausted

pub type Scan<Item: Owned, K: SortKey> {
  internal readonly pager: Pager<Item, K>,
  internal readonly direction: Direction,
  began_outside: Bool,

  // The scan has dealt with the rows between these two cursors.
  near_edge: Cursor<K>,
  internal readonly position: Cursor<K>,

  // These are in the order that the walk came to them.
  internal readonly items: List<Item> = [],
  has_fetched: Bool = false,
  internal readonly progress: Progress = :short,

  // This counts down, so that it can't overflow. It's none if there's no budget.
  internal readonly fetches_left: Size?,

  // How many rows the current request asks for.
  internal readonly limit: Limit,

  // The cursor that it began from, and the rows that it has dealt with since, matching or not.
  internal readonly origin: ProofOnly<Cursor<K>>,
  internal readonly passed: ProofOnly<List<Item>> = proof_only([]),
}
  // It holds the matches among the rows that it has passed, and its edges lie just outside them.
  claim @pager.runs_from(@origin, @direction, @passed)
  claim identical(@items, @passed.filter(row => @pager.matches(row)))
  claim identical(@near_edge, @pager.edge_behind(@origin, @direction, @passed))
  claim identical(@position, @pager.edge_beyond(@origin, @direction, @passed))
  claim @began_outside == (@origin is :outside)
  claim if @progress is not :exhausted { @has_fetched == (@passed.size > 0) }

  // A page is never too long, and a scan goes on for as long as the page has room.
  claim @items.size <= @pager.page_size
  claim if @progress is :short { @items.size < @pager.page_size }
  claim if @progress is :full { @items.size == @pager.page_size }

  // Only a pager with a budget counts its fetches.
  claim (@fetches_left is none) == (@pager.max_fetches is none)

  // With no ceiling, these are all equal.
  claim @pager.first_limit <= @limit <= @pager.max_limit

// Starts on the page that lies next to a cursor. Answer each `request` with `supply`, and then call
// `finish`.
pub fn Pager.scan(self, direction: Direction, cursor: Cursor<K>) -> Scan<Item, K> {
  // Each page gets the whole budget, and starts at the batch size.
  claim result.fetches_left == @max_fetches
  claim result.limit == @first_limit

  Scan {
    pager: self,
    direction,
    began_outside: cursor is :outside,
    near_edge: cursor,
    position: cursor,
    fetches_left: @max_fetches,
    limit: @first_limit,
    origin: proof_only(cursor),
  }
}

// Returns the range to fetch next, or none if the page is ready or the budget is spent. It's inline
// so that `supply` needs no guard to count the budget down.
pub inline fn Scan.request(self) -> Request<K>? {
  // A short page is refilled until the source or the budget runs out, and a full one never is.
  claim (result is none)
    == (@items.size == @pager.page_size or @progress is :exhausted or @fetches_left == 0)

  // It asks for the user's batch size, or for more if a ceiling allows that.
  claim if result is some(request) {
    request.limit == @limit and @pager.first_limit <= request.limit <= @pager.max_limit
  }

  if @progress is not :short or @fetches_left == 0 { return none }
  Request { direction: @direction, bound: @position.bound(@direction), limit: @limit }
}

// Takes the source's answer to the current request. An answer that's refused changes nothing, so
// the request can be tried again.
pub fn Scan.supply(edit self, take rows: List<Item>) fails BadAnswer {
  claim if (old self).request() is some(asked) and @pager.keys_of(old rows) returns found {
    succeeds == asked.is_in_order(found)
  }

  claim if fails { identical(self, old self) }
  claim if succeeds {
    any count in 0..=(old rows).size { @follows(old self, old rows, count) }
  }

  request = @request() else supplied_unasked()
  keys = @pager.keys_of(rows)
  request.check(keys)

  // The cursor that the scan began from won't do as an edge, since it may be `:outside`.
  if not @has_fetched and keys.first() is some(first) {
    @near_edge = just_past(first, @direction.opposite())
  }

  @has_fetched = true
  if @fetches_left is some(left) { @fetches_left = left - 1 }
  @limit = min(2 * @limit, @pager.max_limit)
  is_exhausted = if @pager.fills_answers { rows.size < request.limit } else { rows.is_empty() }
  for at, row in take rows {
    invariant identical(@passed, old @passed + (old rows)[..at])
    invariant identical(@items, old @items + (old rows)[..at].filter(each => @pager.matches(each)))
    invariant identical(
      @position,
      if at == 0 { old @position } else { just_past(keys[at - 1], @direction) },
    )

    if @pager.matches(row) {
      // The position stays short of a match that doesn't fit, so the next page fetches it again.
      if @items.size == @pager.page_size {
        @progress = :full
        return
      }

      @items.push(row)
    }

    @position = just_past(keys[at], @direction)
    @passed = proof_only(@passed + [(old rows)[at]])
  }

  if is_exhausted {
    @progress = :exhausted
  } else if @items.size == @pager.page_size {
    @progress = :full
  }
}

// Moves past one row, for a MergedScan. It returns false, and stays where it is, if the row is a
// match that doesn't fit.
fn Scan.pass(edit self, take row: Item, take key: K) -> Bool {
  proved require identical(key, @pager.key_of(row))
    and @is_ahead(key)
    and @progress is not :exhausted
  claim identical(@pager, old @pager) and @direction == old @direction
  claim identical(@origin, old @origin) and @fetches_left == old @fetches_left
  claim @progress is not :exhausted
  claim @limit == old @limit
  claim if result {
    identical(@passed, old @passed + [old row])
      and identical(@position, just_past(old key, @direction))
  } else {
    identical(self, old self) and @progress is :full
  }

  spec passed = @passed + [row]
  if @pager.matches(row) {
    if @items.size == @pager.page_size { return false }
    @items.push(row)
    if @items.size == @pager.page_size { @progress = :full }
  }

  if not @has_fetched { @near_edge = just_past(key, @direction.opposite()) }
  @has_fetched = true
  @position = just_past(key, @direction)
  @passed = proof_only(passed)
  true
}

// This has a name so that `page_safely` can allow it, and no other panic.
internal fn supplied_unasked() -> never {
  panic("rows were supplied to a scan that had no request")
}

// Whether this is the scan that comes of dealing with the first `count` rows of an answer. It has
// kept the matches among them, and has moved just past the last.
pub spec fn Scan.follows(self, earlier: Scan<Item, K>, rows: [Item], count: Int) -> Bool {
  min(1, rows.size) <= count <= rows.size
    and identical(@pager, earlier.pager)
    and @direction == earlier.direction
    and identical(@origin, earlier.origin)
    and identical(@passed, earlier.passed + rows[..count])
    and (count == rows.size or @progress is :full)
    and (if earlier.fetches_left is some(left) { @fetches_left == left - 1 })
    and @limit == min(2 * earlier.limit, @pager.max_limit)
    and identical(@items, earlier.items + rows[..count].filter(row => @pager.matches(row)))
    and identical(
      @position,
      if count == 0 {
        earlier.position
      } else {
        just_past(@pager.key_of(rows[count - 1]), @direction)
      },
    )
    and (@progress is :exhausted)
      == (rows.size == 0
        or (@pager.fills_answers and count == rows.size and rows.size < earlier.limit))
}

// Returns the page. Calling this while there's still a request, as after a deadline or a failed
// fetch, cuts the page short just as the budget does.
pub fn Scan.finish(take self) -> Page<Item, K> {
  claim result.items.size <= old @pager.page_size
  claim (old @pager).is_page_of(old @origin, old @direction, old @passed, result)

  // A page is short only at the source's end, or if it says that it was cut short.
  claim result.is_cut_short
    == (result.items.size < old @pager.page_size and old @progress is not :exhausted)

  is_exhausted = @progress is :exhausted
  is_cut_short = @progress is :short
  var items = take @items
  match @direction {
    :forward => Page {
      items,
      start: @near_edge,
      end: @position,
      is_first: @began_outside,
      is_last: is_exhausted,
      is_cut_short,
    }
    :backward => {
      items.reverse()
      Page {
        items,
        start: @position,
        end: @near_edge,
        is_first: is_exhausted,
        is_last: @began_outside,
        is_cut_short,
      }
    }
  }
}
