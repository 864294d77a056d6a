// Builds one page, from the rows that it's handed. It does no fetching of its own.

part of keyset

type Progress = short | full | exhausted

pub type Scan<Item: Owned, K: SortKey> {
  pager: Pager<Item, K>,
  direction: Direction,
  began_outside: Bool,

  // The scan has dealt with the rows between these two cursors.
  near_edge: Cursor<K>,
  position: Cursor<K>,

  // These are in the order that the walk came to them.
  items: List<Item> = [],
  fetches: Int = 0,
  progress: Progress = :short,
}

// Starts on the page that lies next to a cursor. Answer each `request` with `supply`, and then call
// `finish`.
pub fn Pager.scan(self, direction: Direction, cursor: Cursor<K>) -> Scan<Item, K> {
  Scan {
    pager: self,
    direction,
    began_outside: cursor is :outside,
    near_edge: cursor,
    position: cursor,
  }
}

// Returns the range to fetch next, or none if the page is ready or the budget is spent.
pub fn Scan.request(self) -> Request<K>? {
  if @progress is not :short { return none }
  if @pager.max_fetches is some(budget) and @fetches >= budget { return none }
  Request {
    direction: @direction,
    bound: @position.bound(@direction),
    limit: @pager.rows_per_fetch(),
  }
}

// Takes the source's answer to the current request. An answer that's refused changes nothing, so
// the request can be tried again.
pub fn Scan.supply(edit self, take rows: List<Item>) fails BadAnswer {
  request = @request() else panic("rows were supplied to a scan that had no request")
  keys = rows.map(row => @pager.key_of(row))
  request.check(keys)

  // The cursor that the scan began from won't do as an edge, since it may be `:outside`.
  if @fetches == 0 and keys.first() is some(first) {
    @near_edge = just_past(first, @direction.opposite())
  }

  @fetches += 1
  is_exhausted = rows.size < request.limit
  for at, row in take rows {
    if @pager.matches(row) {
      // The position stays short of a match that doesn't fit, so the next page fetches it again.
      if @items.size == @pager.page_size {
        @progress = :full
        return
      }

      @items.push(row)
    }

    @position = just_past(keys[at], @direction)
  }

  if is_exhausted {
    @progress = :exhausted
  } else if @items.size == @pager.page_size {
    @progress = :full
  }
}

// Returns the page. Calling this while there's still a request, as after a deadline or a failed
// fetch, cuts the page short just as the budget does.
pub fn Scan.finish(take self) -> Page<Item, K> {
  is_exhausted = @progress is :exhausted
  is_cut_short = @progress is :short
  var items = take @items
  match @direction {
    :forward => Page {
      items,
      start: @near_edge,
      end: @position,
      is_first: @began_outside,
      is_last: is_exhausted,
      is_cut_short,
    }
    :backward => {
      items.reverse()
      Page {
        items,
        start: @position,
        end: @near_edge,
        is_first: is_exhausted,
        is_last: @began_outside,
        is_cut_short,
      }
    }
  }
}
