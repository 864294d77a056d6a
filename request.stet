// What the package asks of a source.

part of keyset

// Forward follows the sort order, and backward goes against it.
pub type Direction = forward | backward

pub fn Direction.opposite(self) -> Direction {
  match self {
    :forward => :backward
    :backward => :forward
  }
}

// Whether a walk in this direction comes to a strictly before b.
pub fn Direction.meets_first<K: SortKey>(self, a: K, b: K) -> Bool {
  match self {
    :forward => a.precedes(b)
    :backward => b.precedes(a)
  }
}

// Where a range begins. No item needs to have the key.
pub type Bound<K: SortKey> = unbounded | including(K) | excluding(K)

// Asks for the first `limit` rows that a walk in `direction` comes to, starting from `bound`, in
// the order that it comes to them. So a backward request wants its rows in reverse sort order. An
// answer may stop short of the limit, unless its pager was promised `fills_answers`, but an empty
// one means that there are no more rows.
pub data Request<K: SortKey> { direction: Direction, bound: Bound<K>, limit: Int } where limit >= 1

// Whether a key is in the requested range, leaving the limit aside.
pub fn Request.covers(self, key: K) -> Bool {
  match @bound {
    :unbounded => true
    :including(first) => not @direction.meets_first(key, first)
    :excluding(passed) => @direction.meets_first(passed, key)
  }
}

// An answer that can't be right, with the position of its first bad row. Paging on from it could
// skip or repeat items.
pub type BadAnswer = out_of_range(Int) | out_of_order(Int) | tied(Int)

BadAnswer is Shown {
  fn text(self) -> Text {
    match self {
      :out_of_range(at) => "the source's row at index {at} is outside the requested range"
      :out_of_order(at) => "the source's row at index {at} is out of order"
      :tied(at) =>
        "the source's row at index {at} ties with the one before it, so the sort key isn't unique"
    }
  }
}

// Whether the keys begin in the requested range, and each is strictly further on than the last.
pub spec fn Request.is_in_order(self, keys: [K]) -> Bool {
  (keys.size == 0 or @covers(keys[0]))
    and every at in 1..keys.size { @direction.meets_first(keys[at - 1], keys[at]) }
}

// Checks the keys of an answer's rows. Rows beyond the limit do no harm, so they're allowed.
fn Request.check(self, keys: [K]) fails BadAnswer {
  claim succeeds == @is_in_order(keys)

  if keys.first() is some(first) and not @covers(first) { fail :out_of_range(0) }
  for at in 1..keys.size {
    if @direction.meets_first(keys[at - 1], keys[at]) { continue }
    fail if @direction.meets_first(keys[at], keys[at - 1]) {
      BadAnswer.out_of_order(at)
    } else {
      BadAnswer.tied(at)
    }
  }
}

// Answers the request from a list that's sorted by key. It searches by halves, so it can't tell if
// the list isn't sorted.
pub fn Request.select<K: SortKey, Item: Copy>(
  self,
  sorted: [Item],
  key_of: fn(Item) -> K,
) -> List<Item> {
  match @direction {
    :forward => {
      start = sorted.partition_point(item => not @covers(key_of(item)))
      copy sorted[start..].first_items(@limit)
    }
    :backward => {
      end = sorted.partition_point(item => @covers(key_of(item)))
      sorted[..end].last_items(@limit).reversed()
    }
  }
}

// Claims can't name a closure's calls, so they name these instead. `Pager.page` has to make every
// fetch through the first, and `Pager.merged_page` through the second.
internal fn call_fetch<K: SortKey, Item: Owned, E>(
  request: Request<K>,
  fetch: fn(Request<K>) -> List<Item> fails E,
) -> List<Item> fails E {
  fetch(request)
}

internal fn call_merged_fetch<K: SortKey, Item: Owned, E>(
  source: Size,
  request: Request<K>,
  fetch: fn(Size, Request<K>) -> List<Item> fails E,
) -> List<Item> fails E {
  fetch(source, request)
}
