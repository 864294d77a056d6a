// Walks by a key that has a float.
import bytes { Bytes }
import keyset { Ascending, Count, Cursor, Direction, Pager, SortKey }

data Score is Bytes { value: F64 }

Score is SortKey {
  fn precedes(self, other: Self) -> Bool { @value < other.value }
}

data Player { id: Int, score: F64 }
type PlayerKey = (Score, Ascending<Int>)

fn by_score(player: Player) -> PlayerKey { (Score { value: player.score }, Ascending(player.id)) }

// Returns the ids on each page of a whole walk, whose every cursor goes through a token.
fn pages_of(
  players: [Player],
  direction: Direction,
  page_size: Count,
  batch_size: Count,
) -> List<List<Int>> {
  pager = Pager(by_score, page_size, batch_size: batch_size)
  var pages = List<List<Int>>(), onward: Cursor<PlayerKey>? = Cursor<PlayerKey>.outside
  while onward is some(cursor) {
    decoded = Cursor<PlayerKey>.decode(cursor.encode("scores"), "scores")
    page = pager.page(direction, decoded, request => request.select(players, by_score))
    pages.push(page.items.map(player => player.id))
    onward = if direction is :forward { page.next() } else { page.previous() }
  }

  pages
}

test "scores that are NaN come last, and aren't lost" {
  players = [(3, 1.0), (4, 2.0), (5, 3.0), (1, F64.nan()), (2, F64.nan())].map(
    ((id, score)) => Player { id, score }
  )
  for batch_size in 3..=4 {
    expect "{pages_of(players, :forward, 3, batch_size)}" == "[[3, 4, 5], [1, 2]]"
    expect "{pages_of(players, :backward, 3, batch_size)}" == "[[5, 1, 2], [3, 4]]"
  }

  expect "{pages_of(players, :forward, 2, 3)}" == "[[3, 4], [5, 1], [2]]"
}
