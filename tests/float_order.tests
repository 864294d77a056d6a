// Walks by README.md's order for floats. test/readme_example.sh checks that this Score is that one.
import bytes { Bytes }
import keyset { Ascending, Count, Cursor, Direction, Pager, SortKey }
import ./token_walks { ids_by_page }

data Score is Bytes { value: F64 }

Score is SortKey {
  fn precedes(self, other: Self) -> Bool {
    @value < other.value or (other.value.is_nan() and not @value.is_nan())
  }
}

data Player { id: Int, score: F64 }
type PlayerKey = (Score, Ascending<Int>)

fn by_score(player: Player) -> PlayerKey { (Score { value: player.score }, Ascending(player.id)) }

fn pages_of(
  players: [Player],
  direction: Direction,
  page_size: Count,
  batch_size: Count,
) -> List<List<Int>> {
  pager = Pager(by_score, page_size, batch_size: batch_size)
  ids_by_page(pager, direction, players, by_score, player => player.id)
}

test "scores that are NaN come last, and aren't lost" {
  players = [(3, 1.0), (4, 2.0), (5, 3.0), (1, F64.nan()), (2, F64.nan())].map(
    ((id, score)) => Player { id, score }
  )
  for batch_size in 3..=4 {
    expect "{pages_of(players, :forward, 3, batch_size)}" == "[[3, 4, 5], [1, 2]]"
    expect "{pages_of(players, :backward, 3, batch_size)}" == "[[5, 1, 2], [3, 4]]"
  }

  expect "{pages_of(players, :forward, 2, 3)}" == "[[3, 4], [5, 1], [2]]"
}

// Every kind of float, each with its rank in Postgres's order.
fn ranked_floats() -> List<(Int, F64)> {
  [
    (0, -F64.infinity()),
    (1, -F64.max_value()),
    (2, -F64.from_bits(1)),
    (3, F64.from_bits(0x8000_0000_0000_0000)),  // This is the negative zero.
    (3, 0.0),
    (4, F64.from_bits(1)),
    (5, 1.0),
    (6, 1.0 + F64.epsilon()),
    (7, F64.infinity()),
    (8, F64.nan()),
    (8, F64.from_bits(0xfff8_0000_0000_0000)),  // A NaN may have a sign, or a payload.
    (8, F64.from_bits(0x7ff0_0000_0000_0001)),
  ]
}

type Kind = Int where 0 <= it < 12
type Small = Int where 1 <= it <= 4

test "one score precedes another just when it does in Postgres" {
  for (rank, value) in ranked_floats() {
    for (other_rank, other) in ranked_floats() {
      expect Score { value }.precedes(Score { value: other }) == (rank < other_rank)
    }
  }
}

fn sorted_players(kinds: [Kind]) -> List<Player> {
  floats = ranked_floats()
  List
    .filled_by(kinds.size, id => Player { id, score: floats[kinds[id]].1 })
    .sorted_by(player => floats[kinds[player.id]].0)
}

test "a walk shows each player once and in order, whatever the scores" (
  kinds: List<Kind>,
  direction: Direction,
  page_size: Small,
  batch_size: Small,
) {
  players = sorted_players(kinds)
  var pages = pages_of(players, direction, page_size, batch_size)
  if direction is :backward { pages.reverse() }
  expect pages.flat_map(ids => copy ids) == players.map(player => player.id)
}

test "a poll shows just the player who was added, whatever the scores" (kinds: List<Kind>) {
  players = sorted_players(kinds)
  var end = Cursor<PlayerKey>.outside
  for at, added in players {
    page =
      Pager(by_score, 2).page(:forward, end, request => request.select(players[..at + 1], by_score))
    expect page.items.map(player => player.id) == [added.id]
    end = Cursor<PlayerKey>.decode(page.end.encode("scores"), "scores")
  }
}
