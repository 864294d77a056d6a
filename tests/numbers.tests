// A source for the example tests: a sorted list of numbers, each of which is its own key.
import keyset { Ascending, Cursor, Direction, Page, Pager }

pub type NumberKey = Ascending<Int>

pub fn key_of(number: Int) -> NumberKey { Ascending(number) }

pub fn page_of(
  pager: Pager<Int, NumberKey>,
  direction: Direction,
  cursor: Cursor<NumberKey>,
  source: [Int],
) -> Page<Int, NumberKey> {
  pager.page(direction, cursor, request => request.select(source, key_of))
}

pub fn is_multiple(number: Int, factor: Int) -> Bool { number % factor == 0 }

pub fn one_to(last: Int) -> List<Int> { List.filled_by(last, i => i + 1) }
