// Requests that grow, up to a ceiling, each time a page is refilled.
import keyset { Count, Cursor, Direction, Pager, Request }
import ./both_ways { Seen, page_both_ways }
import ./numbers { NumberKey, is_multiple, key_of, one_to, page_of }

// The source has the keys 1 to `last`, and gives at most `cap` rows in an answer.
fn page_up_to(
  pager: Pager<Int, NumberKey>,
  last: Int,
  cursor: Cursor<NumberKey> = :outside,
  direction: Direction = :forward,
  cap: Int? = none,
) -> Seen<Int, NumberKey> {
  source = one_to(last)
  page_both_ways(pager, direction, cursor, request => {
    copy request.select(source, key_of).first_items(cap else request.limit)
  })
}

fn hundreds(batch_ceiling: Count? = 100, max_fetches: Count? = none) -> Pager<Int, NumberKey> {
  Pager(key_of, 3, is_multiple(_, 100), max_fetches: max_fetches, batch_ceiling: batch_ceiling)
}

fn tens(
  batch_ceiling: Count = 100,
  batch_size: Count? = none,
  fills_answers: Bool = false,
) -> Pager<Int, NumberKey> {
  Pager(key_of, 3, is_multiple(_, 10), batch_size, none, fills_answers, batch_ceiling)
}

fn rows_after(number: Int, limit: Int) -> Request<NumberKey> {
  Request { direction: :forward, bound: :excluding(key_of(number)), limit }
}

test "limits double up to the ceiling, and every page starts again" {
  first = page_up_to(hundreds(), 1000)
  expect first.page.items == [100, 200, 300] and first.page.end == :after(key_of(324))
  expect first.limits() == [4, 8, 16, 32, 64, 100, 100]

  second = page_up_to(hundreds(), 1000, first.page.end)
  expect second.page.items == [400, 500, 600] and second.page.end == :after(key_of(648))
  expect second.limits() == first.limits()
}

test "with no ceiling, limits don't grow" {
  seen = page_up_to(Pager(key_of, 3, is_multiple(_, 100)), 1000)
  expect seen.page.items == [100, 200, 300] and seen.limits() == List.filled(75, 4)
}

test "limits grow going backward too" {
  seen = page_up_to(hundreds(), 1000, direction: :backward)
  expect seen.page.items == [800, 900, 1000] and seen.page.start == :before(key_of(777))
  expect seen.limits() == [4, 8, 16, 32, 64, 100]
}

test "a request spends one of the budget, whatever its limit" {
  pager = hundreds(max_fetches: 4)
  first = page_up_to(pager, 1000)
  expect first.page.items.is_empty() and first.page.end == :after(key_of(60))
  expect first.page.is_cut_short and first.limits() == [4, 8, 16, 32]

  second = page_up_to(pager, 1000, first.page.end)
  expect second.page.items == [100] and second.page.end == :after(key_of(120))
  expect second.page.is_cut_short and second.limits() == [4, 8, 16, 32]
}

test "with the promise, an answer that's short of its grown limit ends the walk" {
  seen = page_up_to(tens(fills_answers: true), 20)
  expect seen.page.items == [10, 20] and seen.page.is_last and seen.limits() == [4, 8, 16]
}

test "without the promise, it still takes an empty answer" {
  seen = page_up_to(tens(), 20)
  expect seen.page.items == [10, 20] and seen.page.is_last and seen.limits() == [4, 8, 16, 32]
}

test "limits grow however few rows the answers have" {
  seen = page_up_to(tens(batch_ceiling: 20), 20, cap: 5)
  expect seen.page.items == [10, 20]
    and seen.page.is_last
    and seen.limits() == [4, 8, 16, 20, 20, 20]
}

test "a ceiling that's no higher than the batch size changes nothing" {
  seen = page_up_to(tens(batch_ceiling: each(1, 5, 10), batch_size: 10), 1000)
  expect seen.page.items == [10, 20, 30] and seen.page.end == :after(key_of(30))
  expect seen.limits() == [10, 10, 10]
}

test "limits grow from the batch size" {
  seen = page_up_to(tens(batch_ceiling: 15, batch_size: 10), 1000)
  expect seen.page.items == [10, 20, 30] and seen.page.end == :after(key_of(39))
  expect seen.limits() == [10, 15, 15]
}

test "a refused answer grows nothing" {
  var scan = hundreds().scan(:forward, :outside)
  scan.supply([1, 2, 3, 4])
  expect scan.request() == rows_after(4, limit: 8)
  expect scan.supply([6, 5]) fails :out_of_order(1)
  expect scan.request() == rows_after(4, limit: 8)
  scan.supply([5, 6, 7, 8, 9, 10, 11, 12])
  expect scan.request() == rows_after(12, limit: 16)
}

test "the largest ceiling and page size don't overflow" {
  largest: Count = 1 << 56
  expect page_up_to(hundreds(batch_ceiling: largest), 99, cap: 1).limits()
    == List.filled_by(100, at => 1 << min(at + 2, 56))
  expect page_up_to(Pager(key_of, largest, batch_ceiling: largest), 2, cap: 1).limits()
    == List.filled(3, (1 << 56) + 1)
}

test "a token works with a ceiling or without" {
  token = page_of(hundreds(each(none, 100)), :forward, :outside, one_to(1000)).end.encode("numbers")
  cursor = Cursor<NumberKey>.decode(token, "numbers")
  reader = hundreds(each(none, 100))
  expect page_of(reader, :forward, cursor, one_to(1000)).items == [400, 500, 600]
  expect page_of(reader, :backward, cursor, one_to(1000)).items == [100, 200, 300]
}

test "a promise that doesn't hold up to the ceiling loses rows" {
  seen = page_up_to(tens(fills_answers: true), 1000, cap: 10)
  expect seen.page.items == [10, 20] and seen.page.is_last and seen.limits() == [4, 8, 16]
}

test "a ceiling cuts 953 requests to 25, for a filter that keeps one row in 1,000" {
  filter = is_multiple(_, 1000)
  expect page_up_to(Pager(key_of, 20, filter), 30_000).limits().size == 953
  expect page_up_to(Pager(key_of, 20, filter, batch_ceiling: 1000), 30_000).limits().size == 25
}
