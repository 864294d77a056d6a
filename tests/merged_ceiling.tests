// Requests to several sources that grow, up to a ceiling, each time a page is refilled.
import keyset { BadSourceAnswer, Count, Cursor, Pager }
import ./both_ways { Seen, merge_both_ways }
import ./numbers { NumberKey, is_multiple, key_of, one_to }

// Gives each request's source, limit and the key that it asks from, as in "A4", "A8 after 7".
fn asked_in(seen: Seen<Int, NumberKey>) -> List<Text> {
  seen.asked.map(each => {
    from = if each.request.bound is :excluding(key) { " after {key.value}" } else { "" }
    "{["A", "B"][each.source]}{each.request.limit}{from}"
  })
}

fn multiples_of(
  factor: Int,
  max_fetches: Count? = none,
  fills_answers: Bool = false,
) -> Pager<Int, NumberKey> {
  Pager(key_of, 3, is_multiple(_, factor), none, max_fetches, fills_answers, batch_ceiling: 100)
}

test "every source's first request has the batch size" {
  far_ahead = one_to(10).map(i => 2000 + i)
  seen = merge_both_ways(multiples_of(100), [one_to(1000), far_ahead])
  expect seen.page.items == [100, 200, 300] and seen.page.end == :after(key_of(324))
  expect asked_in(seen) == [
    "A4", "B4", "A8 after 4", "A16 after 12", "A32 after 28", "A64 after 60", "A100 after 124",
    "A100 after 224",
  ]
}

fn odd_and_even() -> List<List<Int>> {
  [one_to(50).map(i => 2 * i - 1), one_to(50).map(i => 2 * i)]
}

test "a refill doubles the limit that was answered last, whichever source that was for" {
  seen = merge_both_ways(multiples_of(10), odd_and_even())
  expect seen.page.items == [10, 20, 30] and seen.page.end == :after(key_of(39))
  expect asked_in(seen) == ["A4", "B4", "A8 after 7", "B16 after 8", "A32 after 23"]
}

test "limits grow going backward too" {
  seen = merge_both_ways(multiples_of(10), odd_and_even(), direction: :backward)
  expect seen.page.items == [80, 90, 100] and seen.page.start == :before(key_of(78))
  expect seen.page.is_last and not seen.page.is_first
  expect asked_in(seen) == ["A4", "B4", "B8 after 94", "A16 after 93"]
}

test "sources that fall due together get the same limit, in any order of answering" {
  seen = merge_both_ways(multiples_of(7), [one_to(100), one_to(100)])
  expect seen.page.items == [7, 14, 21] and seen.page.end == :after(key_of(27))
  expect asked_in(seen) == ["A4", "B4", "A8 after 4", "B8 after 4", "A16 after 12", "B16 after 12"]
}

test "with the promise, one source's answer doesn't make another's full answer pass for its end" {
  pager = multiples_of(10, fills_answers: true)
  expect merge_both_ways(pager, [one_to(5), one_to(100)]).page.items == [10, 20, 30]
  expect merge_both_ways(pager, [one_to(100), one_to(5)]).page.items == [10, 20, 30]
}

test "with the promise, a source has ended when it's short of its grown limit" {
  seen = merge_both_ways(multiples_of(10, fills_answers: true), [one_to(20), one_to(11)])
  expect seen.page.items == [10, 20] and seen.page.is_last
  expect asked_in(seen) == ["A4", "B4", "A8 after 4", "B8 after 4", "A16 after 12"]
}

test "a request to any source spends one of the budget, whatever its limit" {
  seen = merge_both_ways(multiples_of(10, max_fetches: 5), [one_to(100), one_to(100)])
  expect seen.page.items == [10] and seen.page.end == :after(key_of(12)) and seen.page.is_cut_short
  expect asked_in(seen) == ["A4", "B4", "A8 after 4", "B8 after 4", "A16 after 12"]
}

test "neither a refusal nor another source's answer changes a request that's due" {
  var scan = multiples_of(100).merged_scan(:forward, :outside, 2)
  for source in 0..2 { scan.supply(source, [1, 2, 3, 4]) }
  requests = scan.requests()
  expect requests.map(due => due.request.limit) == [8, 8]

  scan.supply(1, [5, 6])
  expect scan.requests() == requests[..1]
  expect scan.supply(0, [6, 5]) fails BadSourceAnswer { source: 0, problem: :out_of_order(1) }
  expect scan.requests() == requests[..1]

  scan.supply(0, [5, 6])
  expect scan.requests().map(due => due.request.limit) == [16, 16]
}

type Few = Int where 1 <= it <= 12

// The numbers from 1 are dealt in turn to the sources, and one in `rarity` matches.
data Deal { source_count: Few, page_size: Few, rarity: Few, row_count: u8 }

// The rows of each source that a page passes, as README.md works it out.
fn Deal.share(self) -> Count { (@page_size * @rarity).ceil_div(@source_count) }

data Cost { pages: Int = 0, requests: Int = 0, rows: Int = 0 }

fn Deal.cost_of_walk(self, batch_size: Count, ceiling: Count?) -> Cost {
  sources = List.filled_by(
    @source_count,
    source => one_to(@row_count).filter(n => n % @source_count == source),
  )
  pager = Pager(key_of, @page_size, is_multiple(_, @rarity), batch_size, none, true, ceiling)
  var cost = Cost {}, onward: Cursor<NumberKey>? = Cursor<NumberKey>.outside
  while onward is some(cursor) {
    page = pager.merged_page(:forward, cursor, sources.size, (source, request) => {
      rows = request.select(sources[source], key_of)
      cost.requests += 1
      cost.rows += rows.size
      rows
    })

    cost.pages += 1
    onward = page.next()
  }

  cost
}

test "with a batch size just above a source's share, a page asks each source once" (deal: Deal) {
  cost = deal.cost_of_walk(deal.share() + 1, none)
  expect cost.requests == cost.pages * deal.source_count
}

test "a page wastes at most one answer from each source, however its limits grow" (
  deal: Deal,
  batch_size: Few,
  ceiling: Few,
) {
  cost = deal.cost_of_walk(batch_size, ceiling)
  expect cost.rows - deal.row_count
    <= (cost.pages - 1) * deal.source_count * max(batch_size, ceiling)
}
