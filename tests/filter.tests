import cores
import keyset { Bound, Pager, Request }
import ./numbers { NumberKey, is_multiple, key_of, one_to, page_of }
import ./orders { Order, by_id, is_paid, paid, refunded }

test "a short page is refilled from where the last fetch stopped" {
  var bounds = List<Bound<NumberKey>>()
  page = Pager(key_of, 2, filter: is_multiple(_, 4)).page(:forward, :outside, request => {
    bounds.push(request.bound)
    request.select(one_to(20), key_of)
  })

  expect page.items == [4, 8]
  expect bounds == [:unbounded, :excluding(key_of(3)), :excluding(key_of(6))]

  // Row 9 has been rejected already, so the next page needn't fetch it.
  expect page.next() == :after(key_of(9))
}

test "a backward page is refilled too" {
  page = page_of(Pager(key_of, 3, filter: is_multiple(_, 5)), :backward, :outside, one_to(22))
  expect page.items == [10, 15, 20]
}

test "matches that don't fit are left for the next page" {
  pager = Pager(key_of, 2, filter: is_multiple(_, 3), batch_size: 100, fills_answers: true)
  first = page_of(pager, :forward, :outside, one_to(13))
  expect first.items == [3, 6] and not first.is_last
  second = page_of(pager, :forward, first.end, one_to(13))
  expect second.items == [9, 12] and second.is_last
}

test "a row is judged as it is when a walk moves past it" {
  pager = Pager(by_id, 2, filter: is_paid, batch_size: 4)
  var orders: List<Order> = [paid(1), paid(2), refunded(3), paid(4), paid(5), paid(6)]
  first = pager.page(:forward, :outside, request => request.select(orders, by_id))
  expect first.items == [paid(1), paid(2)] and first.end == :after(key_of(3))

  orders[2] = paid(3)
  orders[3] = refunded(4)
  second = pager.page(:forward, first.end, request => request.select(orders, by_id))
  expect second.items == [paid(5), paid(6)] and second.start == :before(key_of(4))
  expect pager.page(:backward, second.start, request => request.select(orders, by_id)).items
    == [paid(2), paid(3)]
}

test "a filter that nothing passes gives one empty page" {
  page = page_of(Pager(key_of, 2, filter: is_multiple(_, 99)), :forward, :outside, one_to(50))
  expect page.items.is_empty() and page.is_first and page.is_last
}

test "a source that caps its answers can fill a larger page" {
  page = Pager(key_of, 7, batch_size: 3).page(:forward, :outside, request => {
    Request { ..request, limit: min(request.limit, 3) }.select(one_to(20), key_of)
  })

  expect page.items == one_to(7) and not page.is_last
}

test "several callers can use one pager and its filter at the same time" {
  pager = Pager(key_of, 2, filter: is_multiple(_, 5))
  simulate(only: [], () => {
    pages = cores.map([0, 5, 10], passed => {
      page_of(pager, :forward, :after(key_of(passed)), one_to(20)).items
    })

    expect pages == [[5, 10], [10, 15], [15, 20]]
  })
}
