import keyset { Pager }
import ./numbers { is_multiple, key_of, one_to, page_of }

test "a spent budget ends a page early, and its cursor resumes the scan" {
  pager = Pager(key_of, 2, filter: is_multiple(_, 10), max_fetches: 2)
  first = page_of(pager, :forward, :outside, one_to(14))
  expect first.items.is_empty() and first.is_cut_short and first.next() == :after(key_of(6))
  second = page_of(pager, :forward, first.end, one_to(14))
  expect second.items == [10] and second.is_cut_short and second.next() == :after(key_of(12))
  third = page_of(pager, :forward, second.end, one_to(14))
  expect third.items.is_empty() and not third.is_cut_short and third.next() is none
}

test "a backward page that's cut short resumes from its start" {
  pager = Pager(key_of, 2, filter: is_multiple(_, 10), max_fetches: 1)
  page = page_of(pager, :backward, :outside, one_to(21))
  expect page.items == [20] and page.is_cut_short and page.previous() == :before(key_of(19))
}

test "a page that the last allowed fetch fills isn't cut short" {
  pager = Pager(key_of, 2, filter: is_multiple(_, 3), max_fetches: 2)
  page = page_of(pager, :forward, :outside, one_to(20))
  expect page.items == [3, 6] and not page.is_cut_short
}

test "a refused answer doesn't count against the budget" {
  var scan = Pager(key_of, 2, filter: is_multiple(_, 10), max_fetches: 1).scan(:forward, :outside)
  expect scan.supply([2, 1, 3]) fails :out_of_order(1)
  scan.supply([1, 2, 3])
  expect scan.request() is none and scan.finish().next() == :after(key_of(3))
}

test "the largest sizes and budget don't overflow" {
  most = Size.largest()
  pager = Pager(
    key_of,
    most,
    batch_size: each(none, most),
    max_fetches: most,
    fills_answers: each(false, true),
  )
  page = page_of(pager, each(:forward, :backward), :outside, one_to(3))
  expect page.items == one_to(3) and page.is_first and page.is_last
}

test "with no budget, one page can take any number of fetches" {
  pager = Pager(key_of, 1, filter: is_multiple(_, 70_000), batch_size: 1)
  expect page_of(pager, :forward, :outside, one_to(70_000)).items == [70_000]
}

test "a scan that's finished early keeps what it has found" {
  var scan = Pager(key_of, 2, filter: is_multiple(_, 2)).scan(:forward, :outside)
  scan.supply([1, 2, 3])
  expect scan.request() is not none
  page = scan.finish()
  expect page.items == [2] and page.is_cut_short and page.next() == :after(key_of(3))
}

test "a scan that's finished before any fetch stays where it was" {
  page = Pager(key_of, 2).scan(:forward, :after(key_of(7))).finish()
  expect page.items.is_empty() and page.is_cut_short and page.next() == :after(key_of(7))
}

test "from outside, a scan that's finished before any fetch only leads onward" {
  page = Pager(key_of, 2).scan(:forward, :outside).finish()
  expect page.start is :outside and page.previous() is none and page.next() == :outside
}
