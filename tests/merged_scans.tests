// Scans of several sources, whose requests are answered by hand.
import keyset { BadSourceAnswer, BudgetTooSmall, MergedScan, Pager, Request, SourceRequest }
import sim
import tasks
import ./numbers { NumberKey, key_of }

// The sources for these have 1, 4, 7, 10, and 2, 5, 8, and 3, 6, 9.
fn scan_of_three() -> MergedScan<Int, NumberKey> {
  Pager(key_of, 4, fills_answers: true).merged_scan(:forward, :outside, 3)
}

fn asked(scan: MergedScan<Int, NumberKey>) -> List<Int> {
  scan.requests().map(each => Int(each.source))
}

test "a scan begins by asking every source, from its cursor" {
  request = Request<NumberKey> { direction: :forward, bound: :unbounded, limit: 5 }
  expect scan_of_three().requests()
    == List.filled_by(3, source => SourceRequest { source, request })
}

test "nothing is settled until every source has answered" {
  var scan = scan_of_three()
  scan.supply(2, [3, 6, 9])
  scan.supply(0, [1, 4, 7, 10])
  page = scan.finish()
  expect page.items.is_empty() and page.is_cut_short
  expect page.start is :outside and page.end is :outside
}

test "a refusal names its source, whose request is still due" {
  var scan = scan_of_three()
  scan.supply(2, [3, 6, 9])
  scan.supply(0, [1, 4, 7, 10])
  requests = scan.requests()
  expect scan.supply(1, [5, 2]) fails BadSourceAnswer { source: 1, problem: :out_of_order(1) }
  expect asked(scan) == [1] and scan.requests() == requests
  scan.supply(1, [2, 5, 8])
  expect scan.requests().is_empty() and scan.finish().items == [1, 2, 3, 4]
}

test "a later answer is checked against its own request, and a refusal spends no budget" {
  var scan = Pager(key_of, 4, max_fetches: 3).merged_scan(:forward, :outside, 2)
  scan.supply(0, [1, 9])
  scan.supply(1, [2])
  expect scan.supply(1, [2, 3]) fails BadSourceAnswer { source: 1, problem: :out_of_range(0) }
  expect scan.supply(1, [3, 3]) fails BadSourceAnswer { source: 1, problem: :tied(1) }
  scan.supply(1, [3])
  expect scan.requests().is_empty() and scan.finish().items == [1, 2, 3]
}

test "a scan that's finished early has all that its answers settle" {
  var scan = Pager(key_of, 9).merged_scan(:forward, :outside, 2)
  scan.supply(0, [1, 3, 5, 7])
  scan.supply(1, [2, 4])
  expect asked(scan) == [1]
  page = scan.finish()
  expect page.items == [1, 2, 3, 4] and page.is_cut_short and page.next() == :after(key_of(4))
}

// All three sources are due again, and the budget has two requests left.
fn scan_on_a_budget() -> MergedScan<Int, NumberKey> {
  var scan = Pager(key_of, 4, max_fetches: 5).merged_scan(:forward, :outside, 3)
  for source in reverse 0..3 { scan.supply(source, [1]) }
  scan
}

test "the lowest sources get what's left of the budget" {
  var scan = scan_on_a_budget()
  expect asked(scan) == [0, 1]
  scan.supply(1, [2])
  expect asked(scan) == [0]
  scan.supply(0, [3])
  expect scan.requests().is_empty()
  page = scan.finish()
  expect page.items == [1] and page.is_cut_short and page.next() == :after(key_of(1))
}

test "the lowest sources get the budget and keep their order, however they're answered" {
  var scan = Pager(key_of, 4, max_fetches: 8).merged_scan(:forward, :outside, 5)
  for source in [3, 0, 4, 2, 1] { scan.supply(source, [1]) }
  expect asked(scan) == [0, 1, 2]
  scan.supply(1, [])
  expect asked(scan) == [0, 2]
  scan.supply(2, [])
  expect asked(scan) == [0]
  scan.supply(0, [])
  expect scan.requests().is_empty()
  page = scan.finish()
  expect page.items == [1] and page.end == :after(key_of(1)) and page.is_cut_short
}

test "a budget that can't ask every source is refused" {
  expect Pager(key_of, 4, max_fetches: 2).merged_scan(:forward, :outside, 3) fails BudgetTooSmall {
    max_fetches: 2,
    source_count: 3,
  }

  expect Pager(key_of, 4, max_fetches: 3).merged_scan(:forward, :outside, 3) succeeds
}

test "with no sources, a scan is at the end" {
  scan = Pager(key_of, 4).merged_scan(:forward, :after(key_of(7)), 0)
  expect scan.requests().is_empty()
  page = scan.finish()
  expect page.items.is_empty() and page.is_last and not page.is_cut_short
}

test "rows for a source that has answered, is beyond the budget or doesn't exist are a bug" {
  sim.allow_panics(1)
  source = each(1, 2, 3)
  var scan = scan_on_a_budget()
  scan.supply(1, [2])
  expect tasks.isolated(() => {
    var copied = copy scan
    copied.supply(source, [4])
  }) fails tasks.StopReport { .. }
}

test "rows for a page that's full are a bug, even from a source that has none waiting" {
  sim.allow_panics(1)
  expect tasks.isolated(() => {
    var scan = Pager(key_of, 1).merged_scan(:forward, :outside, 1)
    scan.supply(0, [1])
    scan.supply(0, [2])
  }) fails tasks.StopReport { .. }
}

test "the failures say what went wrong" {
  expect "{BadSourceAnswer { source: 2, problem: :out_of_order(3) }}"
    == "source 2 gave a bad answer: the source's row at index 3 is out of order"
  expect "{BudgetTooSmall { max_fetches: 1, source_count: 2 }}"
    == "max_fetches is 1, but each page has to ask all 2 sources"
}
