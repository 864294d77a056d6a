// What happens when a source answers wrongly.
import keyset { BadAnswer, Pager }
import sim
import tasks
import ./numbers { key_of }

test "a source that includes the cursor's own row is caught" {
  expect Pager(key_of, 2).page(:forward, :after(key_of(5)), _ => [5, 6]) fails :out_of_range(0)
  expect Pager(key_of, 2).page(:backward, :before(key_of(5)), _ => [5, 4]) fails :out_of_range(0)
}

test "a source that forgets to reverse its order is caught" {
  expect Pager(key_of, 2).page(:backward, :outside, _ => [1, 2, 3]) fails :out_of_order(1)
}

test "a tie across the page's edge is caught, since the next page would skip a row" {
  expect Pager(key_of, 2).page(:forward, :outside, _ => [1, 2, 2]) fails :tied(2)
}

test "a refused answer can be followed by a good one" {
  var scan = Pager(key_of, 2).scan(:forward, :outside)
  request = scan.request()
  expect scan.supply([1, 3, 2]) fails :out_of_order(2)
  expect scan.request() == request
  scan.supply([1, 2, 3])
  expect scan.request() is none and scan.finish().items == [1, 2]
}

test "rows beyond the limit are accepted" {
  page = Pager(key_of, 2).page(:forward, :outside, _ => [1, 2, 3, 4, 5, 6])
  expect page.items == [1, 2] and page.next() == :after(key_of(2))
}

test "rows for a scan that has no request are the caller's bug" {
  sim.allow_panics(1)
  expect tasks.isolated(() => {
    var scan = Pager(key_of, 2).scan(:forward, :outside)
    scan.supply([1, 2, 3])
    scan.supply([4])
  }) fails tasks.StopReport { .. }
}

fn message(problem: BadAnswer) -> Text { "{problem}" }

test message {
  :out_of_range(0) => "the source's row at index 0 is outside the requested range"
  :out_of_order(3) => "the source's row at index 3 is out of order"
  :tied(1)         => "the source's row at index 1 ties with the one before it, so the sort key isn't unique"
}
