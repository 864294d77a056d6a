// Walks through several sources, each in one call and by scans.
import keyset { BadSourceAnswer, BudgetTooSmall, Cursor, Direction, Pager }
import ./both_ways { Seen, Step, merge_both_ways, merged_page_both_ways, step, steps_from }
import ./model { AnyCase }
import ./numbers { NumberKey, is_multiple, key_of, one_to, page_of }
import ./orders { Order, by_id, is_paid, paid, refunded }

// Gives the letter of each request's source, and the key that it asks from, as in "A B A3".
fn asked_in(seen: Seen<Int, NumberKey>) -> Text {
  words = seen.asked.map(each => {
    letter = ["A", "B", "C"][each.source]
    match each.request.bound {
      :unbounded => "{letter}"
      :including(key) => "{letter}={key.value}"
      :excluding(key) => "{letter}{key.value}"
    }
  })

  words.join(" ")
}

// Walks to the end. Source A gives at most `cap` rows in an answer.
fn walk(
  pager: Pager<Int, NumberKey>,
  direction: Direction,
  sources: [List<Int>],
  origin: Cursor<NumberKey> = :outside,
  cap: Int? = none,
) -> List<Step<Text>> {
  steps_from(origin, direction, asked_in, cursor => {
    merged_page_both_ways(pager, direction, cursor, sources.size, (source, request) => {
      rows = request.select(sources[source], key_of)
      if source == 0 and cap is some(most) { copy rows.first_items(most) } else { rows }
    })
  })
}

const interleaved: List<List<Int>> = [[1, 4, 7, 10], [2, 5, 8], [3, 6, 9]]
const odd_and_even: List<List<Int>> = [[1, 3, 5, 7, 9], [2, 4, 6, 8, 10]]

test "with the promise, a page asks each of three sources once" {
  pager = Pager(key_of, 4, fills_answers: true)
  expect walk(pager, :forward, interleaved) == [
    step([1, 2, 3, 4], "A B C"),
    step([5, 6, 7, 8], "A4 B4 C4"),
    step([9, 10], "A8 B8 C8", :last),
  ]

  expect walk(pager, :backward, interleaved) == [
    step([7, 8, 9, 10], "A B C"),
    step([3, 4, 5, 6], "A7 B7 C7"),
    step([1, 2], "A3 B3 C3", :last),
  ]
}

test "a jump to a key asks every source once, including that key" {
  pager = Pager(key_of, 4, fills_answers: true)
  forward = merge_both_ways(pager, interleaved, :before(key_of(5)))
  backward = merge_both_ways(pager, interleaved, :after(key_of(5)), :backward)
  expect forward.page.items == [5, 6, 7, 8] and backward.page.items == [2, 3, 4, 5]
  for seen in [forward, backward] {
    expect asked_in(seen) == "A=5 B=5 C=5" and seen.limits() == [5, 5, 5]
    expect not seen.page.is_first and not seen.page.is_last
  }
}

test "without the promise, the last page hears an empty answer from every source" {
  expect walk(Pager(key_of, 4), :forward, interleaved).last()
    == step([9, 10], "A8 B8 C8 C9 A10", :last)
}

test "only the source that has run out of rows is asked again" {
  expect walk(Pager(key_of, 4), :forward, odd_and_even, cap: 1) == [
    step([1, 2, 3, 4], "A B A1 A3"),
    step([5, 6, 7, 8], "A4 B4 A5 A7"),
    step([9, 10], "A8 B8 A9 B10", :last),
  ]
}

test "a budget of one request for each source still gets to the end" {
  expect walk(Pager(key_of, 4, max_fetches: 2), :forward, odd_and_even, cap: 1) == [
    step([1], "A B", :cut_short),
    step([2, 3], "A1 B1", :cut_short),
    step([4, 5], "A3 B3", :cut_short),
    step([6, 7], "A5 B5", :cut_short),
    step([8, 9], "A7 B7", :cut_short),
    step([10], "A9 B9", :cut_short),
    step([], "A10 B10", :last),
  ]
}

test "a smaller budget is refused before any source is asked" {
  var fetches = 0
  expect Pager(key_of, 4, max_fetches: 1).merged_page(:forward, :outside, 2, (source, request) => {
    fetches += 1
    request.select(odd_and_even[source], key_of)
  }) fails BudgetTooSmall { max_fetches: 1, source_count: 2 }

  expect fetches == 0
}

fn paid_orders(direction: Direction, sources: [List<Order>], cap: Int) -> List<Order> {
  pager = Pager(by_id, 10, filter: is_paid)
  Seen { page, .. } = merged_page_both_ways(
    pager,
    direction,
    :outside,
    sources.size,
    (source, request) => copy request.select(sources[source], by_id).first_items(cap),
  )

  expect page.is_first and page.is_last
  page.items
}

test "the filter judges only the copy in the lowest source" {
  direction = each(Direction.all)
  cap = each(1, 11)
  a: List<Order> = [paid(1), refunded(2), paid(3)]
  b: List<Order> = [paid(2), refunded(3), paid(4)]
  expect paid_orders(direction, [a, b], cap) == [paid(1), paid(3), paid(4)]
  expect paid_orders(direction, [b, a], cap) == [paid(1), paid(2), paid(4)]
}

fn by_name(name: Text) -> AnyCase { AnyCase { name } }

test "requests and edges spell a key as the copy that counts does" {
  sources: List<List<Text>> = [["ann", "Bo"], ["ANN", "BO", "cy"]]
  Seen { page, asked } = merged_page_both_ways(
    Pager(by_name, 3, batch_size: 2),
    :forward,
    :outside,
    sources.size,
    (source, request) => request.select(sources[source], by_name),
  )

  expect asked.map(each => Int(each.source)) == [0, 1, 0, 1]
  expect asked[2..].all(each => each.request.bound == :excluding(by_name("Bo")))
  expect page.items == ["ann", "Bo", "cy"]
  expect page.start == :before(by_name("ann")) and not page.is_last
}

test "a source whose rows are far ahead is asked only once" {
  pager = Pager(key_of, 5, filter: is_multiple(_, 100), batch_size: 100)
  seen = merge_both_ways(pager, [one_to(1000), one_to(10).map(n => 2000 + n)])
  expect seen.page.items == [100, 200, 300, 400, 500] and seen.page.end == :after(key_of(500))
  expect asked_in(seen) == "A B A100 A200 A300 A400"
}

test "a token is the one that a single source gives, and works after the sources change" {
  pager = Pager(key_of, 3)
  first = merge_both_ways(pager, [one_to(6), []]).page
  token = first.end.encode("numbers")
  expect first.items == [1, 2, 3]
  expect token == page_of(pager, :forward, :outside, one_to(6)).end.encode("numbers")

  cursor = Cursor<NumberKey>.decode(token, "numbers")
  expect walk(pager, :forward, [[7], [5, 6], one_to(4)], cursor)
    == [step([4, 5, 6], "A3 B3 C3 C4"), step([7], "A6 B6 C6 A7", :last)]
}

test "a poll finds the rows that any source adds, and with no sources it stays where it is" {
  pager = Pager(key_of, 4, fills_answers: true)
  last = merge_both_ways(pager, interleaved, :after(key_of(8))).page
  expect last.items == [9, 10] and last.is_last

  polled = merge_both_ways(pager, [[1, 4, 7, 10, 12], [2, 5, 8], [3, 6, 9, 11]], last.end).page
  expect polled.items == [11, 12] and polled.is_last

  Seen { page: empty, asked } = merge_both_ways(pager, [], polled.end)
  expect empty.items.is_empty() and empty.is_last and empty.end == polled.end and asked.is_empty()
}

test "no row is lost when one source gives five rows at a time" {
  all = one_to(1000)
  sources: List<List<Int>> = [all.filter(n => n % 2 == 1), all.filter(n => n % 2 == 0)]
  expect walk(Pager(key_of, 20), :forward, sources, cap: 5).flat_map(page => copy page.items) == all
}

test "a bad answer fails the page, and names its source" {
  expect Pager(key_of, 4)
    .merged_page(:forward, :outside, 3, (source, _) => [2, 4 - source]) fails BadSourceAnswer {
      source: 2,
      problem: :tied(1),
    }
}

data Offline { source: Size }

test "a source's own failure is passed on" {
  expect Pager(key_of, 4).merged_page(:forward, :outside, 3, (source, request) => {
    if source == 1 { fail Offline { source } }
    request.select(interleaved[source], key_of)
  }) fails Offline { source: 1 }
}

test "the largest sizes and budget don't overflow" {
  most = Size.largest()
  pager = Pager(key_of, most, batch_size: each(none, most), max_fetches: most)
  expect merge_both_ways(pager, interleaved).page.items == one_to(10)
}
