// Walks through several sources, each in one call and by scans.
import keyset { BadSourceAnswer, BudgetTooSmall, Cursor, Direction, Page, Pager, Request }
import ./numbers { NumberKey, is_multiple, key_of, one_to, page_of }

// `:last` is the end in the walk's direction, so going backward it's `is_first`.
type Mark = unmarked | cut_short | last

// `asked` has the letter of each request's source, and the key that it asks from, as in "A B A3".
data Seen { items: List<Int>, asked: Text, mark: Mark }

fn seen(take items: List<Int>, asked: Str, mark: Mark = :unmarked) -> Seen {
  Seen { items, asked, mark }
}

fn describe(source: Size, request: Request<NumberKey>) -> Text {
  letter = ["A", "B", "C"][source]
  match request.bound {
    :unbounded => letter
    :including(key) => "{letter}={key.value}"
    :excluding(key) => "{letter}{key.value}"
  }
}

// Gets a page in one call, and expects the same from a scan that's answered highest source first.
fn page_both_ways<Item: Owned + Copy + Equal>(
  pager: Pager<Item, NumberKey>,
  direction: Direction,
  cursor: Cursor<NumberKey>,
  source_count: Size,
  fetch: fn(Size, Request<NumberKey>) -> List<Item>,
) -> (Page<Item, NumberKey>, Text) {
  var asked = List<Text>(), asked_by_scan = List<Text>()
  page = pager.merged_page(direction, cursor, source_count, (source, request) => {
    asked.push(describe(source, request))
    fetch(source, request)
  })

  var scan = pager.merged_scan(direction, cursor, source_count)
  loop {
    requests = scan.requests()
    if requests.is_empty() { break }
    asked_by_scan.append(requests.map(due => describe(due.source, due.request)))
    for due in reverse requests { scan.supply(due.source, fetch(due.source, due.request)) }
  }

  expect asked_by_scan == asked and scan.finish() == page
  (page, asked.join(" "))
}

// Walks to the end. Source A gives at most `cap` rows in an answer.
fn walk(
  pager: Pager<Int, NumberKey>,
  direction: Direction,
  sources: [List<Int>],
  origin: Cursor<NumberKey> = :outside,
  cap: Int? = none,
) -> List<Seen> {
  var pages = List<Seen>(), onward: Cursor<NumberKey>? = origin
  while onward is some(cursor) {
    (page, asked) = page_both_ways(pager, direction, cursor, sources.size, (source, request) => {
      rows = request.select(sources[source], key_of)
      if source == 0 and cap is some(most) { copy rows.first_items(most) } else { rows }
    })

    onward = if direction is :forward { page.next() } else { page.previous() }
    expect not (page.is_cut_short and onward is none)
    mark: Mark = if onward is none {
      :last
    } else if page.is_cut_short {
      :cut_short
    } else {
      :unmarked
    }

    pages.push(seen(page.items, asked, mark))
  }

  pages
}

fn full_page(
  pager: Pager<Int, NumberKey>,
  cursor: Cursor<NumberKey>,
  sources: [List<Int>],
) -> (Page<Int, NumberKey>, Text) {
  page_both_ways(
    pager,
    :forward,
    cursor,
    sources.size,
    (source, request) => request.select(sources[source], key_of),
  )
}

const interleaved: List<List<Int>> = [[1, 4, 7, 10], [2, 5, 8], [3, 6, 9]]
const odd_and_even: List<List<Int>> = [[1, 3, 5, 7, 9], [2, 4, 6, 8, 10]]

test "with the promise, a page asks each of three sources once" {
  pager = Pager(key_of, 4, fills_answers: true)
  expect walk(pager, :forward, interleaved) == [
    seen([1, 2, 3, 4], "A B C"),
    seen([5, 6, 7, 8], "A4 B4 C4"),
    seen([9, 10], "A8 B8 C8", :last),
  ]

  expect walk(pager, :backward, interleaved) == [
    seen([7, 8, 9, 10], "A B C"),
    seen([3, 4, 5, 6], "A7 B7 C7"),
    seen([1, 2], "A3 B3 C3", :last),
  ]
}

test "without the promise, the last page hears an empty answer from every source" {
  expect walk(Pager(key_of, 4), :forward, interleaved).last()
    == seen([9, 10], "A8 B8 C8 C9 A10", :last)
}

test "only the source that has run out of rows is asked again" {
  expect walk(Pager(key_of, 4), :forward, odd_and_even, cap: 1) == [
    seen([1, 2, 3, 4], "A B A1 A3"),
    seen([5, 6, 7, 8], "A4 B4 A5 A7"),
    seen([9, 10], "A8 B8 A9 B10", :last),
  ]
}

test "a budget of one request for each source still gets to the end" {
  expect walk(Pager(key_of, 4, max_fetches: 2), :forward, odd_and_even, cap: 1) == [
    seen([1], "A B", :cut_short),
    seen([2, 3], "A1 B1", :cut_short),
    seen([4, 5], "A3 B3", :cut_short),
    seen([6, 7], "A5 B5", :cut_short),
    seen([8, 9], "A7 B7", :cut_short),
    seen([10], "A9 B9", :cut_short),
    seen([], "A10 B10", :last),
  ]
}

test "a smaller budget is refused before any source is asked" {
  var fetches = 0
  expect Pager(key_of, 4, max_fetches: 1).merged_page(:forward, :outside, 2, (source, request) => {
    fetches += 1
    request.select(odd_and_even[source], key_of)
  }) fails BudgetTooSmall { max_fetches: 1, source_count: 2 }

  expect fetches == 0
}

data Order { id: Int, is_paid: Bool }

fn by_id(order: Order) -> NumberKey { key_of(order.id) }
fn is_paid(order: Order) -> Bool { order.is_paid }
fn paid(id: Int) -> Order { Order { id, is_paid: true } }
fn refunded(id: Int) -> Order { Order { id, is_paid: false } }

fn paid_orders(direction: Direction, sources: [List<Order>], cap: Int) -> List<Order> {
  pager = Pager(by_id, 10, filter: is_paid)
  (page, _) = page_both_ways(
    pager,
    direction,
    :outside,
    sources.size,
    (source, request) => copy request.select(sources[source], by_id).first_items(cap),
  )

  expect page.is_first and page.is_last
  page.items
}

test "the filter judges only the copy in the lowest source" {
  direction = each(Direction.all)
  cap = each(1, 11)
  a: List<Order> = [paid(1), refunded(2), paid(3)]
  b: List<Order> = [paid(2), refunded(3), paid(4)]
  expect paid_orders(direction, [a, b], cap) == [paid(1), paid(3), paid(4)]
  expect paid_orders(direction, [b, a], cap) == [paid(1), paid(2), paid(4)]
}

test "a source whose rows are far ahead is asked only once" {
  pager = Pager(key_of, 5, filter: is_multiple(_, 100), batch_size: 100)
  (page, asked) = full_page(pager, :outside, [one_to(1000), one_to(10).map(n => 2000 + n)])
  expect page.items == [100, 200, 300, 400, 500] and page.end == :after(key_of(500))
  expect asked == "A B A100 A200 A300 A400"
}

test "a token is the one that a single source gives, and works after the sources change" {
  pager = Pager(key_of, 3)
  (first, _) = full_page(pager, :outside, [one_to(6), []])
  token = first.end.encode("numbers")
  expect first.items == [1, 2, 3]
  expect token == page_of(pager, :forward, :outside, one_to(6)).end.encode("numbers")

  cursor = Cursor<NumberKey>.decode(token, "numbers")
  expect walk(pager, :forward, [[7], [5, 6], one_to(4)], cursor)
    == [seen([4, 5, 6], "A3 B3 C3 C4"), seen([7], "A6 B6 C6 A7", :last)]
}

test "a poll finds the rows that any source adds, and with no sources it stays where it is" {
  pager = Pager(key_of, 4, fills_answers: true)
  (last, _) = full_page(pager, :after(key_of(8)), interleaved)
  expect last.items == [9, 10] and last.is_last

  (polled, _) = full_page(pager, last.end, [[1, 4, 7, 10, 12], [2, 5, 8], [3, 6, 9, 11]])
  expect polled.items == [11, 12] and polled.is_last

  (empty, asked) = full_page(pager, polled.end, [])
  expect empty.items.is_empty() and empty.is_last and empty.end == polled.end and asked == ""
}

test "no row is lost when one source gives five rows at a time" {
  all = one_to(1000)
  sources: List<List<Int>> = [all.filter(n => n % 2 == 1), all.filter(n => n % 2 == 0)]
  expect walk(Pager(key_of, 20), :forward, sources, cap: 5).flat_map(page => copy page.items) == all
}

test "a bad answer fails the page, and names its source" {
  expect Pager(key_of, 4)
    .merged_page(:forward, :outside, 3, (source, _) => [2, 4 - source]) fails BadSourceAnswer {
      source: 2,
      problem: :tied(1),
    }
}

data Offline { source: Size }

test "a source's own failure is passed on" {
  expect Pager(key_of, 4).merged_page(:forward, :outside, 3, (source, request) => {
    if source == 1 { fail Offline { source } }
    request.select(interleaved[source], key_of)
  }) fails Offline { source: 1 }
}

test "the largest sizes and budget don't overflow" {
  most = Size.largest()
  pager = Pager(key_of, most, batch_size: each(none, most), max_fetches: most)
  expect full_page(pager, :outside, interleaved).0.items == one_to(10)
}
