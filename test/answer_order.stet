// Times scans of many sources in a built program. If an answer's cost grew with the number of
// sources, or a listing's with more than its own requests, a page would take many seconds here.
import keyset { Ascending, BadSourceAnswer, Count, Cursor, MergedScan, Pager }
import random

const source_count = 200_000

type NumberScan = MergedScan<Int, Ascending<Int>>

fn key_of(number: Int) -> Ascending<Int> { Ascending(number) }

table Order       | title: Str {
  lowest_first    | "lowest first"
  highest_first   | "highest first"
  scattered       | "scattered"
  from_the_middle | "from the middle out"
  shuffled        | "shuffled"
}

// Returns the positions in a list of requests, in the order that they're answered.
fn Order.positions(self, count: Size) -> List<Int> {
  var positions = List<Int>.filled_by(count, i => match self {
    :lowest_first | :shuffled => i
    :highest_first => count - 1 - i
    :scattered => i * 7_919 % count
    :from_the_middle => if i % 2 == 0 { count / 2 + i / 2 } else { count / 2 - 1 - i / 2 }
  })

  var rng = random.new(1)
  if self is :shuffled { rng.shuffle(edit positions) }
  positions
}

// Lists the requests once, and answers them all.
fn answer_all(edit scan: NumberScan, order: Order, count: Size, rows_of: fn(Size) -> List<Int>) {
  requests = scan.requests()
  if requests.size != count {
    panic("{requests.size} requests were due, in place of {count}")
  }

  for at in order.positions(count) {
    scan.supply(requests[at].source, rows_of(requests[at].source))
  }
}

fn expect_page(scan: NumberScan, items: [Int], next: Cursor<Ascending<Int>>?) {
  if not scan.requests().is_empty() { panic("a request was left over") }
  page = (copy scan).finish()
  if page.items != items or page.next() != next {
    panic("the page was {page.items}, or ended in the wrong place")
  }
}

// Source n has only the key n.
fn first_page(order: Order) {
  var scan = Pager(key_of, 20, fills_answers: true).merged_scan(:forward, :outside, source_count)
  answer_all(edit scan, order, source_count, source => [source])
  expect_page(scan, List<Int>.filled_by(20, n => n), :after(key_of(19)))
}

// Every source has only the key 0, so they all fall due again together. The budget may leave the
// higher ones out.
fn refill(order: Order, refills: Count) {
  pager = Pager(key_of, 20, max_fetches: source_count + refills)
  var scan = pager.merged_scan(:forward, :outside, source_count)
  answer_all(edit scan, order, source_count, _ => [0])
  answer_all(edit scan, order, refills, _ => [])
  expect_page(scan, [0], if refills == source_count { none } else { :after(key_of(0)) })
}

// The last two sources to answer are refused over and over, and listed again each time.
fn stragglers(order: Order) {
  var scan = Pager(key_of, 20).merged_scan(:forward, :outside, source_count)
  positions = order.positions(source_count)
  for source in positions[..source_count - 2] { scan.supply(source, []) }
  for _ in 0..source_count {
    for due in scan.requests() {
      scan.supply(due.source, [1, 1]) catch BadSourceAnswer(_) {}
    }
  }

  answer_all(edit scan, order, 2, _ => [])
  expect_page(scan, [], none)
}

// The machine may be busy, so the work gets three tries.
fn is_quick<E>(name: Str, work: fn() fails E) -> Bool fails E {
  for _ in 0..3 {
    start = Clock.monotonic()
    work()
    elapsed = Clock.monotonic() - start
    Console.print("{name}: {elapsed}")
    if elapsed < 1s { return true }
  }

  false
}

fn main() {
  for order in Order.all {
    are_quick = is_quick("a first page, {order.title}", () => first_page(order))
      and is_quick("a refill, {order.title}", () => refill(order, source_count))
      and is_quick("half a refill, {order.title}", () => refill(order, source_count / 2))
      and is_quick("stragglers, {order.title}", () => stragglers(order))
    if not are_quick { panic("answering {order.title} took over a second") }
  }
}
