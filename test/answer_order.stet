// Times scans of many sources in a built program. If an answer's cost grew with the number of
// sources that are due, a page would take many seconds here.
import keyset { Ascending, Pager }

const source_count = 200_000

fn key_of(number: Int) -> Ascending<Int> { Ascending(number) }

// Source n has only the key n. The requests are listed once, and answered in this order.
fn first_page(order: [Int]) {
  var scan = Pager(key_of, 20, fills_answers: true).merged_scan(:forward, :outside, source_count)
  requests = scan.requests()
  for at in order { scan.supply(requests[at].source, [at]) }
  page = scan.finish()
  if page.items != List.filled_by(20, n => n) or page.next() != :after(key_of(19)) {
    panic("the page was {page.items}, or ended in the wrong place")
  }
}

// The machine may be busy, so the work gets three tries.
fn expect_quick<E>(name: Str, work: fn() fails E) fails E {
  for _ in 0..3 {
    start = Clock.monotonic()
    work()
    elapsed = Clock.monotonic() - start
    Console.print("{name}: {elapsed}")
    if elapsed < 1s { return }
  }

  panic("answering {name} took over a second")
}

fn main() {
  orders = [
    ("lowest first", List<Int>.filled_by(source_count, i => i)),
    ("highest first", List<Int>.filled_by(source_count, i => source_count - 1 - i)),
    ("scattered", List<Int>.filled_by(source_count, i => i * 7_919 % source_count)),
  ]

  for (name, order) in orders { expect_quick(name, () => first_page(order)) }
}
