// A program that gives no ceiling can prove that all of its requests have the same limit.
import keyset { Ascending, Pager, Request }

fn key_of(number: Int) -> Ascending<Int> { Ascending(number) }
fn is_round(number: Int) -> Bool { number % 10 == 0 }

fn fetch(request: Request<Ascending<Int>>) -> List<Int> {
  request.select(List.filled_by(100, at => at + 1), key_of)
}

fn by_scan() -> List<Int> {
  claim before fetch(request) { request.limit == 4 }

  var scan = Pager(key_of, 3, is_round).scan(:forward, :outside)
  while scan.request() is some(request) { scan.supply(fetch(request)) }
  scan.finish().items
}

fn in_one_call() -> List<Int> {
  claim before fetch(request) { request.limit == 4 }

  Pager(key_of, 3, is_round).page(:forward, :outside, request => fetch(request)).items
}

fn merged() -> List<Int> {
  claim before fetch(request) { request.limit == 4 }

  Pager(key_of, 3, is_round)
    .merged_page(:forward, :outside, 2, (_, request) => fetch(request)).items
}

fn main() {
  for items in [by_scan(), in_one_call(), merged()] {
    if items != [10, 20, 30] { panic("the page was {items}") }
  }
}
