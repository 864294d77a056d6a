// Walks a million keys in 100 sources, and checks that README.md gives what each walk costs.
import io
import keyset { Ascending, Count, Cursor, Pager }

fn key_of(number: Int) -> Ascending<Int> { Ascending(number) }
fn is_wanted(number: Int) -> Bool { number % 200 == 0 }

data Cost { requests: Int = 0, rows: Int = 0 }

fn cost_of_walk(batch_size: Count? = none, batch_ceiling: Count? = none) -> Cost {
  sources = List.filled_by(100, source => List.filled_by(10_000, at => at * 100 + source))
  pager = Pager(key_of, 20, is_wanted, batch_size, none, true, batch_ceiling)
  var onward: Cursor<Ascending<Int>>? = Cursor<Ascending<Int>>.outside
  var cost = Cost {}, seen = List<Int>()
  while onward is some(cursor) {
    page = pager.merged_page(:forward, cursor, sources.size, (source, request) => {
      rows = request.select(sources[source], key_of)
      cost.requests += 1
      cost.rows += rows.size
      rows
    })

    seen.extend(page.items)
    onward = page.next()
  }

  if seen != List<Int>.filled_by(5_000, n => 200 * n) { panic("the walk showed the wrong items") }
  cost
}

fn expect_in_readme(setting: Str, cost: Cost) {
  row = "| {setting} | {cost.requests.with_commas()} | {cost.rows.with_commas()} |"
  if not io.read("README.md").contains(row) {
    Log.line("README.md has no row {row}")
    panic("README.md doesn't say what a walk costs")
  }
}

fn main() {
  plain = cost_of_walk()
  grown = cost_of_walk(batch_ceiling: 1_000)
  if plain != Cost { requests: 50_000, rows: 1_049_800 }
      or grown != Cost { requests: 50_000, rows: 23_403_079 } {
    panic("the rule for limits has changed")
  }

  expect_in_readme("the defaults", plain)
  expect_in_readme("`batch_ceiling: 1000`", grown)
  expect_in_readme("`batch_ceiling: 40`", cost_of_walk(batch_ceiling: 40))
  expect_in_readme("`batch_size: 42`", cost_of_walk(batch_size: 42))
}
