// What a page costs. These count the bytes that it allocates, which unlike its time are the same in
// every run.
import keyset { Cursor, Direction, Pager }
import sim
import ./numbers { NumberKey, is_multiple, key_of, one_to, page_of }

fn is_in(number: Int, chosen: Set<Int>) -> Bool { chosen.has(number) }

test "a page costs less than a byte for each member of the set that its filter carries" {
  source = one_to(100_000)
  pager = Pager(key_of, 2, filter: is_in(_, Set.of(source)))
  allocated = sim.bytes_allocated(() => {
    expect page_of(pager, :forward, :outside, source).items == [1, 2]
  })

  expect allocated < source.size
}

type Small = Int where 1 <= it <= 4
type Number = Int where 0 <= it <= 12

data Trial {
  page_size: Small,
  factor: Small,
  batch_size: Small?,
  max_fetches: Small?,
  fills_answers: Bool,
  direction: Direction,
  passed: Number?,
  is_by_scan: Bool,
}

// `names` stands for any data that a user's function carries.
fn key_with(number: Int, _names: List<Text>) -> NumberKey { key_of(number) }
fn filter_with(number: Int, factor: Int, _names: List<Text>) -> Bool { is_multiple(number, factor) }

// Returns what a whole walk allocates, once its pager has been made.
fn cost_of_walk(trial: Trial, key_names: List<Text>, filter_names: List<Text>) -> Int {
  Trial { page_size, factor, batch_size, max_fetches, direction, passed, is_by_scan, .. } = trial
  filter = filter_with(_, factor, filter_names)
  pager =
    Pager(key_with(_, key_names), page_size, filter, batch_size, max_fetches, trial.fills_answers)
  source = one_to(12)
  origin: Cursor<NumberKey> = if passed is some(number) { :after(key_of(number)) } else { :outside }
  sim.bytes_allocated(() => {
    var onward: Cursor<NumberKey>? = origin
    while onward is some(cursor) {
      page = if is_by_scan {
        var scan = pager.scan(direction, cursor)
        while scan.request() is some(request) { scan.supply(request.select(source, key_of)) }
        scan.finish()
      } else {
        page_of(pager, direction, cursor, source)
      }

      onward = if direction is :forward { page.next() } else { page.previous() }
    }
  })
}

test "a walk costs the same, whatever data its key and its filter carry" (
  trial: Trial,
  key_names: List<Text>,
  filter_names: List<Text>,
) {
  expect cost_of_walk(trial, key_names, filter_names) == cost_of_walk(trial, [], [])
}
