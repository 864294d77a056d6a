// Sources whose answers may have fewer rows than the limit, though they have more to give.
import keyset { Cursor, Direction, Pager, Request }
import ./both_ways { Step, page_both_ways, step, steps_from }
import ./numbers { NumberKey, is_multiple, key_of, one_to, page_of }

// Walks to the end, and counts each page's requests.
fn walk(
  pager: Pager<Int, NumberKey>,
  direction: Direction,
  origin: Cursor<NumberKey>,
  fetch: fn(Request<NumberKey>) -> List<Int>,
) -> List<Step<Int>> {
  steps_from(
    origin,
    direction,
    seen => seen.asked.size,
    cursor => page_both_ways(pager, direction, cursor, fetch),
  )
}

// Answers from the keys 1 to `last`, with at most `cap` rows.
fn capped(request: Request<NumberKey>, last: Int, cap: Int) -> List<Int> {
  copy request.select(one_to(last), key_of).first_items(cap)
}

// Answers from four files of 250 lines, and stops at the end of a file.
fn from_one_file(request: Request<NumberKey>) -> List<Int> {
  lines = request.select(one_to(1000), key_of)
  lines.filter(line => (line - 1) / 250 == (lines[0] - 1) / 250)
}

fn from_to(first: Int, last: Int) -> List<Int> { List.filled_by(last - first + 1, i => first + i) }

test "a source that caps its answers at the page size shows all of its rows" {
  pager = Pager(key_of, 100)
  full_pages = List.filled_by(10, i => step(from_to(100 * i + 1, 100 * i + 100), 1))
  expect walk(pager, :forward, :outside, request => capped(request, 1000, 100))
    == full_pages + [step([], 1, :last)]
  expect walk(pager, :backward, :outside, request => capped(request, 1000, 100))
    == full_pages.reversed() + [step([], 1, :last)]
}

test "a batch size above the source's cap still fills a filtered page" {
  pager = Pager(key_of, 20, filter: is_multiple(_, 50), batch_size: 500)
  expect walk(pager, :forward, :outside, request => capped(request, 1000, 100))
    == [step(one_to(20).map(i => 50 * i), 10), step([], 1, :last)]
}

test "a page goes on from the end of one file into the next" {
  forward = walk(Pager(key_of, 20), :forward, :outside, from_one_file)
  expect forward.flat_map(page => copy page.items) == one_to(1000)
  expect forward[12] == step(from_to(241, 260), 2)

  backward = walk(Pager(key_of, 20), :backward, :outside, from_one_file)
  expect backward.reversed().flat_map(page => copy page.items) == one_to(1000)
  expect backward[12] == step(from_to(741, 760), 2)
}

test "short answers spend the budget, and the next page resumes after them" {
  pager = Pager(key_of, 5, max_fetches: 3)
  expect walk(pager, :forward, :outside, request => capped(request, 7, 1))
    == [step([1, 2, 3], 3, :cut_short), step([4, 5, 6], 3, :cut_short), step([7], 2, :last)]
  expect walk(pager, :backward, :outside, request => capped(request, 7, 1))
    == [step([5, 6, 7], 3, :cut_short), step([2, 3, 4], 3, :cut_short), step([1], 2, :last)]
}

fn walk_full_answers(pager: Pager<Int, NumberKey>, last: Int) -> List<Step<Int>> {
  walk(pager, :forward, :outside, request => request.select(one_to(last), key_of))
}

test "it takes an empty answer to end a walk, and that counts against the budget" {
  expect walk_full_answers(Pager(key_of, 10), 3) == [step([1, 2, 3], 2, :last)]
  expect walk_full_answers(Pager(key_of, 10, max_fetches: 1), 3)
    == [step([1, 2, 3], 1, :cut_short), step([], 1, :last)]
}

test "a full page costs no fetch to learn whether it's the last, so an empty one may follow" {
  expect walk_full_answers(Pager(key_of, 3), 6)
    == [step([1, 2, 3], 1), step([4, 5, 6], 1), step([], 1, :last)]
}

test "with the promise, a short answer ends the walk" {
  expect walk_full_answers(Pager(key_of, 10, max_fetches: 1, fills_answers: true), 3)
    == [step([1, 2, 3], 1, :last)]
  expect walk_full_answers(Pager(key_of, 3, fills_answers: true), 6)
    == [step([1, 2, 3], 1), step([4, 5, 6], 1, :last)]
}

test "a false promise loses the rows beyond the first short answer" {
  pager = Pager(key_of, 100, fills_answers: true)
  expect walk(pager, :forward, :outside, request => capped(request, 1000, 100))
    == [step(one_to(100), 1, :last)]
}

test "a token from either kind of pager works with either kind" {
  writer = Pager(key_of, 3, fills_answers: each(false, true))
  reader = Pager(key_of, 3, fills_answers: each(false, true))
  token = page_of(writer, :forward, :outside, one_to(9)).end.encode("numbers")
  cursor = Cursor<NumberKey>.decode(token, "numbers")
  expect page_of(reader, :forward, cursor, one_to(9)).items == [4, 5, 6]
}

test "a poll finds all that was added, one row at a time" {
  pager = Pager(key_of, 10)
  page = pager.page(:forward, :outside, request => capped(request, 3, 1))
  expect page.items == [1, 2, 3] and page.is_last
  expect walk(pager, :forward, page.end, request => capped(request, 5, 1))
    == [step([4, 5], 3, :last)]
}
