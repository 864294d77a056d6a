import keyset { Ascending, Pager }
import ./numbers { key_of, page_of }
import ./token_walks { ids_by_page }

test "pages lead forward to the end, and back again" {
  pager = Pager(key_of, 2, fills_answers: true)
  source = [1, 2, 3, 4, 5]

  first = page_of(pager, :forward, :outside, source)
  expect first.items == [1, 2] and first.previous() is none and first.next() == first.end
  second = page_of(pager, :forward, first.end, source)
  expect second.items == [3, 4] and second.previous() == second.start
  third = page_of(pager, :forward, second.end, source)
  expect third.items == [5] and third.next() is none

  expect page_of(pager, :backward, third.start, source) == second
  expect page_of(pager, :backward, second.start, source) == first
}

test "a backward walk starts at the end, and its pages are in sort order" {
  page = page_of(Pager(key_of, 2), :backward, :outside, [1, 2, 3])
  expect page.items == [2, 3] and page.next() is none and page.previous() == :before(key_of(2))
}

test "with the promise, a last page that's exactly full doesn't lead to an empty one" {
  pager = Pager(key_of, 2, fills_answers: true)
  expect page_of(pager, :forward, :outside, [1, 2]).is_last
  expect page_of(pager, :backward, :outside, [1, 2]).is_first
}

test "a cursor splits the source in two, whether or not an item has its key" {
  pager = Pager(key_of, 9)
  source = [10, 20, 30]
  expect page_of(pager, :forward, :before(key_of(20)), source).items == [20, 30]
  expect page_of(pager, :backward, :before(key_of(20)), source).items == [10]
  expect page_of(pager, :forward, :after(key_of(20)), source).items == [30]
  expect page_of(pager, :backward, :after(key_of(20)), source).items == [10, 20]
  expect page_of(pager, :forward, :before(key_of(25)), source).items == [30]
}

test "a cursor keeps its place when its own item is deleted and others are inserted" {
  pager = Pager(key_of, 2)
  first = page_of(pager, :forward, :outside, [10, 20, 30, 40])
  expect page_of(pager, :forward, first.end, [1, 2, 10, 25, 30, 40]).items == [25, 30]
}

test "the edges of a page lead to what's added at either end later" {
  pager = Pager(key_of, 9)
  page = page_of(pager, each(:forward, :backward), :outside, [10, 20])
  expect page_of(pager, :forward, page.end, [5, 10, 20, 30]).items == [30]
  expect page_of(pager, :backward, page.start, [5, 10, 20, 30]).items == [5]
}

test "the edges of an empty source's page lead to whatever is added" {
  pager = Pager(key_of, 9)
  page = page_of(pager, each(:forward, :backward), :outside, [])
  expect page.items.is_empty() and page.is_first and page.is_last
  expect page_of(pager, :forward, page.end, [1, 2]).items == [1, 2]
  expect page_of(pager, :backward, page.start, [1, 2]).items == [1, 2]
}

test "an empty page keeps its place, and still leads back" {
  pager = Pager(key_of, 2)
  page = page_of(pager, :forward, :after(key_of(3)), [1, 2, 3])
  expect page.items.is_empty() and page.end == :after(key_of(3))
  expect page_of(pager, :backward, page.start, [1, 2, 3]).items == [2, 3]
}

data Job { id: Int, due: Int? }
type JobKey = (Ascending<Bool>, Ascending<Int>, Ascending<Int>)

// The first two parts are README.md's, for an optional column.
fn by_due(job: Job) -> JobKey {
  (Ascending(job.due is none), Ascending(job.due else 0), Ascending(job.id))
}

test "an optional column's missing values come last, and don't tie with its zeros" {
  jobs: List<Job> = [
    Job { id: 3, due: -1 },
    Job { id: 2, due: 0 },
    Job { id: 5, due: 0 },
    Job { id: 1, due: none },
    Job { id: 4, due: none },
  ]

  pager = Pager(by_due, 2, fills_answers: true)
  expect ids_by_page(pager, :forward, jobs, by_due, job => job.id) == [[3, 2], [5, 1], [4]]
  expect ids_by_page(pager, :backward, jobs, by_due, job => job.id) == [[1, 4], [2, 5], [3]]
}

data Offline {}

test "a failure of the source passes through" {
  expect Pager(key_of, 2).page(:forward, :outside, _ => fail Offline {}) fails Offline {}
}
