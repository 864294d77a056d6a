// Whole walks, against a model that uses neither the package's order nor its `select`.
import keyset { Ascending, Cursor, Descending, Direction, Page, Pager, Request }

// With so few values, ranks often tie, and changes often hit the cursor's own row.
type Rank = Int where 0 <= it <= 2
type Id = Int where 0 <= it <= 11
type Small = Int where 1 <= it <= 4

data Row { id: Id, rank: Rank, is_wanted: Bool }
type RowKey = (Descending<Rank>, Ascending<Id>)

// `put` inserts a row, or replaces the one that has its id.
type Change = put(Row) | delete(Id)

data Settings { page_size: Small, batch_size: Small?, max_fetches: Small?, direction: Direction }

fn key_of(row: Row) -> RowKey { (Descending(row.rank), Ascending(row.id)) }
fn is_wanted(row: Row) -> Bool { row.is_wanted }

// The model's order: a number that grows as the walk goes on.
fn distance(rank: Int, id: Int, direction: Direction) -> Int {
  forward = id - 100 * rank
  if direction is :forward { forward } else { -forward }
}

fn apply(edit table: List<Row>, change: Change) {
  match change {
    :put(row) => {
      table.retain(other => other.id != row.id)
      table.push(row)
    }
    :delete(id) => table.retain(other => other.id != id)
  }
}

fn table_of(rows: [Row]) -> List<Row> {
  var table = List<Row>()
  for row in rows { apply(edit table, :put(row)) }
  table
}

fn answer(table: [Row], request: Request<RowKey>) -> List<Row> {
  direction = request.direction
  nearest = match request.bound {
    :unbounded => Int.min_value()
    :including((rank, id)) => distance(rank.value, id.value, direction)
    :excluding((rank, id)) => distance(rank.value, id.value, direction) + 1
  }

  rows = table.filter(row => distance(row.rank, row.id, direction) >= nearest)
  copy rows.sorted_by(row => distance(row.rank, row.id, direction)).first_items(request.limit)
}

// Walks from a cursor to the end, and checks each page's size and budget on the way. The pages are
// returned in sort order.
fn walk(
  settings: Settings,
  origin: Cursor<RowKey>,
  fetch: fn(Request<RowKey>) -> List<Row>,
) -> List<Page<Row, RowKey>> {
  Settings { page_size, batch_size, max_fetches, direction } = settings
  pager =
    Pager(key_of, page_size, filter: is_wanted, batch_size: batch_size, max_fetches: max_fetches)
  var pages = List<Page<Row, RowKey>>(), onward: Cursor<RowKey>? = origin
  while onward is some(cursor) {
    var fetches = 0
    page = pager.page(direction, cursor, request => {
      fetches += 1
      fetch(request)
    })

    onward = if direction is :forward { page.next() } else { page.previous() }
    expect page.items.size <= page_size
    expect page.is_cut_short == (page.items.size < page_size and onward is not none)
    if max_fetches is some(budget) { expect fetches <= budget }
    if page.is_cut_short { expect max_fetches == fetches }
    pages.insert(if direction is :forward { pages.size } else { 0 }, page)
  }

  pages
}

fn joined(pages: [Page<Row, RowKey>]) -> List<Row> { pages.flat_map(page => copy page.items) }

fn sorted_and_filtered(table: [Row]) -> List<Row> {
  table.filter(row => row.is_wanted).sorted_by(row => (-row.rank, row.id))
}

test "on an unchanging source, the joined pages are everything, sorted and filtered" (
  rows: List<Row>,
  settings: Settings,
) {
  table = table_of(rows)
  expect joined(walk(settings, :outside, request => answer(table, request)))
    == sorted_and_filtered(table)
}

test "from any page, the walks each way and the page itself add up to everything" (
  rows: List<Row>,
  settings: Settings,
) {
  table = table_of(rows)
  for page in walk(settings, :outside, request => answer(table, request)) {
    earlier = walk(
      Settings { ..settings, direction: :backward },
      page.start,
      request => answer(table, request),
    )
    later = walk(
      Settings { ..settings, direction: :forward },
      page.end,
      request => answer(table, request),
    )
    expect joined(earlier) + page.items + joined(later) == sorted_and_filtered(table)
    if page.is_first { expect joined(earlier).is_empty() }
    if page.is_last { expect joined(later).is_empty() }
  }
}

test "a row that stays is seen exactly once, though the source changes after every fetch" (
  rows: List<Row>,
  settings: Settings,
  changes: List<List<Change>>,
) {
  var table = table_of(rows), stayers = table.filter(row => row.is_wanted), fetches = 0
  seen = joined(walk(settings, :outside, request => {
    stayers.retain(row => table.has(row))
    found = answer(table, request)
    if fetches < changes.size {
      for change in changes[fetches] { apply(edit table, change) }
    }

    fetches += 1
    found
  }))

  for row in stayers {
    expect seen.count(other => other.id == row.id) == 1 and seen.has(row)
  }

  expect seen == sorted_and_filtered(seen)
}

test "no row is missed when the cursor's own row is deleted before every fetch" (
  rows: List<Row>,
  settings: Settings,
) {
  original = table_of(rows)
  var table = copy original
  seen = joined(walk(settings, :outside, request => {
    if request.bound is :excluding((_, id)) { apply(edit table, :delete(id.value)) }
    answer(table, request)
  }))

  expect seen == sorted_and_filtered(original)
}

test "select answers as the model does" (rows: List<Row>, request: Request<RowKey>) {
  table = table_of(rows).sorted_by(row => (-row.rank, row.id))
  expect request.select(table, key_of) == answer(table, request)
}
