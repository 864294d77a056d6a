// Whole walks against a model, for several types of key. Every cursor goes through its token.
import bytes { Anywhere, Bytes }
import keyset { Ascending, Bound, Cursor, Descending, Direction, Page, Request, SortKey }
import ./model {
  AnyCase, Change, Id, Listing, Rank, Row, Settings, apply, index_of, names, pager_for, table_of,
}

// `changes[n]` comes after the nth fetch. `landmark` only lends its key, and needn't be a row.
data Trial {
  rows: List<Row>,
  settings: Settings,
  changes: List<List<Change>>,
  landmark: Row,
  limit: Int,
} where limit >= 1

type TwoPartKey = (Descending<Rank>, Ascending<Id>)

fn by_rank(row: Row) -> TwoPartKey { (Descending(row.rank), Ascending(row.id)) }
fn rank_place(key: TwoPartKey) -> Int { -100 * key.0.value + key.1.value }

test "walks by a key of two integers" (trial: Trial) {
  check_walks(Listing { key_of: by_rank, place_of: rank_place }, trial)
}

type ThreePartKey = (Ascending<Text>, Descending<Rank>, Descending<Id>)

fn by_name(row: Row) -> ThreePartKey {
  (Ascending(names[row.name]), Descending(row.rank), Descending(row.id))
}

fn name_place(key: ThreePartKey) -> Int {
  1000 * index_of(key.0.value) - 100 * key.1.value - key.2.value
}

test "walks by a key of three parts, with a text" (trial: Trial) {
  check_walks(Listing { key_of: by_name, place_of: name_place }, trial)
}

type FourPartKey = (Descending<Bool>, Ascending<Moment>, Descending<Text>, Ascending<Id>)

fn pinned_first(row: Row) -> FourPartKey {
  (
    Descending(row.is_pinned),
    Ascending(Moment.epoch() + 1us * row.rank),
    Descending(names[row.name]),
    Ascending(row.id),
  )
}

fn pinned_place(key: FourPartKey) -> Int {
  pin = if key.0.value { -10_000 } else { 0 }
  pin + 1000 * key.1.value.micros() - 100 * index_of(key.2.value) + key.3.value
}

test "walks by a key of four parts, with a Bool, a time and a text" (trial: Trial) {
  check_walks(Listing { key_of: pinned_first, place_of: pinned_place }, trial)
}

type NestedKey = (AnyCase, TwoPartKey)

fn by_name_in_any_case(row: Row) -> NestedKey { (AnyCase { name: names[row.name] }, by_rank(row)) }

fn any_case_place(key: NestedKey) -> Int {
  1000 * index_of(key.0.name.lower_ascii()) + rank_place(key.1)
}

test "walks by a nested key, with an order of the user's own" (trial: Trial) {
  check_walks(Listing { key_of: by_name_in_any_case, place_of: any_case_place }, trial)
}

fn check_walks<K: SortKey + Bytes<Anywhere>>(listing: Listing<K>, trial: Trial) {
  table = table_of(trial.rows)
  check_unchanging(listing, trial.settings, table)
  check_turning_around(listing, trial.settings, table)
  check_jumping(listing, trial.settings, table, trial.landmark)
  check_changing(listing, trial.settings, table, trial.changes)
  check_deleting_the_cursor(listing, trial.settings, table)
  check_select(listing, table, trial.landmark, trial.limit)
}

// On an unchanging source, the joined pages are everything, sorted and filtered.
fn check_unchanging<K: SortKey + Bytes<Anywhere>>(
  listing: Listing<K>,
  settings: Settings,
  table: [Row],
) {
  expect rows_from(listing, settings, settings.direction, :outside, table)
    == matches(listing, settings, table)
}

// From any page, the walks each way and the page itself add up to everything.
fn check_turning_around<K: SortKey + Bytes<Anywhere>>(
  listing: Listing<K>,
  settings: Settings,
  table: [Row],
) {
  for page in walk(listing, settings, :outside, request => listing.answer(table, request)) {
    earlier = rows_from(listing, settings, :backward, page.start, table)
    later = rows_from(listing, settings, :forward, page.end, table)
    expect earlier + page.items + later == matches(listing, settings, table)
    if page.is_first { expect earlier.is_empty() }
    if page.is_last { expect later.is_empty() }
  }
}

// A cursor at any key splits the matches in two.
fn check_jumping<K: SortKey + Bytes<Anywhere>>(
  listing: Listing<K>,
  settings: Settings,
  table: [Row],
  landmark: Row,
) {
  key = listing.key_of(landmark)
  place = listing.place(landmark)
  all = matches(listing, settings, table)
  for (cursor, first_later) in [(Cursor.before(key), place), (Cursor.after(key), place + 1)] {
    split = all.count(row => listing.place(row) < first_later)
    expect rows_from(listing, settings, :backward, cursor, table) == all[..split]
    expect rows_from(listing, settings, :forward, cursor, table) == all[split..]
  }
}

// A row that stays is seen exactly once, though the source changes after every fetch.
fn check_changing<K: SortKey + Bytes<Anywhere>>(
  listing: Listing<K>,
  settings: Settings,
  original: [Row],
  changes: [List<Change>],
) {
  var table = copy original, stayers = matches(listing, settings, table), fetches = 0
  seen = joined(walk(listing, settings, :outside, request => {
    stayers.retain(row => table.has(row))
    found = listing.answer(table, request)
    if fetches < changes.size {
      for change in changes[fetches] { apply(edit table, change) }
    }

    fetches += 1
    found
  }))

  for row in stayers {
    expect seen.count(other => other.id == row.id) == 1 and seen.has(row)
  }

  expect seen == matches(listing, settings, seen)
}

// No row is missed when the cursor's own row is deleted before every fetch.
fn check_deleting_the_cursor<K: SortKey + Bytes<Anywhere>>(
  listing: Listing<K>,
  settings: Settings,
  original: [Row],
) {
  var table = copy original
  seen = joined(walk(listing, settings, :outside, request => {
    if request.bound is :excluding(key) {
      table.retain(row => listing.place(row) != listing.place_of(key))
    }

    listing.answer(table, request)
  }))

  expect seen == matches(listing, settings, original)
}

// `select` answers as the model does.
fn check_select<K: SortKey>(listing: Listing<K>, table: [Row], landmark: Row, limit: Int) {
  key = listing.key_of(landmark)
  for direction in Direction.all {
    for bound in [Bound<K>.unbounded, :including(key), :excluding(key)] {
      request = Request { direction, bound, limit }
      expect request.select(listing.sorted(table), listing.key_of) == listing.answer(table, request)
    }
  }
}

// Walks from a cursor to the end, and checks each page's limits, size, budget and end on the way.
// Its answers take the caps in turn. The pages are returned in sort order.
fn walk<K: SortKey + Bytes<Anywhere>>(
  listing: Listing<K>,
  settings: Settings,
  origin: Cursor<K>,
  fetch: fn(Request<K>) -> List<Row>,
) -> List<Page<Row, K>> {
  Settings { page_size, max_fetches, direction, .. } = settings
  pager = pager_for(listing, settings)
  var pages = List<Page<Row, K>>(), onward: Cursor<K>? = origin, answers = 0
  while onward is some(cursor) {
    token = cursor.encode("rows")
    var fetches = 0, latest = List<Row>(), limit = settings.first_limit()
    page = pager.page(direction, Cursor<K>.decode(token, "rows"), request => {
      if fetches > 0 {
        expect not settings.is_final(latest, limit)
        limit = settings.later_limit(limit)
      }

      expect request.limit == limit
      latest = fetch(Request { ..request, limit: settings.answer_size(answers, limit) })
      answers += 1
      fetches += 1
      copy latest
    })

    onward = if direction is :forward { page.next() } else { page.previous() }
    all_fit = matches(listing, settings, latest).all(row => page.items.has(row))
    expect (onward is none) == (settings.is_final(latest, limit) and all_fit)
    expect page.items.size <= page_size
    expect page.is_cut_short == (page.items.size < page_size and onward is not none)
    if max_fetches is some(budget) { expect fetches <= budget }
    if page.is_cut_short { expect max_fetches == fetches }
    pages.insert(if direction is :forward { pages.size } else { 0 }, page)
  }

  pages
}

fn rows_from<K: SortKey + Bytes<Anywhere>>(
  listing: Listing<K>,
  settings: Settings,
  direction: Direction,
  cursor: Cursor<K>,
  table: [Row],
) -> List<Row> {
  joined(
    walk(
      listing,
      Settings { ..settings, direction },
      cursor,
      request => listing.answer(table, request),
    )
  )
}

fn joined<K: SortKey>(pages: [Page<Row, K>]) -> List<Row> {
  pages.flat_map(page => copy page.items)
}

fn matches<K: SortKey>(listing: Listing<K>, settings: Settings, table: [Row]) -> List<Row> {
  listing.sorted(table.filter(row => settings.keeps(row)))
}
