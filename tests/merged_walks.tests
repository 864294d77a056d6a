// Drawn walks through several sources, against a plain model of the rules.
import bytes { Anywhere, Bytes }
import keyset {
  Ascending, Bound, BudgetTooSmall, Cursor, Descending, Direction, Page, Request, SortKey,
  SourceRequest,
}
import ./model {
  AnyCase, Change, Id, Listing, Rank, Row, Settings, apply, index_of, names, pager_for, table_of,
}

type Few = Int where 0 <= it <= 8
type Tables = List<List<Row>> where it.size <= 4

data Trial {
  tables: Tables,
  settings: Settings,

  // `changes[n]` comes after the nth fetch of a walk, each to a source of its own choice.
  changes: List<List<(Few, Change)>>,

  // Which of its requests a scan is answered next, in rotation.
  picks: List<Few>,

  // This only lends its key, and needn't be a row.
  landmark: Row,
}

// With so few keys, sources often have copies of an item that differ in whether they're wanted.
fn by_id(row: Row) -> Descending<Id> { Descending(row.id) }
fn id_place(key: Descending<Id>) -> Int { -key.value }

test "merged walks by an integer" (trial: Trial) {
  check_walks(Listing { key_of: by_id, place_of: id_place }, trial)
}

// "B" and "b" tie, so two copies of an item may spell its key differently.
type NameKey = (AnyCase, Ascending<Rank>)

fn by_name(row: Row) -> NameKey { (AnyCase { name: names[row.name] }, Ascending(row.rank)) }

fn name_place(key: NameKey) -> Int { 10 * index_of(key.0.name.lower_ascii()) + key.1.value }

test "merged walks by a key of two parts, with an order of the user's own" (trial: Trial) {
  check_walks(Listing { key_of: by_name, place_of: name_place }, trial)
}

fn check_walks<K: SortKey + Equal + Bytes<Anywhere>>(listing: Listing<K>, trial: Trial) {
  tables = trial.tables.map(rows => first_copies(listing, table_of(rows)))
  if trial.settings.max_fetches is some(budget) and budget < tables.size {
    expect pager_for(listing, trial.settings)
      .merged_scan(:forward, :outside, tables.size) fails BudgetTooSmall { .. }
    return
  }

  key = listing.key_of(trial.landmark)
  for cursor in [Cursor<K>.outside, :before(key), :after(key)] {
    check_scan(listing, trial, cursor, tables)
    for table in tables { check_one_source(listing, trial.settings, cursor, table) }
  }

  check_unchanging(listing, trial.settings, tables)
  check_changing(listing, trial.settings, tables, trial.changes)
}

// After each answer, in any order, a scan has the model's requests and would give its page.
fn check_scan<K: SortKey + Equal>(
  listing: Listing<K>,
  trial: Trial,
  cursor: Cursor<K>,
  tables: [List<Row>],
) {
  settings = trial.settings
  pager = pager_for(listing, settings)
  var scan = pager.merged_scan(settings.direction, cursor, tables.size)
  var heard = List.filled(tables.size, Heard { next_limit: settings.first_limit() }), answers = 0
  loop {
    (page, due) = expected(listing, settings, cursor, heard)
    left = if settings.max_fetches is some(budget) { budget - answers } else { due.size }
    requests = scan.requests()
    expect (copy scan).finish() == page
    expect requests.map(each => placed(listing, each))
      == due.first_items(left).map(each => placed(listing, each))
    if requests.is_empty() { break }

    pick = if trial.picks.is_empty() { 0 } else { trial.picks[answers % trial.picks.size] }
    SourceRequest { source, request } = requests[pick % requests.size]
    rows = answer(listing, settings, tables, source, request)
    heard[source].rows.extend(rows)
    heard[source].has_ended = settings.is_final(rows, request.limit)

    // A request that's already due keeps its limit.
    for other in 0..tables.size {
      if other == source or not due.any(each => each.source == other) {
        heard[other].next_limit = settings.later_limit(request.limit)
      }
    }

    scan.supply(source, rows)
    answers += 1
  }

  expect scan.finish() == pager.merged_page(
    settings.direction,
    cursor,
    tables.size,
    (source, request) => answer(listing, settings, tables, source, request),
  )
}

// All that one source has told a page, and the limit that it would be asked for now.
data Heard { rows: List<Row> = [], has_ended: Bool = false, next_limit: Int }

// The page that these answers settle, and the requests that are due, whatever the budget.
fn expected<K: SortKey>(
  listing: Listing<K>,
  settings: Settings,
  cursor: Cursor<K>,
  heard: [Heard],
) -> (Page<Row, K>, List<SourceRequest<K>>) {
  is_forward = settings.direction is :forward
  sign = if is_forward { 1 } else { -1 }
  var rows = first_copies(listing, heard.flat_map(each => copy each.rows))
  if not is_forward { rows.reverse() }

  var passed = List<Row>(), items = List<Row>()
  for row in rows {
    is_settled = heard.all(
      each => each.has_ended
        or each.rows.any(other => sign * listing.place(other) >= sign * listing.place(row))
    )
    if not is_settled or (settings.keeps(row) and items.size == settings.page_size) { break }
    passed.push(row)
    if settings.keeps(row) { items.push(row) }
  }

  var due = List<SourceRequest<K>>()
  for source, each in heard {
    if items.size == settings.page_size or each.has_ended { continue }
    if each.rows.all(row => passed.any(other => listing.place(other) == listing.place(row))) {
      from = if each.rows.last() is some(row) { past(listing, row, is_forward) } else { cursor }
      request = Request {
        direction: settings.direction,
        bound: bound_from(from, is_forward),
        limit: each.next_limit,
      }

      due.push(SourceRequest { source, request })
    }
  }

  is_at_end = heard.all(each => each.has_ended) and passed.size == rows.size
  behind = if passed.first() is some(row) { past(listing, row, not is_forward) } else { cursor }
  beyond = if passed.last() is some(row) { past(listing, row, is_forward) } else { cursor }
  page = Page {
    items: listing.sorted(items),
    start: if is_forward { behind } else { beyond },
    end: if is_forward { beyond } else { behind },
    is_first: if is_forward { cursor is :outside } else { is_at_end },
    is_last: if is_forward { is_at_end } else { cursor is :outside },
    is_cut_short: items.size < settings.page_size and not is_at_end,
  }

  (page, due)
}

fn past<K: SortKey>(listing: Listing<K>, row: Row, is_forward: Bool) -> Cursor<K> {
  if is_forward { :after(listing.key_of(row)) } else { :before(listing.key_of(row)) }
}

fn bound_from<K: SortKey>(cursor: Cursor<K>, is_forward: Bool) -> Bound<K> {
  match cursor {
    :outside => :unbounded
    :before(key) => if is_forward { :including(key) } else { :excluding(key) }
    :after(key) => if is_forward { :excluding(key) } else { :including(key) }
  }
}

// A request with its key's place, so that two spellings of one key are equal.
fn placed<K: SortKey>(listing: Listing<K>, due: SourceRequest<K>) -> SourceRequest<Ascending<Int>> {
  Request { direction, bound, limit } = due.request
  place: Bound<Ascending<Int>> = match bound {
    :unbounded => :unbounded
    :including(key) => :including(Ascending(listing.place_of(key)))
    :excluding(key) => :excluding(Ascending(listing.place_of(key)))
  }

  SourceRequest { source: due.source, request: Request { direction, bound: place, limit } }
}

// A list of one source gives the requests and the page that the source does alone.
fn check_one_source<K: SortKey + Equal>(
  listing: Listing<K>,
  settings: Settings,
  cursor: Cursor<K>,
  table: List<Row>,
) {
  pager = pager_for(listing, settings)
  tables: List<List<Row>> = [table]
  var alone = List<Request<K>>(), listed = List<Request<K>>()
  page = pager.page(settings.direction, cursor, request => {
    alone.push(request)
    answer(listing, settings, tables, 0, request)
  })

  expect page == pager.merged_page(settings.direction, cursor, 1, (source, request) => {
    listed.push(request)
    answer(listing, settings, tables, source, request)
  })

  expect listed == alone
}

// The joined pages equal merging the sources, keeping each key's first copy, and then filtering.
fn check_unchanging<K: SortKey + Equal + Bytes<Anywhere>>(
  listing: Listing<K>,
  settings: Settings,
  tables: [List<Row>],
) {
  seen = walk(
    listing,
    settings,
    tables.size,
    (source, request) => answer(listing, settings, tables, source, request),
  )

  merged = first_copies(listing, tables.flat_map(table => copy table))
  expect seen == merged.filter(row => settings.keeps(row))
}

// No key is seen twice or out of order, and none is missed that stays in one source and whose
// copies all match, though the sources change after every fetch.
fn check_changing<K: SortKey + Equal + Bytes<Anywhere>>(
  listing: Listing<K>,
  settings: Settings,
  original: [List<Row>],
  changes: [List<(Few, Change)>],
) {
  var tables = copy original, stayers = copy original, rejected = Set<Int>(), fetches = 0
  seen = walk(listing, settings, tables.size, (source, request) => {
    for at, table in tables {
      stayers[at].retain(row => table.any(other => listing.place(other) == listing.place(row)))
      rejected.extend(table.filter(row => not settings.keeps(row)).map(row => listing.place(row)))
    }

    rows = answer(listing, settings, tables, source, request)
    if fetches < changes.size {
      for (choice, change) in changes[fetches] {
        at = choice % tables.size
        apply(edit tables[at], change)
        tables[at] = first_copies(listing, tables[at])
      }
    }

    fetches += 1
    rows
  })

  expect seen == first_copies(listing, seen) and seen.all(row => settings.keeps(row))
  for row in stayers.flat_map(table => copy table) {
    place = listing.place(row)
    expect rejected.has(place) or seen.any(other => listing.place(other) == place)
  }
}

// Walks from end to end through tokens, and returns the items in sort order. Each page has to keep
// to its budget, and move or reach the end.
fn walk<K: SortKey + Equal + Bytes<Anywhere>>(
  listing: Listing<K>,
  settings: Settings,
  source_count: Size,
  fetch: fn(Size, Request<K>) -> List<Row>,
) -> List<Row> {
  pager = pager_for(listing, settings)
  var seen = List<Row>(), onward: Cursor<K>? = Cursor<K>.outside
  while onward is some(cursor) {
    var fetches = 0
    decoded = Cursor<K>.decode(cursor.encode("rows"), "rows")
    page = pager.merged_page(settings.direction, decoded, source_count, (source, request) => {
      fetches += 1
      fetch(source, request)
    })

    onward = if settings.direction is :forward { page.next() } else { page.previous() }
    expect onward != decoded
    if settings.max_fetches is some(budget) { expect fetches <= budget }
    if page.is_cut_short { expect settings.max_fetches == fetches }
    seen = if settings.direction is :forward { seen + page.items } else { page.items + seen }
  }

  seen
}

// Each source keeps to one of the caps.
fn answer<K: SortKey>(
  listing: Listing<K>,
  settings: Settings,
  tables: [List<Row>],
  source: Size,
  request: Request<K>,
) -> List<Row> {
  limit = settings.answer_size(source, request.limit)
  listing.answer(tables[source], Request { ..request, limit })
}

// Sorts the rows, and keeps the first of those that have the same key.
fn first_copies<K: SortKey>(listing: Listing<K>, rows: [Row]) -> List<Row> {
  var sorted = listing.sorted(rows)
  sorted.dedup_by(row => listing.place(row))
  sorted
}
