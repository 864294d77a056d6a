# keyset

Pages forward and backward through any ordered source, or [several as one](#several-sources), by remembering the key at each page's edge. It refills pages that a filter leaves short, and holds its place while items are inserted and deleted. It does no I/O: it says which range to fetch, and you hand it the rows.

Add it to a program with `stet add PATH_TO_THIS_FOLDER local/keyset`.

```stet name=one_source
import local/keyset { Ascending, Cursor, Descending, Pager }

data Order { id: Int, cents: Int, is_paid: Bool }

// The key's last part has to be unique.
type OrderKey = (Descending<Int>, Ascending<Int>)

fn largest_first(order: Order) -> OrderKey { (Descending(order.cents), Ascending(order.id)) }
fn is_paid(order: Order) -> Bool { order.is_paid }

fn main() {
  // The source is in the key's order.
  orders = List.filled_by(9, i => Order { id: i, cents: 900 - 100 * (i / 2), is_paid: i % 3 > 0 })
  pager = Pager(largest_first, page_size: 4, filter: is_paid, max_fetches: 10)

  var cursor: Cursor<OrderKey> = :outside
  loop {
    page = pager.page(:forward, cursor, request => request.select(orders, largest_first))
    Console.print("{page.items.map(order => order.id)}")  // [1, 2, 4, 5], and then [7, 8]
    next = page.next() else break

    token = next.encode("paid orders")  // This can go in a link.
    cursor = Cursor<OrderKey>.decode(token, "paid orders")
  }
}
```

demo/orders.stet pages a shop's order history, and demo/log_viewer.stet scrolls through a growing log.

## Keys
A key is an `Ascending` or `Descending` value, or a tuple of two to four keys. Nest tuples for more. The values can be integers, texts, Decimals, times, UUIDs and so on. For an optional column, use two parts, such as `Ascending(due is none), Ascending(due else 0)`. For floats or a collation, write [an order of your own](#an-order-of-your-own). The key has to order items exactly as the source does, and texts are compared by their bytes.

## Pagers
| Argument of `Pager(…)` | What it is |
|-|-|
| `key_of` | A named function that returns an item's key. |
| `page_size` | The most items on a page. |
| `filter` | Optional. A named function that returns true for the items to keep. It can carry arguments, as in `mentions(_, word)`. |
| `batch_size` | Optional. The rows that each request asks for, by default `page_size + 1`. With a ceiling, this is where requests start. |
| `max_fetches` | Optional. The most requests for one page. Without it, a selective filter may scan the whole source. |
| `fills_answers` | Optional, and false by default. Your promise that the source only gives fewer rows than the limit when it has no more. See [Short answers](#short-answers). |
| `batch_ceiling` | Optional. A page's requests double each time it's refilled, up to this many rows. See [Growing requests](#growing-requests). |

Making a pager may copy the arguments that its functions carry, and getting a page never does. So if they're large, make one pager for the whole walk. A pager can't be a `const`, so have a function return it.

`pager.page(direction, cursor, fetch)` calls your closure for each request, and passes its failures on. To make the requests yourself, use a scan, which you can `finish` early, such as at a deadline:

```stet name=scan
var scan = pager.scan(:forward, cursor)
while scan.request() is some(request) { scan.supply(request.select(orders, largest_first)) }
page = scan.finish()
```

## Cursors and pages
A cursor is a gap in the order, and leads either way: `:before(key)`, `:after(key)`, or `:outside`, from which `:forward` gives the first page and `:backward` the last. You can make one to jump to any key.

| A page's | What it is |
|-|-|
| `items` | The matches, always in sort order. |
| `next()`, `previous()` | The cursor to go `:forward` or `:backward` from, or none if the page is known to be at that end (`is_last`, `is_first`). The page that it leads to may be empty. |
| `end`, `start` | The same cursors, even at an end. Poll from them for items that are added later. If a scan from `:outside` was finished before it had an answer from every source, both lead to the whole source, so get that page again first. |
| `is_cut_short` | The budget ran out, or the scan was finished early. The page may be empty, so **end a walk when there's no cursor, and not when there are no items.** |

**A poll never judges a passed row again,** even one that the filter rejected. The package can't tell that a row is unfinished, so **a log's source has to hand over only whole lines.** If it hands over "job 2: ER", no poll will show the "job 2: ERROR" that it becomes. Hold back whatever follows the last newline, as `LogReader` does in demo/log_viewer.stet.

`cursor.encode(listing)` returns a URL-safe token. `Cursor<K>.decode(token, listing)` fails with `BadToken` if it's damaged, was made for another listing, or has `Ascending` in place of `Descending` or the reverse. It can't tell apart types that are written alike, such as `Decimal(2)` and `Decimal(3)`, or two `SortKey`s of your own with the same fields. So **rename the listing whenever its key changes.** A token is neither signed nor secret, and it may hold the key of a row that the filter rejected. So enforce access in the source, and not in the filter.

## Answering a request
A request has a `direction`, a `bound` (`:unbounded`, `:including(key)` or `:excluding(key)`) and a `limit`. Return the first `limit` rows from the bound, in the order that the walk comes to them, so a backward answer is in reverse sort order. You may stop sooner, so long as you leave none out on the way and give at least one if there is any. `request.select` gives a full answer from a sorted list. For a database, see [In SQL](#in-sql).

Each answer is checked at run time, and fails with `BadAnswer` if its rows are out of range, out of order or tied. That can't catch a row that the source left out, or a tie that falls between two answers. In both cases the walk misses a row, with no warning.

## In SQL
On Postgres, the key above needs this index, on columns that are `NOT NULL`. One on `(cents DESC, id)` won't do.

```sql name=postgres_index
CREATE INDEX orders_by_key ON orders ((~cents), id);
```

Answer with `SELECT * FROM orders WHERE … ORDER BY … LIMIT …`, where `$1` and `$2` are the bound's cents and id, and the limit is the request's. A late page then costs what an early one does, however many orders have the same price.

| Request | `WHERE` | `ORDER BY` |
|-|-|-|
| forward, unbounded | `true` | `~cents, id` |
| forward, excluding | `(~cents, id) > ((SELECT ~CAST($1 AS bigint)), $2)` | `~cents, id` |
| forward, including | `(~cents, id) >= ((SELECT ~CAST($1 AS bigint)), $2)` | `~cents, id` |
| backward, unbounded | `true` | `~cents DESC, id DESC` |
| backward, excluding | `(~cents, id) < ((SELECT ~CAST($1 AS bigint)), $2)` | `~cents DESC, id DESC` |
| backward, including | `(~cents, id) <= ((SELECT ~CAST($1 AS bigint)), $2)` | `~cents DESC, id DESC` |

Comparing the whole key at once lets Postgres start reading at the bound, but all of its parts have to run the same way. So `~cents` turns the descending one around: it's `-cents - 1`, and can't overflow. The inner `SELECT` hides the price from the planner, which might otherwise guess that few rows are left, and read and sort them all.

**For a key of more parts,** list them all, in the key's order, in the index, on both sides of the comparison and in the `ORDER BY`. Turn each descending one around, with `~` for an integer or `-` for a decimal. If a descending part is a time, a text or a float, turn the ascending parts around instead, and swap forward with backward. For example, with an ascending shop first, these are the index and the statement for forward, excluding:

```sql name=shop_index
CREATE INDEX orders_by_shop ON orders (shop, (~cents), id);
```

```sql name=shop_query
SELECT * FROM orders WHERE (shop, ~cents, id) > ($1, (SELECT ~CAST($2 AS bigint)), $3)
ORDER BY shop, ~cents, id LIMIT $4
```

**On SQLite,** that SQL gives the right rows, but reads the index from its start. For late pages to be cheap there, ask for the bound's ties and the rows beyond them separately:

```sql name=sqlite_index
CREATE INDEX orders_by_key ON orders (cents DESC, id ASC);
```

```sql name=sqlite_query
SELECT * FROM (
  SELECT * FROM orders WHERE cents = $1 AND id > $2 ORDER BY cents DESC, id ASC LIMIT $3
) AS tied
UNION ALL
SELECT * FROM (
  SELECT * FROM orders WHERE cents < $1 ORDER BY cents DESC, id ASC LIMIT $3
) AS beyond
ORDER BY cents DESC, id ASC LIMIT $3
```

That's forward, excluding. For `:including`, compare the id with `>=`. For `:unbounded`, select from `orders` with just the last line. Backward, swap `<` with `>`, and `ASC` with `DESC`. A key of more parts has a branch for each, in which the earlier parts equal the bound's and that part is beyond it. This also gives the right rows on Postgres, for a key that can't be made to run one way, but there its planner may read many more than the limit.

## Short answers
**An empty answer is always taken for the end.** So if your source can come back with nothing while it still has rows, as after a timeout, ask it again yourself or fail.

By default, nothing else is. A source may give a different number of rows each time, and if the page has room and budget left, it's asked again from where it stopped. Every request counts against `max_fetches`, including the one that comes back empty. A full page never costs another request just to learn whether it's the last, so it may lead to an empty last page.

**Pass `fills_answers: true` if your source only gives fewer than `limit` rows when it has no more,** as a database's `LIMIT` and `request.select` do. A short answer then ends the walk, which usually saves the extra request and the empty last page. Don't pass it for a source that may stop at a cap of its own, at so many bytes or at the end of a file. **A false promise loses rows with no warning:** with a cap of 100 and pages of 100, the first page passes for the last, and the rest are never shown.

A cursor or a token works with either kind of pager.

## Growing requests
**Give a `batch_ceiling` if requests are costly and your filter's matches may be rare.** With a filter that keeps one row in 1,000, a page of 20 takes 953 requests, and with `batch_ceiling: 1000` it takes 25. Unlike a large `batch_size`, a ceiling fetches no extra rows for a page that its first answer fills. With one source, choose the most rows that you'd want in one answer. **With many sources, a high ceiling can fetch 22 times the rows and save no requests,** so see [Sizes for many sources](#sizes-for-many-sources) first.

- A page's first request to a source asks for the batch size. Every page starts there again.
- Each later request has twice the limit of the one that was answered last, up to the ceiling, however many rows that answer had. For pages of 3 and a ceiling of 100, the limits are 4, 8, 16, 32, 64, 100, 100 and so on. A ceiling that's no higher than the batch size changes nothing.
- With several sources, the last answer may be any source's. A request's limit is set when it falls due, so requests that are due together have the same one, whichever you answer first.
- A request spends one of `max_fetches`, whatever its limit, so the same budget can fetch many more rows. A refused answer grows nothing.
- A cursor or a token works with a ceiling or without.

**With `fills_answers: true`, the promise has to hold for every limit up to the ceiling.** A source that stops at 100 rows keeps it for pages of 20, but not with a ceiling of 1,000. Its 100 rows for a request of 168 pass for its end, and **the rest are lost with no warning.** Keep the ceiling within the source's cap, or don't make the promise.

## Several sources
Any pager can page through several sources as one, such as a live table and its archive. They share its key, filter, sizes, ceiling and promise of `fills_answers`, so only make the promise if they all keep it. You say how many there are for each page, and your closure is given a source's number, from 0, with each request.

```stet name=several_sources
import local/keyset { Ascending, Cursor, Pager }

data Order { id: Int, is_paid: Bool }

fn by_id(order: Order) -> Ascending<Int> { Ascending(order.id) }
fn is_paid(order: Order) -> Bool { order.is_paid }

fn main() {
  // Order 4 is in both. Its live copy has been refunded, and that's the one that counts.
  live = List.filled_by(5, i => Order { id: 4 + i, is_paid: i > 0 })
  archive = List.filled_by(4, i => Order { id: 1 + i, is_paid: true })
  tables = [live, archive]
  pager = Pager(by_id, page_size: 4, filter: is_paid, max_fetches: 10)

  var cursor: Cursor<Ascending<Int>> = :outside
  loop {
    page = pager.merged_page(:forward, cursor, 2, (n, request) => request.select(tables[n], by_id))
    Console.print("{page.items.map(order => order.id)}")  // [1, 2, 3, 5], and then [6, 7, 8]
    cursor = page.next() else break
  }
}
```

To make the requests yourself, use a merged scan. `requests()` has all that are due and still unanswered, so you can send them at once, and supply their answers in any order. No order is slow, but each call of `requests()` takes time in proportion to the number that it lists. If you `finish` early, the page has all that the accepted answers settle.

```stet name=merged_scan
var scan = pager.merged_scan(:forward, cursor, 2)
loop {
  requests = scan.requests()
  if requests.is_empty() { break }
  for due in requests { scan.supply(due.source, due.request.select(tables[due.source], by_id)) }
}

page = scan.finish()
```

- **Rows with the same key are one item.** The copy in the lowest-numbered source counts, and the filter judges only that copy. So if rows from different sources are different items, as the lines of two servers' logs are, make the server part of the key.
- **Pages, cursors and tokens are the usual ones,** and still work after you add, remove or reorder sources, or go back to `pager.page`. A page is at the end once every source has ended and no row is left over. With no sources, it's empty and at the end.
- **A page first asks every source.** The walk only moves past a key when each of them has ended or answered that far. A source is asked again, from where it stopped, once the walk has passed all of its last answer and the page still has room. `merged_page` sends requests that are due together lowest source first.
- **`max_fetches` counts the requests to all the sources.** If more are due than it has left, the lowest sources get them. If it's smaller than the number of sources, `merged_page` and `merged_scan` fail with `BudgetTooSmall` before any request.
- **A refused answer** fails with `BadSourceAnswer { source, problem }`, whose `problem` is the `BadAnswer`. In a scan, that request is still due.

It has these limits:
- Every page asks every source, and keeps one answer from each in memory. With a ceiling, each of those may be that large, and larger answers take longer per row to merge. Rows that it doesn't get to are fetched again for the next page.
- An item that moves between sources while a page is being fetched may be missed.
- A poll doesn't find a row that a slow source adds behind the cursor.

### Sizes for many sources
A page may waste most of its last answer from every source. And since a refill to any source doubles the limit, one page's requests to many sources soon reach the ceiling. So go by a source's *share*, which is how many of its rows a page passes. If the sources are evenly interleaved, that's the page size, times the rows for each match, divided by the number of sources.

- **If you know the share, set `batch_size` a little above it, and give no ceiling.** A page then asks each source about once, which is the least that it can.
- **If the share varies, keep the ceiling near its usual value,** so that a page wastes at most about as many rows as it passes. A ceiling saves few requests unless the share is several times the batch size, so otherwise leave it out.

For example, a million keys are dealt in turn to 100 sources, pages are of 20, the promise is made, and the filter keeps one row in 200. The share is 20 × 200 / 100 = 40, and a whole walk costs this:

| With | Requests | Rows fetched |
|-|-|-|
| the defaults | 50,000 | 1,049,800 |
| `batch_ceiling: 1000` | 50,000 | 23,403,079 |
| `batch_ceiling: 40` | 50,000 | 1,522,900 |
| `batch_size: 42` | 25,000 | 1,049,800 |

## An order of your own
Any type can be a key, or a part of one, if you give it a line for `SortKey`. Two keys *tie* if neither precedes the other. For all the values that your source can hold, `precedes` has to obey these rules:

- No key precedes itself.
- If a precedes b, and b precedes c, then a precedes c.
- If a ties with b, and b ties with c, then a ties with c.
- It agrees with the source's order, ties included.
- If you use tokens, a key that comes back from one ties with the key that went in.

Nothing checks those rules. **A bad order can lose rows with no warning.** It can also repeat them, keep a walk from ending, or get a correct answer refused. A plain `<` on floats is one, since NaN then ties with every number, and a walk may end just before the NaNs.

This order for floats is Postgres's: NaN comes after every number, all NaNs tie, and so do the two zeros. `is Bytes` lets it go in a token. For the largest first, swap `@value` and `other.value`.

```stet name=float_order
import bytes { Bytes }
import local/keyset { Ascending, Cursor, Pager, SortKey }

data Score is Bytes { value: F64 }

Score is SortKey {
  fn precedes(self, other: Self) -> Bool {
    @value < other.value or (other.value.is_nan() and not @value.is_nan())
  }
}

data Player { id: Int, score: F64 }
type PlayerKey = (Score, Ascending<Int>)

fn by_score(player: Player) -> PlayerKey { (Score { value: player.score }, Ascending(player.id)) }

fn main() {
  players = [(3, 1.0), (4, 2.0), (5, 3.0), (1, F64.nan()), (2, F64.nan())]
    .map(((id, score)) => Player { id, score })
  pager = Pager(by_score, page_size: 2)

  var cursor: Cursor<PlayerKey> = :outside
  loop {
    page = pager.page(:forward, cursor, request => request.select(players, by_score))
    Console.print("{page.items.map(player => player.id)}")  // [3, 4], then [5, 1], and then [2]
    next = page.next() else break
    cursor = Cursor<PlayerKey>.decode(next.encode("scores"), "scores")
  }
}
```

## What's proved
The laws in proved.stet are about a sample listing, whose key is a descending and an ascending integer. They hold with any filter or none, for any sizes, ceiling and budget given to `Pager(…)`, with `fills_answers` or without, in either direction and from any cursor. Each page may come from `pager.page`, or from a scan that's finished at any point.

A *correct* source has no two rows with one key, and answers as `request.select` does. Unless you promised `fills_answers`, it may also cut any answer short, to one row or more.

**However a correct source changes between fetches:**
- Wherever a walk stops, it has seen no key twice or out of order, and nothing that didn't match, was never there or was behind its first cursor. Going on can't lead to a key that it has seen.
- A walk skips no item ahead of its first cursor that stays present, keeps its key and keeps matching. Such an item has been seen or is still to come, so by the last page it has been seen.
- A page's way back leads to every key behind its cursor, and neither edge leads to the page's own items. There's a way back unless the cursor was `:outside`.
- A poll from a page's `end` reaches any key that's beyond both the page's cursor and every row that the source has had. So does a poll backward from its `start`.
- No answer is refused.

**On a correct source that doesn't change:**
- The joined pages are exactly the matches between the first cursor and where the walk stopped. From `:outside` to the last page, that's the whole filtered source.
- A whole walk shows the same items with a ceiling as without.
- Any page, and the whole walks each way from `previous()` and `next()`, add up to the filtered source.
- A walk takes at most one page more than the source has rows, so long as no scan is finished before its first fetch.

**Whatever the source answers:**
- A page takes no more fetches than `max_fetches`, not counting a scan's refused answers, and has no more than `page_size` items.
- A page is only short if it's the walk's last or was cut short. It's only cut short once its whole budget is spent, or if you finish its scan early.
- Without the promise, a page is the walk's last just when its latest answer was empty. With the promise, it's only the last if that answer had fewer rows than were asked for, and such an answer always ends the walk if the page isn't full.
- No request's limit is below the batch size (`batch_size`, or else `page_size + 1`), or above both that and the ceiling. With no ceiling, it's the batch size, and your own proofs can rely on that, as test/no_ceiling.stet's do.
- A scan's first request asks for the batch size, and each accepted answer doubles the limit, as far as the ceiling allows.
- `supply` refuses just the answers that are out of range, out of order or tied, and a refusal changes nothing.
- Getting a page has only one panic, the one for calling `supply` while there's no request. That nothing else sets it off is only tested, with one source or several. Your own key, filter and fetch functions aren't covered.

**Tokens:** a cursor comes back from its token. That's proved for the sample key, and for one key of three parts and one of four that each have a text. Those two are also proved to sort by the first part that differs.

**With several sources,** the laws in laws/several_sources.stet hold for the same listing and pagers, and any number of sources. Each page may come from `merged_page`, or from a scan that's answered in any order and finished at any point. Unless a line says otherwise, each source is correct, and may change between any two fetches.
- Wherever a walk stops, it has seen no key twice or out of order, and nothing that didn't match, was never there or was behind its first cursor. If a source has a key for the whole walk, no copy from a higher-numbered source is shown.
- A walk skips no item ahead of its first cursor that stays in one source, keeps its key and keeps matching, so long as any copies in lower-numbered sources match too.
- If no source changes, the joined pages are exactly the matches between the first cursor and where the walk stopped, in order, taking each key's copy from the lowest-numbered source. So a whole walk shows the same items with a ceiling as without.
- A page moves past a row or reaches the end, unless its scan is finished with fewer answers than there are sources. Its way back leads to every key behind its cursor, and neither edge leads to its own items.
- No correct answer is refused.
- Whatever the sources answer, a page takes no more fetches than `max_fetches`, not counting a scan's refused answers, and has no more than `page_size` items. It's only short if it's the walk's last or was cut short, and only cut short once its budget is spent or you finish its scan early. A budget is refused just when it's smaller than the number of sources, and before any fetch.
- Every request's limit has the same bounds as with one source. A scan's first requests ask for the batch size, and the limit doubles, as far as the ceiling allows, just when all the sources that were due have answered.
- `supply` refuses just the answers that are out of range, out of order or tied. A refusal names its source, and changes nothing.
- A scan's calls have only one panic, the one for supplying a source that has no request.

**Only tested:**
- Whole walks by other types of key. They're compared with a model, through tokens, for keys of three and four parts with texts, Bools and times, and for a nested key with a `SortKey` of the user's own.
- Walks whose answers have more rows than the limit.
- That with the promise, a full page is known to be at the end if its latest answer was short and all of its matches fit.
- That a call of `pager.page` returns. The same loop, written out with a scan, is proved to end on a source that doesn't change. With no budget, a source that keeps growing can keep it going. The two loops that `stet add` says may not end are those of `pager.page` and `merged_page`.
- That the limits of `pager.page` and `merged_page` double just as their scans' do. For those two calls, only the bounds are proved.
- That `pager.page` passes on a `BadAnswer` or your own failure, and which problem and row a `BadAnswer` names.
- With several sources, these are compared with a model, for an integer key and for one with a `SortKey` of the user's own:
  - Which requests are due and in what order, and so that a page never fetches a row twice from a source.
  - That a scan gives the same page as `merged_page` in any order of answering, and has all that its answers settle when it's finished early.
  - That a page is marked as the end as soon as every source has ended and no row is left over.
  - That a list of one source gives the same requests and pages as `pager.page`.
- That `merged_page` returns without a panic, and passes on a refusal or your own failure. That a token still works after the sources change, and that a poll finds new rows.
- Merges of a million rows, from 2 sources and from 200,000 (test/large_merges.stet).
- That a scan of 200,000 sources takes under a second, in each of five orders of answering (test/answer_order.stet).
- The costs in [Sizes for many sources](#sizes-for-many-sources) (test/readme_costs.stet). For evenly dealt sources, that a batch size above the share takes one request to each for a page, and that a page wastes at most one answer from each.
- That a page allocates no more when the key or the filter carries a lot of data.
- The token's format, tokens for other types of key, and refusing bad tokens.
- The SQL above, for the key of two parts, on tables of 200,000 orders (test/readme_sql.py). Both forms give the right rows on SQLite. On Postgres, the first does too, and reads fewer than 100 rows for a limit of 21. On SQLite, the second takes a bounded number of steps. The script needs Python, and Postgres is skipped if that isn't installed.
- That the log viewer's walk and polls show each matching line once, however the log's text is cut into pieces.
- That the order for floats ranks every kind of float as described, and that walks and polls by it show each item once, through tokens.
- That another program can add the package and run the examples above (test/readme_example.sh).

**Checked at run time:** the range and order of each answer, and that `supply` is only called while there's a request, for that source if there are several. That's the package's one `panic`. Nothing checks that your source leaves no row out or keeps the promise of `fills_answers`, or that a `SortKey` of your own is a consistent order.
