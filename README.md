# keyset

This package pages forward and backward through any ordered source, such as a table or a log, or through several as one. It remembers the key at each page's edge, so it holds its place while items are inserted and deleted, and it refills pages that a filter leaves short. It does no I/O: it says which range to fetch, and you hand it the rows.

If your source answers correctly, a walk from page to page shows each matching item once, so long as the item stays and keeps its key. [What's proved](#whats-proved) says how far that's proved, and [How rows can be lost](#how-rows-can-be-lost) says what's up to you.

## Paging through a source
Add the package to a program with `stet add PATH_TO_THIS_FOLDER local/keyset`. This program shows a shop's paid orders, with the largest first:

```stet name=one_source
import local/keyset { Ascending, Cursor, Descending, Pager }

data Order { id: Int, cents: Int, is_paid: Bool }

// The key's last part has to be unique.
type OrderKey = (Descending<Int>, Ascending<Int>)

fn largest_first(order: Order) -> OrderKey { (Descending(order.cents), Ascending(order.id)) }
fn is_paid(order: Order) -> Bool { order.is_paid }

fn main() {
  // The source is in the key's order.
  orders = List.filled_by(9, i => Order { id: i, cents: 900 - 100 * (i / 2), is_paid: i % 3 > 0 })
  pager = Pager(largest_first, page_size: 4, filter: is_paid, max_fetches: 10)

  var cursor: Cursor<OrderKey> = :outside
  loop {
    page = pager.page(:forward, cursor, request => request.select(orders, largest_first))
    Console.print("{page.items.map(order => order.id)}")  // [1, 2, 4, 5], and then [7, 8]
    next = page.next() else break

    token = next.encode("paid orders")  // This can go in a link.
    cursor = Cursor<OrderKey>.decode(token, "paid orders")
  }
}
```

For longer examples, demo/orders.stet pages an order history, and demo/log_viewer.stet scrolls through a growing log.

### Keys
A key is an `Ascending` or `Descending` value, or a tuple of two to four keys. Nest tuples for more. The values can be integers, texts, Decimals, times, UUIDs and so on. For an optional column, use two parts, such as `Ascending(due is none), Ascending(due else 0)`.

The key has to order items exactly as the source does, and texts are compared by their bytes. If your source ignores case, for example, a walk may go well for some pages and then be refused. For such a collation, or for floats, write [an order of your own](#an-order-of-your-own).

### Pagers
Only the first two arguments of `Pager(…)` are required.

| Argument | What it is |
|-|-|
| `key_of` | A named function that returns an item's key. |
| `page_size` | The most items on a page. |
| `filter` | A named function that returns true for the items to keep. It can carry arguments, as in `mentions(_, word)`. |
| `batch_size` | The rows that a request asks for, by default `page_size + 1`. |
| `max_fetches` | Each page's budget of requests. Without one, a selective filter may scan the whole source, or never stop if it keeps growing. |
| `fills_answers` | Your promise about [short answers](#short-answers). It's false by default. |
| `batch_ceiling` | The most rows that a page's [requests may grow](#growing-requests) to. |

Making a pager may copy the arguments that its functions carry, and getting a page never does. So if they're large, make one pager for the whole walk. A pager can't be a `const`, so have a function return it.

### Answering a request
`pager.page(direction, cursor, fetch)` calls your closure for each request, and passes its failures on. A request has a `direction`, a `bound` (`:unbounded`, `:including(key)` or `:excluding(key)`) and a `limit`. Return the first `limit` rows from the bound, in the order that the walk comes to them, so a backward answer is in reverse sort order. You may stop sooner, so long as you leave none out on the way and give at least one if there is any. `request.select` gives a full answer from a sorted list. For a database, see [In SQL](#in-sql).

An answer is refused if its rows are out of range, out of order or tied, and the call then fails with `BadAnswer`.

To make the requests yourself, use a scan, which you can `finish` early, such as at a deadline:

```stet name=scan
var scan = pager.scan(:forward, cursor)
while scan.request() is some(request) { scan.supply(request.select(orders, largest_first)) }
page = scan.finish()
```

In a scan, a refused answer leaves the request due and spends no budget, so limit your own retries. Supplying rows when there's no request panics, so if a request and its retry both come back, supply only one of them.

### Pages and cursors
A cursor is a gap in the order, and leads either way. It's `:before(key)`, `:after(key)`, or `:outside`, from which `:forward` gives the first page and `:backward` the last. You can make one to jump to any key.

| A page's | What it is |
|-|-|
| `items` | The matches, always in sort order. |
| `next()`, `previous()` | The cursor to go `:forward` or `:backward` from, or none if the page is known to be at that end (`is_last`, `is_first`). The page that it leads to may be empty. |
| `end`, `start` | The same cursors, even at an end. Poll from them for items that are added later. If a scan from `:outside` was finished before it had an answer from every source, both lead to the whole source, so get that page again first. |
| `is_cut_short` | The budget ran out, or the scan was finished early. The page may be empty, so **end a walk when there's no cursor, and not when there are no items.** |

### Tokens
`cursor.encode(listing)` returns a URL-safe token, which works with any pager and any sources for that key. `Cursor<K>.decode(token, listing)` fails with `BadToken` if it's damaged, was made for another listing, or has `Ascending` in place of `Descending` or the reverse. It can't tell apart types that are written alike, such as `Decimal(2)` and `Decimal(3)`, or two `SortKey`s of your own with the same fields. So **rename the listing whenever its key changes.**

A token is neither signed nor secret, and it may hold the key of a row that the filter rejected. So enforce access in the source, and not in the filter.

## How rows can be lost
The package can't see any of these, so **each can lose rows with no warning.**

- **The key isn't unique.** A tie inside one answer is refused, but one that falls between two answers skips a row. End the key with a unique part, such as an id.
- **An answer leaves a row out, or is empty too soon.** An empty answer is always taken for the end. If your source can come back with nothing while it still has rows, as after a timeout, ask it again yourself or fail.
- **The promise of `fills_answers` is false.** It has to hold for every source, and for every limit up to the ceiling. If a source stops at 100 rows, a first page of 100 passes for the last. That source keeps the promise for pages of 20, but not with a ceiling of 1,000, since its 100 rows for a request of 168 pass for its end. Keep every limit within the source's cap, or don't make the promise.
- **An item's key changes during a walk.** It may be missed, or be shown again under its new key.
- **A row is added behind the cursor,** as by a source that's slower than the others. No poll finds it.
- **A row is handed over before it's finished.** A poll never judges a passed row again, even one that the filter rejected. If a log hands over "job 2: ER", no poll will show the "job 2: ERROR" that it becomes. So hand over only whole lines, and hold back whatever follows the last newline, as `LogReader` does in demo/log_viewer.stet.
- **Two sources have different items with the same key.** Only one is shown. So for two servers' logs, make the server part of the key.
- **An item moves between sources while a page is being fetched.** It may be missed, even if it's copied before it's deleted.
- **An order of your own breaks [its rules](#an-order-of-your-own),** as a plain `<` on floats does.

## Short answers
By default, only an empty answer ends a source. It may give a different number of rows each time, and if the page has room and budget left, it's asked again from where it stopped. Every request counts against `max_fetches`, including the one that comes back empty. A full page never costs another request just to learn whether it's the last, so it may lead to an empty last page.

Pass `fills_answers: true` to promise that your source only gives fewer than `limit` rows when it has no more, as a database's `LIMIT` and `request.select` do. A short answer then ends the source, which usually saves the extra request and the empty last page. Don't pass it for a source that may stop at a cap of its own, at so many bytes or at the end of a file.

## Growing requests
Give a `batch_ceiling` if requests are costly and your filter's matches may be rare. With a filter that keeps one row in 1,000, a page of 20 takes 953 requests, and with `batch_ceiling: 1000` it takes 25. Unlike a large `batch_size`, a ceiling fetches no extra rows for a page that its first answer fills. With one source, choose the most rows that you'd want in one answer. **With many sources, a high ceiling can fetch 22 times the rows and save no requests,** so see [Sizes for many sources](#sizes-for-many-sources) first.

Every page's first request to a source asks for the batch size. Each later one has twice the limit of the last request that was answered, by any source, before it fell due. That goes on up to the ceiling, however many rows the answers have. For pages of 3 and a ceiling of 100, the limits are 4, 8, 16, 32, 64, 100, 100 and so on. A refused answer grows nothing, and nor does a ceiling that's no higher than the batch size. A request spends one of `max_fetches` whatever its limit, so the same budget can fetch many more rows.

## In SQL
On Postgres, the key above needs this index, on columns that are `NOT NULL`. One on `(cents DESC, id)` won't do.

```sql name=postgres_index
CREATE INDEX orders_by_key ON orders ((~cents), id);
```

Answer with `SELECT * FROM orders WHERE … ORDER BY … LIMIT …`, where `$1` and `$2` are the bound's cents and id, and the limit is the request's. A late page then costs what an early one does, however many orders have the same price.

| Request | `WHERE` | `ORDER BY` |
|-|-|-|
| forward, unbounded | `true` | `~cents, id` |
| forward, excluding | `(~cents, id) > ((SELECT ~CAST($1 AS bigint)), $2)` | `~cents, id` |
| forward, including | `(~cents, id) >= ((SELECT ~CAST($1 AS bigint)), $2)` | `~cents, id` |
| backward, unbounded | `true` | `~cents DESC, id DESC` |
| backward, excluding | `(~cents, id) < ((SELECT ~CAST($1 AS bigint)), $2)` | `~cents DESC, id DESC` |
| backward, including | `(~cents, id) <= ((SELECT ~CAST($1 AS bigint)), $2)` | `~cents DESC, id DESC` |

Comparing the whole key at once lets Postgres start reading at the bound, but all of its parts have to run the same way. So `~cents` turns the descending one around: it's `-cents - 1`, and can't overflow. The inner `SELECT` hides the price from the planner, which might otherwise guess that few rows are left, and read and sort them all.

**For a key of more parts,** list them all, in the key's order, in the index, on both sides of the comparison and in the `ORDER BY`. Turn each descending one around, with `~` for an integer or `-` for a decimal. If a descending part is a time, a text or a float, turn the ascending parts around instead, and swap forward with backward. For example, with an ascending shop first, these are the index and the statement for forward, excluding:

```sql name=shop_index
CREATE INDEX orders_by_shop ON orders (shop, (~cents), id);
```

```sql name=shop_query
SELECT * FROM orders WHERE (shop, ~cents, id) > ($1, (SELECT ~CAST($2 AS bigint)), $3)
ORDER BY shop, ~cents, id LIMIT $4
```

**On SQLite,** that SQL gives the right rows, but reads the index from its start. For late pages to be cheap there, ask for the bound's ties and the rows beyond them separately:

```sql name=sqlite_index
CREATE INDEX orders_by_key ON orders (cents DESC, id ASC);
```

```sql name=sqlite_query
SELECT * FROM (
  SELECT * FROM orders WHERE cents = $1 AND id > $2 ORDER BY cents DESC, id ASC LIMIT $3
) AS tied
UNION ALL
SELECT * FROM (
  SELECT * FROM orders WHERE cents < $1 ORDER BY cents DESC, id ASC LIMIT $3
) AS beyond
ORDER BY cents DESC, id ASC LIMIT $3
```

That's forward, excluding. For `:including`, compare the id with `>=`. For `:unbounded`, select from `orders` with just the last line. Backward, swap `<` with `>`, and `ASC` with `DESC`. A key of more parts has a branch for each, in which the earlier parts equal the bound's and that part is beyond it. This also gives the right rows on Postgres, for a key that can't be made to run one way, but there its planner may read many more than the limit.

## Several sources
Any pager can page through several sources as one, such as a live table and its archive, and they share all of its settings. You say how many there are for each page, and your closure is given a source's number, from 0, with each request.

```stet name=several_sources
import local/keyset { Ascending, Cursor, Pager }

data Order { id: Int, is_paid: Bool }

fn by_id(order: Order) -> Ascending<Int> { Ascending(order.id) }
fn is_paid(order: Order) -> Bool { order.is_paid }

fn main() {
  // Order 4 is in both. Its live copy has been refunded, and that's the one that counts.
  live = List.filled_by(5, i => Order { id: 4 + i, is_paid: i > 0 })
  archive = List.filled_by(4, i => Order { id: 1 + i, is_paid: true })
  tables = [live, archive]
  pager = Pager(by_id, page_size: 4, filter: is_paid, max_fetches: 10)

  var cursor: Cursor<Ascending<Int>> = :outside
  loop {
    page = pager.merged_page(:forward, cursor, 2, (n, request) => request.select(tables[n], by_id))
    Console.print("{page.items.map(order => order.id)}")  // [1, 2, 3, 5], and then [6, 7, 8]
    cursor = page.next() else break
  }
}
```

- **Rows with the same key are one item.** The copy in the lowest-numbered source counts, and the filter judges only that copy.
- **Pages and cursors are the usual ones,** and still work after you add, remove or reorder sources, or go back to `pager.page`. A page is at the end once every source has ended and no row is left over. With no sources, it's empty and at the end.
- **Every page first asks every source.** The walk only moves past a key when each of them has ended or answered that far. A source is asked again, from where it stopped, once the walk has passed all of its last answer and the page still has room. Requests that fall due together have the same limit, and `merged_page` sends them lowest source first.
- **`max_fetches` counts the requests to all the sources.** If more are due than it has left, the lowest sources get them. If it's smaller than the number of sources, `merged_page` and `merged_scan` fail with `BudgetTooSmall` before any request.
- **A refused answer** fails with `BadSourceAnswer { source, problem }`, whose `problem` is the `BadAnswer`.

To make the requests yourself, use a merged scan. `requests()` lists all that are due and unanswered, so you can send them at once, and supply their answers in any order. Supplying a source that it doesn't list panics. Each call takes time in proportion to the number that it lists, so with many sources, don't call it after every answer. If you `finish` early, the page has all that the accepted answers settle.

```stet name=merged_scan
var scan = pager.merged_scan(:forward, cursor, 2)
loop {
  requests = scan.requests()
  if requests.is_empty() { break }
  for due in requests { scan.supply(due.source, due.request.select(tables[due.source], by_id)) }
}

page = scan.finish()
```

### Sizes for many sources
A page keeps one answer from each source in memory, and larger answers take longer per row to merge. It may waste most of each, since rows that it doesn't get to are fetched again for the next page. And since a refill to any source doubles the limit, one page's requests to many sources soon reach the ceiling.

So go by a source's *share*, which is how many of its rows a page passes. If the sources are evenly interleaved, that's the page size, times the rows for each match, divided by the number of sources.

- **If you know the share, set `batch_size` a little above it, and give no ceiling.** A page then asks each source about once, which is the least that it can.
- **If the share varies, keep the ceiling near its usual value,** so that a page wastes at most about as many rows as it passes. A ceiling saves few requests unless the share is several times the batch size, so otherwise leave it out.

For example, a million keys are dealt in turn to 100 sources, pages are of 20, the promise is made, and the filter keeps one row in 200. The share is 20 × 200 / 100 = 40, and a whole walk costs this:

| With | Requests | Rows fetched |
|-|-|-|
| the defaults | 50,000 | 1,049,800 |
| `batch_ceiling: 1000` | 50,000 | 23,403,079 |
| `batch_ceiling: 40` | 50,000 | 1,522,900 |
| `batch_size: 42` | 25,000 | 1,049,800 |

## An order of your own
Any type can be a key, or a part of one, if you give it a line for `SortKey`. Two keys *tie* if neither precedes the other. For all the values that your source can hold, `precedes` has to obey these rules:

- No key precedes itself.
- If a precedes b, and b precedes c, then a precedes c.
- If a ties with b, and b ties with c, then a ties with c.
- It agrees with the source's order, ties included.
- If you use tokens, a key that comes back from one ties with the key that went in.

Nothing checks those rules. Besides losing rows, a bad order can repeat them, keep a walk from ending, or get a correct answer refused. With a plain `<` on floats, NaN ties with every number, and a walk may end just before the NaNs.

This order for floats is Postgres's: NaN comes after every number, all NaNs tie, and so do the two zeros. `is Bytes` lets it go in a token. For the largest first, swap `@value` and `other.value`.

```stet name=float_order
import bytes { Bytes }
import local/keyset { Ascending, Cursor, Pager, SortKey }

data Score is Bytes { value: F64 }

Score is SortKey {
  fn precedes(self, other: Self) -> Bool {
    @value < other.value or (other.value.is_nan() and not @value.is_nan())
  }
}

data Player { id: Int, score: F64 }
type PlayerKey = (Score, Ascending<Int>)

fn by_score(player: Player) -> PlayerKey { (Score { value: player.score }, Ascending(player.id)) }

fn main() {
  players = [(3, 1.0), (4, 2.0), (5, 3.0), (1, F64.nan()), (2, F64.nan())]
    .map(((id, score)) => Player { id, score })
  pager = Pager(by_score, page_size: 2)

  var cursor: Cursor<PlayerKey> = :outside
  loop {
    page = pager.page(:forward, cursor, request => request.select(players, by_score))
    Console.print("{page.items.map(player => player.id)}")  // [3, 4], then [5, 1], and then [2]
    next = page.next() else break
    cursor = Cursor<PlayerKey>.decode(next.encode("scores"), "scores")
  }
}
```

## What's proved
The laws in proved.stet and laws/ are about a sample listing, whose key is a descending and an ascending integer. They hold for any filter, sizes, ceiling and budget, with `fills_answers` or without, in either direction, from any cursor and, unless a line says otherwise, for one source or several. Each page may come from one call, or from a scan that's answered in any order and finished at any point.

A *correct* source has no two rows with one key, and answers as `request.select` does. Unless you promised `fills_answers`, it may also cut any answer short, to one row or more.

**However correct sources change between fetches:**
- A walk shows no key twice or out of order, and nothing that didn't match, was never there or was behind its first cursor. If a source has a key throughout, no copy from a higher-numbered source is shown.
- A walk skips no item ahead of its first cursor that stays in one source, keeps its key and keeps matching, so long as any copies in lower-numbered sources match too.
- A page moves past a row or reaches the end, unless its scan is finished with fewer answers than there are sources.
- A page has a way back unless its cursor was `:outside`, and that leads to every key behind the cursor. Going outward from either edge leads to none of the page's own items.
- With one source, a poll from either edge reaches any key that's beyond both the page's cursor and every row that the source has had.
- No answer is refused.

**If correct sources don't change:**
- The joined pages are exactly the matches between the first cursor and where the walk stopped, taking each key's copy from the lowest-numbered source. So a whole walk shows the same items with a ceiling as without.
- With one source, any page and the whole walks each way from it add up to all the matches. A walk takes at most one page more than there are rows, if no scan is finished before its first fetch.

**Whatever the sources answer:**
- A page has at most `page_size` items, and takes at most `max_fetches` fetches, not counting a scan's refused answers. A budget is refused just when it's smaller than the number of sources, and before any fetch.
- A page is only short if it's the walk's last or was cut short. It's only cut short once its budget is spent, or if you finish its scan early.
- With one source and no promise, a page is the walk's last just when its latest answer was empty. With the promise, it's only the last if that answer was short of its limit, and such an answer always ends the walk if the page isn't full.
- No request's limit is below the batch size, or above both that and the ceiling. In a scan, it starts at the batch size, and doubles as far as the ceiling allows just when all the sources that were due have answered. With no ceiling, your own proofs can rely on a fixed limit, as test/no_ceiling.stet's do.
- `supply` refuses just the answers that are out of range, out of order or tied, which it checks on every call. A refusal changes nothing, and in a merged scan it names its source.
- `pager.page` and a scan's calls have only one panic, the one for supplying rows that weren't asked for. Your own key, filter and fetch functions aren't covered.

A cursor comes back from its token. That's proved for the sample key, and for one key of three parts and one of four that each have a text. Those two are also proved to sort by the first part that differs.

## What's only tested
- Walks by other types of key are compared with a model, through tokens, and so are walks whose answers have more rows than the limit. The order for floats and the log viewer have tests of their own.
- With several sources, a model checks which requests are due and in what order, that the order of answering makes no difference, what a scan that's finished early has, and when a page is marked as the end. Other tests cover polls, changing the list of sources, and that a list of one source behaves as `pager.page` does.
- It's only tested that `pager.page` and `merged_page` return, don't set off the package's panic, double their limits as scans do, and pass failures on. Theirs are the two loops that `stet add` says may not end. It's also only tested that `merged_page` has no other panic, and that a scan doesn't panic when you answer its requests.
- Tests show which problem and row a `BadAnswer` names, and that with the promise a full page can be known to be the last. They also pin the token's format, and show that bad tokens are refused.
- Costs are only tested. A page allocates no more when its key or filter carries a lot of data. Scripts in test/ merge a million rows, answer 200,000 sources in under a second in each of five orders, and check the figures in [Sizes for many sources](#sizes-for-many-sources).
- A script runs this page's examples in a new program, and another runs its SQL on 200,000 orders. For the key of two parts, both forms give the right rows on SQLite, where the second takes a bounded number of steps. On Postgres, the first form and two requests by the shop's key give the right rows, and read fewer than 100 for a limit of 21. The other advice on longer keys isn't tested, and Postgres is skipped where it isn't installed.
