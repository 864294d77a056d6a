# Reviews

## 2027-01-06, of ebb861d
**No bug found.**

### What I tried
All of it ran in a separate program that added the package.
- 60,000 walks with a known answer, through 0 to 5 sources with many shared keys, in both directions and through tokens. They mixed batch sizes, budgets, ceilings and the promise, with short, full and overlong answers. Scans that were answered in a shuffled order gave `merged_page`'s pages, and one source gave `pager.page`'s.
- Tokens for 18 types of key part and a nested key, with extreme numbers and times, odd text and a text of 10 MB. All came back, and those read with a part turned around, or with fewer parts, were refused.
- The largest page size, budget and ceiling together.
- Times for walks of up to 4 million rows, changing the direction, page size, filter, ceiling or number of sources. None took much over a second.

### For the owner to decide
README.md or NOTES.md names each of these gaps, and I saw each one. They could hurt a user.

These lose rows with no warning:
1. **A key that isn't unique.** The source has 10, 20, 30, 31 and 40, keyed by `n / 10`, with pages and batches of 3. The walk never shows 31. A tie inside one answer is refused, so whether the mistake is noticed depends on where answers end.
2. **A ceiling above the source's cap, with `fills_answers`.** The source has 1 to 10,000 and gives at most 100 rows, pages are of 20, and the filter keeps multiples of 100. The walk shows all 100 with a ceiling of 21, and just 100 and 200 with one of 1,000.
3. **An item that's archived during a page,** even if it's copied before it's deleted. Source 0 has 1 to 20, source 1 is empty, pages are of 3, and the filter keeps multiples of 10. If 10 moves to source 1 before the third request, the one page is 20 (last).
4. **One empty answer from a source that has more,** as after a timeout. A walk of 10,000 rows in pages of 3 ends after 3, if its second answer is empty.
5. **Different items with one key, in two sources.** Of two logs' lines at offset 1, only the first log's is shown.
6. **A row that's added behind a poll.** The sources have 1, 5 and 2, and the second adds 3 after their page. A poll from its `end` is empty.
7. **An item whose key changes.** After the page 1, 2, 3, item 5 becomes 0 and is never shown, and item 1 becomes 9 and is shown again.

These give a wrong place, or show too much:

8. **A token for another key, under the same listing name.** One for 12.50 as a `Decimal(2)` is read as 1.250 by a `Decimal(3)`. A token for one `SortKey` of the user's own is accepted by its reverse, if their fields are the same.
9. **A token can show a rejected row's key.** With a filter that keeps multiples of 100, pages of 3 and a budget of 1, the empty first page's token holds the key 4.
10. **A poll from an unfinished first page.** A backward scan of two sources from `:outside` is finished after one answer. It says `is_last`, and a poll from its `end` shows every old row as new.

These can hold up or stop the caller:

11. **Nothing stops some loops.** A scan with a budget of 2 still had a request after 1,000 refused answers. With no budget, a growing source with no matches kept one `pager.page` going for a million requests, until I ended it.
12. **Answering a request twice can panic,** as when a retry and the original both come back: `supply(0, [1])` twice, in a scan of two sources.

One isn't named there, and I don't count it as a bug, since it takes so many sources:

13. **A merged scan's time grows with the square of its sources, if they answer out of order.** Answered highest first, a page takes 0.1 s for 10,000 sources and 25 s for 200,000, against 0.02 s for 200,000 answered lowest first. Calling `requests()` after every answer costs about as much.

## 2027-01-06, a second review, of fa87c1a
**One bug, in the SQL that README.md gives.** I found none in the package's code.

### The bug
**With README.md's SQL, a walk on Postgres takes minutes where seconds would do.**

- **Input.** Postgres 15, with the table below. Walk it forward from `:outside`, by README.md's key, with pages of 20, `fills_answers` and no filter. Answer each request as "Answering a request" says: `WHERE cents < $1 OR (cents = $1 AND id > $2) ORDER BY cents DESC, id ASC`, with the request's limit.
  ```sql
  create table orders as
    select i::bigint id, i::bigint * 7919 % 100000 cents from generate_series(1, 200000) i;
  alter table orders add primary key (id);
  create index on orders (cents desc, id asc);
  vacuum analyze orders;
  ```
- **The right answer** is the 10,000 pages in seconds. The index matches the key, so a late page should cost what an early one does, which is a main reason to page by key. The same walk took 7 s with `cents <= $1 AND (cents < $1 OR id > $2)`, which picks the same rows.
- **What happened.** It showed all 200,000 rows, but took 385 s. A request gets slower the further on its cursor is, as with `OFFSET`. In a million rows, one request for 21 took 1 ms near the start, 1.1 s halfway and 2.5 s at nine tenths. Halfway, `EXPLAIN ANALYZE` shows 499,990 rows read and thrown away. The backward `WHERE` also took 1.1 s there. SQLite took under 1 ms at any depth, unless very many rows had the same `cents`.

### What else I tried
All of it ran in separate programs that added the package, and gave the right answers.
- 6,000 walks of one to three sources in SQLite, through tokens, in both directions. The key had README.md's two parts for an optional column, and texts with NULs and emoji. In about half of them, a row was inserted or deleted before every request, often the cursor's own.
- 8 million altered tokens with valid checksums, and one nested 10 million deep. None panicked, and each that was accepted came back from its own token. Empty and zero parts are still refused when they're turned around.
- Items that can't be copied, items of 100 KB, 64 walks that share a pager across cores, and a merged scan whose requests are sent by tasks.
- JavaScript and Wasm releases, which gave the same pages and tokens as `stet eval`.
- Memory, which stayed at 13 MB while two pages scanned 100 million rows.

### For the owner to decide
README.md or NOTES.md names these gaps too, and the first review didn't list them. I saw each one.

14. **A log line that's read while it's half written is never shown.** The filter keeps lines with "ERROR", and the last line is "job 2: ER" when its page is fetched. Once it's "job 2: ERROR", a poll from that page's `end` finds only later lines, with no warning. SPEC.md names a log viewer as a user.
15. **A float key with a NaN can lose rows with no warning.** README.md suggests a `SortKey` of your own for floats, and doesn't mention NaN. Take one that uses `<`, followed by the id. Ids 3, 4 and 5 have scores of 1, 2 and 3, and ids 1 and 2 have NaN and come last. With pages and batches of 3, and `request.select`, the walk ends after 3, 4, 5. With batches of 4, the first answer is refused.
16. **A source's own collation can stop a walk partway.** A source that ignores case has Ann, Bob, Cy, Di, ed and Flo, and the key is `Ascending<Text>`. The first page of 3 is right, and the second is refused as out of order. So the mistake only shows once the data has such a name.
17. **With many sources, a ceiling can fetch far more rows and save no requests.** A million rows are dealt in turn to 100 sources, pages are of 20, the promise is made, and the filter keeps one row in 200. The walk takes 50,000 requests either way, but fetches 23.4 million rows with a ceiling of 1,000, and 1.05 million without.
18. **Two listings whose names have the same checksum accept each other's tokens,** as "plumless" and "buckeroo" do. That's very unlikely by accident.
