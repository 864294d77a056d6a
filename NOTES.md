# Notes

## Open questions about the spec
None.

## Rules that must always hold
These hold with one source or several, and with a ceiling (`batch_ceiling`) or without. What they say about missing no items assumes that each source answers correctly, however few rows each answer has, and that it keeps the promise of `fills_answers` if I made it, for every limit up to my ceiling.

1. A walk in one direction never shows a key twice or out of order. It never misses an item that stays in one source and keeps its key, if all its copies match, whatever else comes and goes, including the cursor's own item.
2. If the sources don't change, the joined pages equal merging them, keeping each key's copy from the lowest-numbered source, and then filtering, whichever way I walk. So a ceiling never changes a whole walk's items.
3. A page is never too long, and it's short only if the sources ran out, my budget did, or I finished its scan early.
4. A page never takes more fetches than my budget, counting those to every source and any that comes back empty, and resuming a page that was cut short loses nothing.
5. Unless I finish it early, a page moves past a row or reaches the end. So a budget smaller than the number of sources is refused before any request.
6. A walk moves past a key only when every source has ended or has answered as far as that key. Unless I made the promise, a source hasn't ended, and no page says that it reached the end, until an answer from that source has come back empty.
7. The order in which I answer a scan's requests makes no difference to its page, and one page never fetches a row twice from a source.
8. A list of one source gives the same requests and pages as that source does alone.
9. No request's limit is below the batch size (`batch_size`, or else `page_size + 1`), or above both that and the ceiling. With no ceiling, every request asks for the batch size.
10. A cursor that I turn into text comes back as the same cursor.

These hold of what I copy from README.md and the demos:

11. With README.md's SQL and index for my database, a request gives the right rows, and its cost doesn't grow with the rows behind its cursor.
12. A walk and its polls show each matching item exactly once, with the demo's way of reading a log, which hands over only whole lines, and with README.md's order for floats. In that order NaN comes after every number, all NaNs tie, and so do the two zeros.

## Other rules
- Cursors move past the rows that the filter rejected, so a page's edge may be beyond its last item.
- If the filter's answer for an item changes during a walk, the one that counts is the one when the walk moves past the item. A match that doesn't fit on a page is fetched and judged again for the next.
- Both edges of an empty source's page from `:outside` are `:outside`, so polling in either direction finds whatever is added.
- A scan that's finished before it has moved past a row has its cursor as both edges. If that's `:outside`, `previous()` or `next()` offers only the way on.
- An answer may have more rows than the request's limit.
- If two copies of an item spell its key differently, a cursor, or a request for more, has the spelling of the copy that counts.
- A token's checksum has 32 bits, and covers the listing's name and the cursor. So two listings whose names have the same checksum, such as "plumless" and "buckeroo", accept each other's tokens.
