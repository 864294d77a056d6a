# Notes

## Open questions about the spec
None.

## Rules that must always hold
What these say about missing no items assumes that the source answers correctly, however few rows each answer has, and that it keeps the promise of `fills_answers` if I made it, for every limit up to my ceiling.

1. A walk in one direction never misses a matching item that stays present and keeps its key, whatever else comes and goes, including the cursor's own item.
2. A walk in one direction never shows such an item twice.
3. If the source doesn't change, the joined pages are everything, sorted and filtered, whichever way I walk.
4. A page is never too long, and it's short only if the source ran out, my budget did, or I finished its scan early.
5. A page never takes more fetches than my budget, counting one that comes back empty, and resuming a page that was cut short loses nothing.
6. A cursor that I turn into text comes back as the same cursor.
7. Unless I made the promise, no page says that it reached the source's end in the walk's direction until an answer has come back empty.

With several sources, rules 4 to 6 hold of them all together, and rule 7 of each one. So do these:

8. A walk in one direction never shows a key twice or out of order. It misses no item that stays in one source and keeps its key, if all its copies match.
9. If the sources don't change, the joined pages equal merging them, keeping each key's copy from the lowest-numbered source, and then filtering.
10. A walk moves past a key only when every source has ended or has answered as far as that key.
11. Unless I finish it early, a page moves past a row or reaches the end. So a budget smaller than the number of sources is refused before any request.
12. The order in which I answer a scan's requests makes no difference to its page, and one page never fetches a row twice from a source.
13. A list of one source gives the same requests and pages as that source does alone.

All of those hold with a ceiling (`batch_ceiling`) or without. So do these, with one source or several:

14. No request's limit is below the batch size (`batch_size`, or else `page_size + 1`), or above both that and the ceiling. With no ceiling, every request asks for the batch size.
15. If the sources don't change, a whole walk shows the same items with a ceiling as without.

These hold of what I copy from README.md and the demos:

16. With README.md's SQL and index for my database, a request gives the right rows, and its cost doesn't grow with the rows behind its cursor.
17. With the demo's way of reading a log, which hands over only whole lines, a walk and its polls show each matching line exactly once.
18. With README.md's order for floats, a walk and its polls show each matching item exactly once. NaN comes after every number, all NaNs tie, and so do the two zeros.

## Other rules
- Cursors move past the rows that the filter rejected, so a page's edge may be beyond its last item.
- If the filter's answer for an item changes during a walk, the one that counts is the one when the walk moves past the item. A match that doesn't fit on a page is fetched and judged again for the next.
- A scan's request spends one of the budget, whatever its limit, when its answer is accepted, so a caller that keeps retrying after refusals is never stopped. `pager.page` and `pager.merged_page` fail at the first refusal.
- Both edges of an empty source's page are `:outside`, so polling in either direction finds whatever is added.
- A scan that's finished before it has moved past a row has its cursor as both edges. If that's `:outside`, `previous()` or `next()` offers only the way on.
- A page's first request to each source asks for the batch size. With a ceiling above that, each later one asks for twice the limit of the last request, to any source, that was answered before it fell due, but for no more than the ceiling. So requests that fall due together have the same limit, in `merged_page` too. The size of an answer makes no difference, and a refused answer grows nothing.
- With the promise, a source has ended when it gives fewer rows than that request asked for.
- An answer may have more rows than the request's limit.
- Supplying rows to a scan that has no request, or for a source that has none, is the caller's bug, and panics. A source that the budget has left out has none.
- Two keys are the same if neither precedes the other, even if they're spelled differently. A cursor, or a request for more, then has the spelling of the copy that counts.
- If more sources are due than the budget has left, the lowest are still asked, though their answers can't move the walk.
- An item whose key changes during a walk may be missed, or seen again under its new key.
- A token's checksum has 32 bits, and covers the listing's name and the cursor.
