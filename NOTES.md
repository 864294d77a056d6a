# Notes

## Open questions about the spec
- **What does a fetch budget count?** It's taken to be the requests for one page, and not the rows. There's no budget unless the user sets one, so a growing source with no matches can keep one call of `page` going. The alternative is a default budget.
- **Should a scan's refused answers count against the budget?** They don't, so a caller that keeps retrying a bad source is never stopped. If they did, a refusal would no longer leave the scan as it was. `pager.page` fails at the first one.
- **Should every tie be caught?** The spec promises a unique key, so only ties within one answer are. A tie between two answers loses a row with no warning. The alternative is for each request to overlap the last by a row.
- **Where should polling start, if a scan from `:outside` was finished before any fetch?** Both of its edges are `:outside`, so a poll shows the whole source as new. It knows no key, so any other edge could miss new items. The alternative is for such a page to have no edges.
- **Must cursors resist forgery?** The spec doesn't ask for that, so a token is neither signed nor secret. It may show the key of a row that the filter rejected. The alternative is to encrypt it with a key that the user supplies.
- **Should a token name its key's type?** Only the listing's name tells apart types that are written alike, so a `Decimal(2)` of 5.00 reads as a `Decimal(3)` of 0.500. Naming the type would void the tokens that are already in links.
- **What if the filter's answer for an item changes during a walk?** The answer that counts is the one when the walk moves past the item. A match that doesn't fit on a page is fetched and judged again for the next.

## Rules that must always hold
Rules 1 to 4 take it that the source answers correctly, however few rows each answer has, and that it keeps the promise of `fills_answers` if I made it.

1. A walk in one direction never misses a matching item that stays present and keeps its key, whatever else comes and goes, including the cursor's own item.
2. A walk in one direction never shows such an item twice.
3. If the source doesn't change, the joined pages are everything, sorted and filtered, whichever way I walk.
4. A page is never too long, and it's short only if the source ran out, my budget did, or I finished its scan early.
5. A page never takes more fetches than my budget, counting one that comes back empty, and resuming a page that was cut short loses nothing.
6. A cursor that I turn into text comes back as the same cursor.
7. Unless I made the promise, no page says that it reached the source's end in the walk's direction until an answer has come back empty.

## Other rules
- Cursors move past the rows that the filter rejected, so a page's edge may be beyond its last item.
- A full page never costs another fetch just to learn whether it's the last.
- Both edges of an empty source's page are `:outside`, so polling in either direction finds whatever is added.
- A scan that's finished before any fetch has its cursor as both edges. If that's `:outside`, `previous()` or `next()` offers only the way on.
- An answer may have more rows than the request's limit.
- Supplying rows to a scan that has no request is the caller's bug, and panics.
- An item whose key changes during a walk may be missed, or seen again under its new key.
- A token's checksum has 32 bits, and covers the listing's name and the cursor.
