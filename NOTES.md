# Notes

## Open questions about the spec
- **What does a fetch budget count?** It's taken to be the requests for one page, and not the rows. There's no budget unless the user sets one.
- **Must cursors resist forgery?** The spec doesn't ask for that, so a token is neither signed nor secret.
- **What if the filter's answer for an item changes during a walk?** The item is judged once, as it is when the walk fetches it.

## Rules that must always hold
1. A walk in one direction never misses a matching item that stays present and keeps its key, whatever else comes and goes, including the cursor's own item.
2. A walk in one direction never shows such an item twice.
3. If the source doesn't change, the joined pages are everything, sorted and filtered, whichever way I walk.
4. A page is never too long, and it's short only if the source ran out or my budget did.
5. A page never takes more fetches than my budget, and resuming a page that was cut short loses nothing.
6. A cursor that I turn into text comes back as the same cursor.

## Other rules
- Cursors move past the rows that the filter rejected, so a page's edge may be beyond its last item.
- A full page never costs another fetch just to learn whether it's the last.
- Both edges of an empty source's page are `:outside`, so polling in either direction finds whatever is added.
- A scan that's finished before any fetch has its cursor as both edges. If that's `:outside`, each edge leads to the whole source, though `previous()` or `next()` offers only the way on.
- An answer may have more rows than the request's limit. A refused answer doesn't count against the budget.
- Supplying rows to a scan that has no request is the caller's bug, and panics.
- An item whose key changes during a walk may be missed, or seen again under its new key.
- A token's checksum has 32 bits, and covers the listing's name and the cursor. Types that are written alike, such as an Int and a Moment, are only told apart by the listing's name.
