// A whole walk through a sorted list, whose every cursor goes through a token.
import bytes { Anywhere, Bytes }
import keyset { Cursor, Direction, Pager, SortKey }

// Returns the ids on each page, with the pages in the order that the walk came to them.
pub fn ids_by_page<Item: Owned + Copy, K: SortKey + Bytes<Anywhere>>(
  pager: Pager<Item, K>,
  direction: Direction,
  sorted: [Item],
  key_of: fn(Item) -> K,
  id_of: fn(Item) -> Int,
) -> List<List<Int>> {
  var pages = List<List<Int>>(), onward: Cursor<K>? = Cursor<K>.outside
  while onward is some(cursor) {
    decoded = Cursor<K>.decode(cursor.encode("items"), "items")
    page = pager.page(direction, decoded, request => request.select(sorted, key_of))
    pages.push(page.items.map(id_of))
    onward = if direction is :forward { page.next() } else { page.previous() }
  }

  pages
}
