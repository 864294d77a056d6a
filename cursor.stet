// Cursors, and the pages that lie between them.

part of keyset

// A gap in the sort order, from which a walk can go either way. It holds a key and not an item or
// an offset, so it keeps its place whatever is inserted or deleted.
//
// From `:outside`, a forward walk begins at the first item, and a backward walk at the last.
pub type Cursor<K: SortKey> = outside | before(K) | after(K)

// Returns where the keys that lie ahead of this cursor begin.
fn Cursor.bound(self, direction: Direction) -> Bound<K> {
  match (self, direction) {
    (:outside, _) => :unbounded
    (:before(key), :forward) | (:after(key), :backward) => :including(key)
    (:after(key), :forward) | (:before(key), :backward) => :excluding(key)
  }
}

// Returns the gap that a walk is in when it has just passed a key.
fn just_past<K: SortKey>(take key: K, direction: Direction) -> Cursor<K> {
  match direction {
    :forward => :after(key)
    :backward => :before(key)
  }
}

pub data Page<Item: Owned, K: SortKey> {
  // These are in sort order, whichever way the walk went.
  items: List<Item>,

  // The page's edges. Go backward from `start` or forward from `end`. Even at an end of the source,
  // they lead to whatever is added there later.
  start: Cursor<K>,
  end: Cursor<K>,

  // Whether the page is known to be at that end of the source. If it's not known, the page beyond
  // may still turn out to be empty.
  is_first: Bool,
  is_last: Bool,

  // Whether the scan stopped before it had filled the page or reached the source's end. The page
  // may even be empty, and its edge resumes the scan.
  is_cut_short: Bool,
}

// Returns the cursor to go forward from, or none if this is the last page.
pub fn Page.next(self) -> Cursor<K>? {
  if @is_last { none } else { @end }
}

// Returns the cursor to go backward from, or none if this is the first page.
pub fn Page.previous(self) -> Cursor<K>? {
  if @is_first { none } else { @start }
}
