// A table and settings for the drawn walks. The model uses neither the package's order nor its
// `select`.
import bytes { Bytes }
import keyset { Direction, Pager, Request, SortKey }

// With so few values, parts often tie, and changes often hit the cursor's own row.
pub type Rank = Int where 0 <= it <= 2
pub type Id = Int where 0 <= it <= 11
pub type NameIndex = Int where 0 <= it <= 5

// These are in the order of their bytes.
pub const names: List<Text> = ["", "B", "a", "a\0", "b", "é"]

pub fn index_of(name: Text) -> Int { names.find(name) else panic("no row has this name") }

// An order of the user's own, in which "B" and "b" are different values that tie.
pub data AnyCase is Bytes { name: Text }

pub AnyCase is SortKey {
  fn precedes(self, other: Self) -> Bool { @name.lower_ascii() < other.name.lower_ascii() }
}

pub data Row { id: Id, rank: Rank, name: NameIndex, is_pinned: Bool, is_wanted: Bool }

// `put` inserts a row, or replaces the one that has its id.
pub type Change = put(Row) | delete(Id)

// One way to sort the rows. `place_of` is the model's order: a number that grows along the listing.
pub data Listing<K: SortKey> { key_of: fn(Row) -> K, place_of: fn(K) -> Int }

pub fn Listing.place(self, row: Row) -> Int { @place_of(@key_of(row)) }

pub fn Listing.sorted(self, table: [Row]) -> List<Row> { table.sorted_by(row => @place(row)) }

pub fn Listing.answer(self, table: [Row], request: Request<K>) -> List<Row> {
  sign = sign_of(request.direction)
  nearest = match request.bound {
    :unbounded => Int.min_value()
    :including(key) => sign * @place_of(key)
    :excluding(key) => sign * @place_of(key) + 1
  }

  rows = table.filter(row => sign * @place(row) >= nearest)
  copy rows.sorted_by(row => sign * @place(row)).first_items(request.limit)
}

fn sign_of(direction: Direction) -> Int {
  if direction is :forward { 1 } else { -1 }
}

pub fn apply(edit table: List<Row>, change: Change) {
  match change {
    :put(row) => {
      table.retain(other => other.id != row.id)
      table.push(row)
    }
    :delete(id) => table.retain(other => other.id != id)
  }
}

pub fn table_of(rows: [Row]) -> List<Row> {
  var table = List<Row>()
  for row in rows { apply(edit table, :put(row)) }
  table
}

pub type Small = Int where 1 <= it <= 4
pub type Budget = Int where 1 <= it <= 9

// A ceiling may be below the batch size, or a few doublings above it.
pub type Ceiling = Int where 1 <= it <= 12

pub data Settings {
  page_size: Small,
  has_filter: Bool,
  batch_size: Small?,
  max_fetches: Budget?,
  fills_answers: Bool,
  batch_ceiling: Ceiling?,
  direction: Direction,

  // How many rows a source adds to each answer, beyond its limit.
  surplus: Small?,

  // The most rows in an answer, in rotation. A source that has promised to fill its answers has no
  // caps.
  caps: List<Small?>,
}

pub fn pager_for<K: SortKey>(listing: Listing<K>, settings: Settings) -> Pager<Row, K> {
  Settings { page_size, batch_size, max_fetches, fills_answers, batch_ceiling, .. } = settings
  if settings.has_filter {
    Pager(
      listing.key_of, page_size, is_wanted, batch_size, max_fetches, fills_answers, batch_ceiling,
    )
  } else {
    Pager(listing.key_of, page_size, none, batch_size, max_fetches, fills_answers, batch_ceiling)
  }
}

fn is_wanted(row: Row) -> Bool { row.is_wanted }

pub fn Settings.keeps(self, row: Row) -> Bool { row.is_wanted or not @has_filter }

pub fn Settings.first_limit(self) -> Int { @batch_size else (@page_size + 1) }

// The limit of a request that isn't a page's first to its source.
pub fn Settings.later_limit(self, answered_last: Int) -> Int {
  first = @first_limit()
  if @batch_ceiling is some(most) and most > first { min(2 * answered_last, most) } else { first }
}

// The most rows that a source gives for this limit. `turn` picks the cap.
pub fn Settings.answer_size(self, turn: Int, limit: Int) -> Int {
  most = limit + (@surplus else 0)
  if @fills_answers or @caps.is_empty() { return most }
  min(most, @caps[turn % @caps.size] else most)
}

// Whether an answer says that there are no rows beyond it.
pub fn Settings.is_final(self, answer: [Row], limit: Int) -> Bool {
  answer.is_empty() or (@fills_answers and answer.size < limit)
}
