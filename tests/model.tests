// A table for the drawn walks. It uses neither the package's order nor its `select`.
import keyset { Direction, Request, SortKey }

// With so few values, parts often tie, and changes often hit the cursor's own row.
pub type Rank = Int where 0 <= it <= 2
pub type Id = Int where 0 <= it <= 11
pub type NameIndex = Int where 0 <= it <= 5

// These are in the order of their bytes.
pub const names: List<Text> = ["", "B", "a", "a\0", "b", "é"]

pub data Row { id: Id, rank: Rank, name: NameIndex, is_pinned: Bool, is_wanted: Bool }

// `put` inserts a row, or replaces the one that has its id.
pub type Change = put(Row) | delete(Id)

// One way to sort the rows. `place_of` is the model's order: a number that grows along the listing.
pub data Listing<K: SortKey> { key_of: fn(Row) -> K, place_of: fn(K) -> Int }

pub fn Listing.place(self, row: Row) -> Int { @place_of(@key_of(row)) }

pub fn Listing.sorted(self, table: [Row]) -> List<Row> { table.sorted_by(row => @place(row)) }

pub fn Listing.answer(self, table: [Row], request: Request<K>) -> List<Row> {
  sign = sign_of(request.direction)
  nearest = match request.bound {
    :unbounded => Int.min_value()
    :including(key) => sign * @place_of(key)
    :excluding(key) => sign * @place_of(key) + 1
  }

  rows = table.filter(row => sign * @place(row) >= nearest)
  copy rows.sorted_by(row => sign * @place(row)).first_items(request.limit)
}

fn sign_of(direction: Direction) -> Int {
  if direction is :forward { 1 } else { -1 }
}

// A ceiling may be below the batch size, or a few doublings above it.
pub type Ceiling = Int where 1 <= it <= 12

// The limit of a request that isn't a page's first to its source.
pub fn later_limit(first: Int, answered_last: Int, ceiling: Ceiling?) -> Int {
  if ceiling is some(most) and most > first { min(2 * answered_last, most) } else { first }
}

pub fn apply(edit table: List<Row>, change: Change) {
  match change {
    :put(row) => {
      table.retain(other => other.id != row.id)
      table.push(row)
    }
    :delete(id) => table.retain(other => other.id != id)
  }
}

pub fn table_of(rows: [Row]) -> List<Row> {
  var table = List<Row>()
  for row in rows { apply(edit table, :put(row)) }
  table
}
