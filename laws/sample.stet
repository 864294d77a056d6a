// The sample listing that the laws are about: rows by falling rank and then by rising id. Each row
// says whether it passes the filter, which stands for any filter.

part of proved

pub data Row { rank: Int, id: Int, is_wanted: Bool, contents: Int }
pub type RowKey = (Descending<Int>, Ascending<Int>)

// What the user passes to `Pager.new`.
pub data Settings {
  page_size: Count,
  filter: Filter,
  batch_size: Count?,
  max_fetches: Count?,
  fills_answers: Bool,
  batch_ceiling: Count?,
}

pub type Filter = left_out | is_wanted

// What a walk has seen, and the cursor that it would go on from, unless it reached its last page.
pub data Walk { rows: List<Row>, onward: Cursor<RowKey>? }

fn key_of(row: Row) -> RowKey { (Descending(row.rank), Ascending(row.id)) }
fn is_wanted(row: Row) -> Bool { row.is_wanted }

fn pager_for(settings: Settings) -> Pager<Row, RowKey> {
  claim is_sample(result, settings.filter)
  claim result.fills_answers == settings.fills_answers

  Settings { page_size, filter, batch_size, max_fetches, fills_answers, batch_ceiling } = settings
  match filter {
    :left_out =>
      Pager(key_of, page_size, none, batch_size, max_fetches, fills_answers, batch_ceiling)
    :is_wanted =>
      Pager(key_of, page_size, is_wanted, batch_size, max_fetches, fills_answers, batch_ceiling)
  }
}

fn onward(page: Page<Row, RowKey>, direction: Direction) -> Cursor<RowKey>? {
  if direction is :forward { page.next() } else { page.previous() }
}
