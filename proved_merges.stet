// Laws about pages and walks through several sources, for the same sample listing.

part of proved

// The two ways to get a page. A scan gets one answer for each number, which picks one of the
// requests that it shows, and is then finished. So it may be answered in any order, and stop early.
pub type MergedWay = page | scan(List<Size>)

// Gets one page from any answers at all, right or wrong, and counts its fetches.
pub fn spend_merged_budget(
  settings: Settings,
  way: MergedWay,
  direction: Direction,
  cursor: Cursor<RowKey>,
  source_count: Size,
  answers: [List<Row>],
  edit fetches: Size,
) -> Page<Row, RowKey> {
  proved require fetches == 0

  // The sources together get no more fetches than the user's budget.
  claim if settings.max_fetches is some(budget) { fetches <= budget }

  // A budget is refused just when it's smaller than the number of sources, and before any fetch.
  claim if can_ask_all(settings, source_count) {
    never fails BudgetTooSmall
  } else {
    fails BudgetTooSmall and fetches == 0
  }

  // A page is never too long, and it's only short at the end, or if it was cut short.
  claim if succeeds { result.items.size <= settings.page_size }
  claim if succeeds {
    result.is_cut_short
      == (result.items.size < settings.page_size and onward(result, direction) is not none)
  }

  // It's only cut short once the whole budget is spent, or if the user stops its scan.
  claim if succeeds and result.is_cut_short {
    settings.max_fetches == fetches or (way is :scan(picks) and picks.size == fetches)
  }

  pager = pager_for(settings)
  match way {
    :page => {
      page = pager.merged_page(
        direction,
        cursor,
        source_count,
        (_, _) => next_answer(answers, edit fetches),
      )
      prove fetches == ask.calls.size
      page
    }
    :scan(picks) => {
      var scan = pager.merged_scan(direction, cursor, source_count)
      for count, pick in picks {
        invariant identical(scan.merged.pager, pager) and scan.merged.direction == direction
        invariant fetches == count and scan.can_move()
        invariant if settings.max_fetches is some(budget) {
          scan.merged.fetches_left == budget - count
        }

        requests = scan.requests()
        if requests.is_empty() { break }
        scan.supply(requests[pick % requests.size].source, next_answer(answers, edit fetches))
      }

      scan.finish()
    }
  }
}

// The other laws are about calls that return. These two rule out every panic in a scan's calls,
// whatever has been supplied before, but the one for a source that has no request.
pub fn start_safely(
  settings: Settings,
  direction: Direction,
  cursor: Cursor<RowKey>,
  source_count: Size,
) -> MergedScan<Row, RowKey> {
  claim never panics

  pager_for(settings).merged_scan(direction, cursor, source_count)
}

pub fn go_on_safely(edit scan: MergedScan<Row, RowKey>, source: Size, rows: List<Row>) {
  claim never panics except [supplied_unasked]

  _ = scan.requests()
  _ = (copy scan).finish()
  scan.supply(source, rows)
}

spec fn can_ask_all(settings: Settings, source_count: Int) -> Bool {
  if settings.max_fetches is some(budget) { budget >= source_count }
}
