// Laws about pages and walks through several sources.

part of proved

// The two ways to get a page. A scan gets one answer for each number, which picks one of the
// requests that it shows, and is then finished. So it may be answered in any order, and stop early.
pub type MergedWay = page | scan(List<Size>)

// Gets one page, with a pager that's made from the user's settings.
pub fn get_merged_page(
  settings: Settings,
  way: MergedWay,
  direction: Direction,
  cursor: Cursor<RowKey>,
  edit sources: Sources,
) -> Page<Row, RowKey> {
  spec histories = old sources.histories
  proved require keeps_promise(settings.fills_answers, sources.caps)
  proved require can_ask_all(settings, sources.histories.size)

  // Sources that answer correctly are never refused.
  claim succeeds
  claim identical(sources.histories, histories) and identical(sources.caps, old sources.caps)

  // The page is in order, and has only matches from ahead of the cursor, each in a copy that may
  // count. Its edges lead to none of them, and its way back leads to all that's behind the cursor.
  // An item that has to be seen is on the page or further on.
  claim if succeeds {
    asks_only_sources(histories.size)
      and is_sound(settings.filter, direction, cursor, result)
      and (every row in result.items { may_count(histories, row) })
      and misses_nothing(settings.filter, direction, cursor, histories, result)
  }

  // It moves past a row or reaches the end, unless the user stops its scan before it could have
  // heard from every source.
  claim if succeeds and hears_all(way, histories.size) {
    asks_only_sources(histories.size) and moves_on(direction, cursor, histories, result)
  }

  pager = pager_for(settings)
  match way {
    :page => call_merged_page(pager, settings.filter, direction, cursor, edit sources)
    :scan(picks) => run_merged_scan(pager, settings.filter, picks, direction, cursor, edit sources)
  }
}

// Walks from a cursor, and gets a page in each of these ways. So it may stop at any page. The rows
// are in the order that it came to them.
pub fn merged_walk(
  settings: Settings,
  ways: [MergedWay],
  direction: Direction,
  origin: Cursor<RowKey>,
  edit sources: Sources,
) -> Walk {
  spec histories = old sources.histories
  spec filter = settings.filter
  proved require keeps_promise(settings.fills_answers, sources.caps)
  proved require can_ask_all(settings, sources.histories.size)
  claim succeeds

  // No key is seen twice, or out of order.
  claim if succeeds { is_ordered(direction, result.rows) }

  // Nothing is seen that doesn't belong, or that going on could show again.
  claim if succeeds {
    every row in result.rows {
      filter.keeps(row)
        and may_count(histories, row)
        and is_between(origin, result.onward, direction, key_of(row))
    }
  }

  // An item that stays in one source, and whose copies match, has been seen or is still to come.
  claim if succeeds {
    every key: RowKey {
      if must_be_seen(filter, histories, key) and is_ahead(origin, direction, key) {
        has_match(filter, result.rows, key) or leads_to(result.onward, direction, key)
      }
    }
  }

  // If no source changes, it has seen just the first copies that match, as far as it went. So a
  // whole walk shows the same items with a ceiling as without.
  claim if succeeds and are_unchanging(histories) {
    every row: Row {
      result.rows.has(row)
        == (is_first_copy(histories, row)
          and filter.keeps(row)
          and is_between(origin, result.onward, direction, key_of(row)))
    }
  }

  var seen = List<Row>(), next: Cursor<RowKey>? = origin
  for way in ways {
    // What has been seen is in order and behind the cursor, so no later page can repeat it.
    invariant identical(sources.histories, histories) and identical(sources.caps, old sources.caps)
    invariant is_ordered(direction, seen)
    invariant every row in seen {
      filter.keeps(row)
        and may_count(histories, row)
        and is_between(origin, next, direction, key_of(row))
    }

    invariant every key: RowKey {
      if leads_to(next, direction, key) { is_ahead(origin, direction, key) }
    }

    // No page skips an item that has to be seen.
    invariant every key: RowKey {
      if must_be_seen(filter, histories, key) and is_ahead(origin, direction, key) {
        has_match(filter, seen, key) or leads_to(next, direction, key)
      }
    }

    cursor = next else break
    page = get_merged_page(settings, way, direction, cursor, edit sources)
    in_walk_order = if direction is :forward { copy page.items } else { page.items.reversed() }
    seen.extend(in_walk_order)
    next = onward(page, direction)
  }

  proof first_copies_count(filter, histories)
  Walk { rows: seen, onward: next }
}

// Gets one page from any answers at all, right or wrong, and counts its fetches.
pub fn spend_merged_budget(
  settings: Settings,
  way: MergedWay,
  direction: Direction,
  cursor: Cursor<RowKey>,
  source_count: Size,
  answers: [List<Row>],
  edit fetches: Size,
) -> Page<Row, RowKey> {
  proved require fetches == 0

  // The sources together get no more fetches than the user's budget.
  claim if settings.max_fetches is some(budget) { fetches <= budget }

  // A budget is refused just when it's smaller than the number of sources, and before any fetch.
  claim if can_ask_all(settings, source_count) {
    never fails BudgetTooSmall
  } else {
    fails BudgetTooSmall and fetches == 0
  }

  // A page is never too long, and it's only short at the end, or if it was cut short.
  claim if succeeds { result.items.size <= settings.page_size }
  claim if succeeds {
    result.is_cut_short
      == (result.items.size < settings.page_size and onward(result, direction) is not none)
  }

  // It's only cut short once the whole budget is spent, or if the user stops its scan.
  claim if succeeds and result.is_cut_short {
    settings.max_fetches == fetches or (way is :scan(picks) and picks.size == fetches)
  }

  pager = pager_for(settings)
  match way {
    :page => {
      page = pager.merged_page(
        direction,
        cursor,
        source_count,
        (_, _) => next_answer(answers, edit fetches),
      )
      prove fetches == call_merged_fetch.calls.size
      page
    }
    :scan(picks) => {
      var scan = pager.merged_scan(direction, cursor, source_count)
      for count, pick in picks {
        invariant if settings.max_fetches is some(budget) {
          scan.merged.fetches_left == budget - count
        }

        requests = scan.requests()
        if requests.is_empty() { break }
        scan.supply(requests[pick % requests.size].source, next_answer(answers, edit fetches))
      }

      scan.finish()
    }
  }
}

// The other laws are about calls that return. These two rule out every panic in a scan's calls,
// whatever has been supplied before, but the one for a source that has no request.
pub fn start_safely(
  settings: Settings,
  direction: Direction,
  cursor: Cursor<RowKey>,
  source_count: Size,
) -> MergedScan<Row, RowKey> {
  claim never panics

  pager_for(settings).merged_scan(direction, cursor, source_count)
}

pub fn go_on_safely(edit scan: MergedScan<Row, RowKey>, source: Size, rows: List<Row>) {
  claim never panics except [supplied_unasked]

  _ = scan.requests()
  _ = (copy scan).finish()
  scan.supply(source, rows)
}
