// Laws about pages and walks through one source. The files under laws/ have the others, and all
// that the laws are built from. This module is only here for its proofs, and users can't import it.
import ./keyset {
  Answer, Ascending, BudgetTooSmall, Count, Cursor, Descending, Direction, Merge, MergedScan, Page,
  Pager, Passed, Request, Scan, SortKey, SourceRequest, call_fetch, call_merged_fetch,
  got_final_answer, supplied_unasked, were_answered,
}

// The other laws.
part laws/several_sources, laws/keys

// The listing and the sources that the laws are about, and the terms that they're stated in.
part laws/sample, laws/pretend_sources, laws/terms, laws/merge_terms

// Steps that only their proofs need.
part laws/proofs/pages, laws/proofs/merged_pages, laws/proofs/walks

// The two ways to get a page. The scan is finished early if it wants more than this many fetches.
pub type Way = page | scan(Size)

// Gets one page, with a pager that's made from the user's settings.
pub fn get_page(
  settings: Settings,
  way: Way,
  direction: Direction,
  cursor: Cursor<RowKey>,
  edit source: Source,
) -> Page<Row, RowKey> {
  spec states = old source.states
  proved require keeps_promise(settings.fills_answers, source.caps)

  // A source that answers correctly is never refused.
  claim succeeds
  claim identical(source.states, states) and identical(source.caps, old source.caps)

  // The page is in sort order, and has only matches that the source had, from ahead of the cursor.
  claim if succeeds { is_ordered(:forward, result.items) }
  claim if succeeds {
    every row in result.items {
      settings.filter.keeps(row)
        and was_in(states, row)
        and is_ahead(cursor, direction, key_of(row))
    }
  }

  // Neither edge leads to an item of the page's own, and no key can be reached both ways.
  claim if succeeds {
    every row in result.items {
      not is_ahead(result.end, :forward, key_of(row))
        and not is_ahead(result.start, :backward, key_of(row))
    }
  }

  claim if succeeds {
    every key: RowKey {
      not (leads_to(result.next(), :forward, key) and leads_to(result.previous(), :backward, key))
    }
  }

  // There's a way back unless the walk began outside, and it leads to all that's behind the cursor.
  claim if succeeds {
    (onward(result, direction.opposite()) is none) == (cursor is :outside)
  }

  claim if succeeds {
    every key: RowKey {
      is_ahead(cursor, direction, key)
        or leads_to(onward(result, direction.opposite()), direction.opposite(), key)
    }
  }

  // Even at an end of the source, an edge leads to whatever is added beyond it later.
  claim if succeeds {
    every key: RowKey {
      if is_beyond_all(states, cursor, :forward, key) { is_ahead(result.end, :forward, key) }
    }
  }

  claim if succeeds {
    every key: RowKey {
      if is_beyond_all(states, cursor, :backward, key) { is_ahead(result.start, :backward, key) }
    }
  }

  // The way on leads to nothing that was behind the cursor.
  claim if succeeds {
    every key: RowKey {
      if leads_to(onward(result, direction), direction, key) { is_ahead(cursor, direction, key) }
    }
  }

  // A match that stays is on the page or further on.
  claim if succeeds {
    every key: RowKey {
      if stays(settings.filter, states, key) and is_ahead(cursor, direction, key) {
        has_match(settings.filter, result.items, key)
          or leads_to(onward(result, direction), direction, key)
      }
    }
  }

  // The way on is past some row, unless the user stopped the scan before its first fetch.
  claim if succeeds and way != :scan(0) and onward(result, direction) is some(next) {
    any state in states {
      any row in state { is_between(cursor, next, direction, key_of(row)) }
    }
  }

  pager = pager_for(settings)
  match way {
    :page => call_page(pager, settings.filter, direction, cursor, edit source)
    :scan(most) => run_scan(pager, settings.filter, most, direction, cursor, edit source)
  }
}

// Gets one page from any answers at all, right or wrong, counts its fetches, and keeps the latest
// one's limit. This is apart from `get_page` because another proof can't build on one that counts
// calls.
pub fn spend_budget(
  settings: Settings,
  way: Way,
  direction: Direction,
  cursor: Cursor<RowKey>,
  answers: [List<Row>],
  edit fetches: Size,
  edit limit: Int,
) -> Page<Row, RowKey> {
  proved require fetches == 0

  // The source gets no more fetches than the user's budget.
  claim if settings.max_fetches is some(budget) { fetches <= budget }

  // With no ceiling, the limit is the batch size.
  claim if fetches > 0 { is_within_bounds(settings, limit) }

  // A page is never too long, and it's only short at the source's end, or if it was cut short.
  claim if succeeds { result.items.size <= settings.page_size }
  claim if succeeds {
    result.is_cut_short
      == (result.items.size < settings.page_size and onward(result, direction) is not none)
  }

  // Without the promise, it's at the source's end just when the latest answer was empty.
  claim if succeeds and not settings.fills_answers {
    (onward(result, direction) is none) == ends_short_of(1, answers, fetches)
  }

  // With it, that takes an answer short of its limit, which is enough if the page still has room.
  claim if succeeds and settings.fills_answers {
    if onward(result, direction) is none {
      ends_short_of(limit, answers, fetches)
    } else {
      not ends_short_of(limit, answers, fetches) or result.items.size == settings.page_size
    }
  }

  // It's only cut short once the whole budget is spent, or if the user stops its scan.
  claim if succeeds and result.is_cut_short {
    settings.max_fetches == fetches or way == :scan(fetches)
  }

  pager = pager_for(settings)
  match way {
    :page => {
      page = pager.page(direction, cursor, request => {
        limit = request.limit
        next_answer(answers, edit fetches)
      })

      prove fetches == call_fetch.calls.size
      page
    }
    :scan(most) => {
      var scan = pager.scan(direction, cursor)
      for count in 0..most {
        invariant if settings.max_fetches is some(budget) { scan.fetches_left == budget - count }

        // Only a final answer ends the scan, and one always does unless it overfills the page.
        invariant if scan.is_exhausted {
          has_ended(settings, answers, fetches, limit)
        } else {
          not has_ended(settings, answers, fetches, limit)
            or (settings.fills_answers and scan.is_full())
        }

        request = scan.request() else break
        limit = request.limit
        scan.supply(next_answer(answers, edit fetches))
      }

      scan.finish()
    }
  }
}

// The other laws are about calls that return. This one gets a page from any answers at all, and
// rules out every panic but the one for supplying a scan that has no request.
pub fn page_safely(
  settings: Settings,
  way: Way,
  direction: Direction,
  cursor: Cursor<RowKey>,
  edit answers: List<List<Row>>,
) -> Page<Row, RowKey> {
  claim never panics except [supplied_unasked]

  pager = pager_for(settings)
  match way {
    :page => pager.page(direction, cursor, _ => answers.pop() else [])
    :scan(most) => {
      var scan = pager.scan(direction, cursor)
      for _ in 0..most {
        if scan.request() is none { break }
        scan.supply(answers.pop() else [])
      }

      scan.finish()
    }
  }
}

// Walks from a cursor, and gets a page in each of these ways. So it may stop at any page. The rows
// are in the order that it came to them.
pub fn walk(
  settings: Settings,
  ways: [Way],
  direction: Direction,
  origin: Cursor<RowKey>,
  edit source: Source,
) -> Walk {
  spec states = old source.states
  proved require keeps_promise(settings.fills_answers, source.caps)
  claim succeeds
  claim identical(source.states, states)

  // No key is seen twice, or out of order.
  claim if succeeds { is_ordered(direction, result.rows) }

  // Nothing is seen that doesn't belong, or that going on could show again.
  claim if succeeds {
    every row in result.rows {
      settings.filter.keeps(row)
        and was_in(states, row)
        and is_ahead(origin, direction, key_of(row))
        and not leads_to(result.onward, direction, key_of(row))
    }
  }

  // A matching row that stays, and keeps its key, has been seen or is still to come.
  claim if succeeds {
    every key: RowKey {
      if stays(settings.filter, states, key) and is_ahead(origin, direction, key) {
        has_match(settings.filter, result.rows, key) or leads_to(result.onward, direction, key)
      }
    }
  }

  var seen = List<Row>(), next: Cursor<RowKey>? = origin
  for way in ways {
    // What has been seen is in order and behind the cursor, so no later page can repeat it.
    invariant is_ordered(direction, seen)
    invariant every row in seen {
      settings.filter.keeps(row)
        and was_in(states, row)
        and is_ahead(origin, direction, key_of(row))
        and not leads_to(next, direction, key_of(row))
    }

    invariant every key: RowKey {
      if leads_to(next, direction, key) { is_ahead(origin, direction, key) }
    }

    // No page skips a match that stays.
    invariant every key: RowKey {
      if stays(settings.filter, states, key) and is_ahead(origin, direction, key) {
        has_match(settings.filter, seen, key) or leads_to(next, direction, key)
      }
    }

    cursor = next else break
    page = get_page(settings, way, direction, cursor, edit source)
    in_walk_order = if direction is :forward { copy page.items } else { page.items.reversed() }
    seen.extend(in_walk_order)
    next = onward(page, direction)
  }

  Walk { rows: seen, onward: next }
}

// Walks a source that doesn't change. Here the rows are in sort order.
pub fn walk_unchanging(
  settings: Settings,
  ways: [Way],
  direction: Direction,
  origin: Cursor<RowKey>,
  rows: [Row],
  caps: [Count],
) -> Walk {
  proved require is_ordered(:forward, rows) and keeps_promise(settings.fills_answers, caps)
  claim succeeds

  // The joined pages are all the matches between the first cursor and where the walk stopped.
  claim if succeeds {
    result.rows == rows.filter(
      row => settings.filter.keeps(row)
        and is_between(origin, result.onward, direction, key_of(row))
    )
  }

  // So from end to end, they're everything that matches.
  claim if succeeds and origin is :outside and result.onward is none {
    result.rows == rows.filter(row => settings.filter.keeps(row))
  }

  var source = Source { states: [copy rows], caps: copy caps }
  var done = walk(settings, ways, direction, origin, edit source)
  if direction is :backward { done.rows.reverse() }
  spec wanted = rows.filter(
    row => settings.filter.keeps(row) and is_between(origin, done.onward, direction, key_of(row))
  )

  proof same_members_sorted(done.rows, wanted, (a, b) => sorts_before(key_of(a), key_of(b)))
  done
}

// On an unchanging source, a whole walk shows the same items with a ceiling as without. The two
// needn't get their pages in the same ways, or have their answers cut alike.
pub proof fn ceiling_changes_no_walk(
  settings: Settings,
  direction: Direction,
  origin: Cursor<RowKey>,
  rows: [Row],
  ways: [Way],
  caps: [Count],
  plain_ways: [Way],
  plain_caps: [Count],
) {
  spec no_ceiling = Settings { ..settings, batch_ceiling: none }

  require is_ordered(:forward, rows)
  require keeps_promise(settings.fills_answers, caps)
  require keeps_promise(settings.fills_answers, plain_caps)

  claim if walk_unchanging(settings, ways, direction, origin, rows, caps) returns grown
      and walk_unchanging(no_ceiling, plain_ways, direction, origin, rows, plain_caps) returns plain
      and grown.onward is none
      and plain.onward is none {
    grown.rows == plain.rows
  }
}

// On an unchanging source, any page and the walks each way from it add up to everything that
// matches. It returns none unless both walks reach their ends.
pub fn turn_around(
  settings: Settings,
  way: Way,
  direction: Direction,
  cursor: Cursor<RowKey>,
  ways: [Way],
  rows: [Row],
  page_caps: [Count],
  earlier_caps: [Count],
  later_caps: [Count],
) -> List<Row>? {
  proved require is_ordered(:forward, rows)
  proved require keeps_promise(settings.fills_answers, page_caps)
  proved require keeps_promise(settings.fills_answers, earlier_caps)
  proved require keeps_promise(settings.fills_answers, later_caps)
  claim succeeds
  claim if succeeds and result is some(all) {
    all == rows.filter(row => settings.filter.keeps(row))
  }

  var source = Source { states: [copy rows], caps: copy page_caps }
  page = get_page(settings, way, direction, cursor, edit source)
  earlier = try rest_of(settings, ways, :backward, page.previous(), rows, earlier_caps)
  later = try rest_of(settings, ways, :forward, page.next(), rows, later_caps)
  spec wanted = rows.filter(row => settings.filter.keeps(row))
  prove every row in page.items { rows.has(row) }
  prove is_ordered(:forward, earlier + page.items)
  all = earlier + page.items + later
  prove is_ordered(:forward, all)
  prove every row in wanted {
    stays(settings.filter, source.states, key_of(row)) and all.has(row)
  }

  proof same_members_sorted(all, wanted, (a, b) => sorts_before(key_of(a), key_of(b)))
  all
}

// On an unchanging source, a walk needs at most one page more than there are rows. This returns the
// cursor that it would go on from.
pub fn walk_far_enough(
  settings: Settings,
  ways: [Way],
  direction: Direction,
  origin: Cursor<RowKey>,
  rows: [Row],
  caps: [Count],
) -> Cursor<RowKey>? {
  proved require is_ordered(:forward, rows) and not ways.has(:scan(0))
  proved require keeps_promise(settings.fills_answers, caps)
  claim succeeds
  claim if succeeds and ways.size > rows.size { result is none }

  var source = Source { states: [copy rows], caps: copy caps }, cursor = origin
  for pages, way in ways {
    invariant pages + rows.count(row => is_ahead(cursor, direction, key_of(row))) <= rows.size

    cursor = try onward(get_page(settings, way, direction, cursor, edit source), direction)
  }

  cursor
}

// On an unchanging source, every walk comes to its last page, however small its budget.
pub fn walk_to_the_end(
  settings: Settings,
  direction: Direction,
  origin: Cursor<RowKey>,
  source: [Row],
  caps: [Count],
) {
  proved require is_ordered(:forward, source)
  claim succeeds
  claim terminates

  pager = pager_for(settings)
  var scan = pager.scan(direction, origin), fetches: Size = 0
  loop {
    invariant identical(scan.pager, pager) and scan.direction == direction
    decreases (work_left(scan, source), if scan.request() is none { 1 } else { 0 })

    if scan.request() is not none {
      answer_scan(edit scan, source, cap_at(caps, fetches))
      fetches += 1
    } else {
      page = scan.finish()
      cursor = onward(page, direction) else return
      scan = pager.scan(direction, cursor)
    }
  }
}
