// Lemmas for MergedScan. A program that relies on its claims proves them again for its own type of
// key, and with a text in the key, the prover needs these steps spelled out. A lemma is proved for
// any order at all, so a step that needs a consistent one has to stay in merge.stet.

part of keyset

// What `MergedScan.supply` needs to know, once `hold` has added an accepted answer to the rows that
// were waiting in `scan`.
proof fn answer_is_held<Item: Owned, K: SortKey>(
  scan: MergedScan<Item, K>,
  answer: Answer<Item, K>,
  keys: [K],
  is_final: Bool,
  waiting: Heap<Fetched<Item, K>>,
) {
  spec merged = scan.merged
  spec pager = merged.pager
  spec direction = merged.direction

  require identical(merged.request(), some(answer.request))
  require keys.size == answer.rows.size
  require every at, row in answer.rows { identical(keys[at], pager.key_of(row)) }
  require is_final == pager.is_final_answer(answer.request, keys.size)
  require is_added(
    scan.waiting.items(),
    answer.source,
    answer.rows,
    keys,
    is_final,
    waiting.items(),
  )

  require every row in merged.passed { not pager.has_key(answer.rows, pager.key_of(row)) }

  // Each row that was passed is still its key's first copy.
  claim pager.are_first_copies(merged.passed, scan.answers + [answer])

  // This source will be asked for whatever its answer left out, and the others still will be.
  claim every key: K {
    if merged.is_ahead(key) {
      pager.spans(answer, key) or has_sequel_before(waiting, answer.source, key, direction)
    }
  }

  claim every other in 0..scan.source_count {
    every key: K {
      if has_sequel_before(scan.waiting, other, key, direction) {
        has_sequel_before(waiting, other, key, direction)
      }
    }
  }
}

proof fn no_row_is_skipped<Item: Owned, K: SortKey>(
  earlier: Scan<Item, K>,
  scan: Scan<Item, K>,
  answers: [Answer<Item, K>],
  next: Item,
) {
  spec pager = scan.pager
  spec direction = scan.direction

  require identical(earlier.pager, pager) and earlier.direction == direction
  require identical(scan.passed, earlier.passed + [next])
  require identical(scan.position(), just_past(pager.key_of(next), direction))
  require pager.skips_no_row(earlier.passed, answers, earlier.position(), direction)
  require every answer in answers {
    every row in answer.rows {
      if earlier.is_ahead(pager.key_of(row)) {
        not direction.meets_first(pager.key_of(row), pager.key_of(next))
      }
    }
  }

  claim pager.skips_no_row(scan.passed, answers, scan.position(), direction)

  // The keys that had been passed still are.
  prove every key: K {
    if pager.has_key(earlier.passed, key) { pager.has_key(scan.passed, key) }
  }
}
