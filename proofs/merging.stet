// Lemmas for MergedScan. A program that relies on its claims proves them again for its own type of
// key, and with a text in the key, the prover needs these steps spelled out.

part of keyset

proof fn first_copies_stay<Item: Owned, K: SortKey>(
  pager: Pager<Item, K>,
  passed: [Item],
  answers: [Answer<Item, K>],
  answer: Answer<Item, K>,
) {
  require pager.are_first_copies(passed, answers)
  require every row in passed { not pager.has_key(answer.rows, pager.key_of(row)) }
  claim pager.are_first_copies(passed, answers + [answer])
}

proof fn no_row_is_skipped<Item: Owned, K: SortKey>(
  earlier: Scan<Item, K>,
  scan: Scan<Item, K>,
  answers: [Answer<Item, K>],
  next: Item,
) {
  spec pager = scan.pager
  spec direction = scan.direction

  require identical(earlier.pager, pager) and earlier.direction == direction
  require identical(scan.passed, earlier.passed + [next])
  require identical(scan.position(), just_past(pager.key_of(next), direction))
  require pager.skips_no_row(earlier.passed, answers, earlier.position(), direction)
  require every answer in answers {
    every row in answer.rows {
      if earlier.is_ahead(pager.key_of(row)) {
        not direction.meets_first(pager.key_of(row), pager.key_of(next))
      }
    }
  }

  claim pager.skips_no_row(scan.passed, answers, scan.position(), direction)

  // The keys that had been passed still are.
  prove every key: K {
    if pager.has_key(earlier.passed, key) { pager.has_key(scan.passed, key) }
  }
}
