// Laws about keys and tokens.

part of proved

// A cursor comes back from its token.
pub proof fn token_reads_back(cursor: Cursor<RowKey>, listing: Str) {
  claim Cursor<RowKey>.decode(cursor.encode(listing), listing) == cursor
}

// In a longer key, the first part that differs decides, in its own direction.
pub type ThreePartKey = (Ascending<Text>, Descending<Int>, Ascending<Int>)
pub type FourPartKey = (Descending<Int>, Descending<Text>, Ascending<Int>, Descending<Int>)

pub proof fn three_parts_sort_in_turn(a: ThreePartKey, b: ThreePartKey) {
  claim a.precedes(b)
    == if a.0 != b.0 {
      a.0.value < b.0.value
    } else if a.1 != b.1 {
      a.1.value > b.1.value
    } else {
      a.2.value < b.2.value
    }
}

pub proof fn four_parts_sort_in_turn(a: FourPartKey, b: FourPartKey) {
  claim a.precedes(b)
    == if a.0 != b.0 {
      a.0.value > b.0.value
    } else if a.1 != b.1 {
      a.1.value > b.1.value
    } else if a.2 != b.2 {
      a.2.value < b.2.value
    } else {
      a.3.value > b.3.value
    }
}

pub proof fn longer_tokens_read_back(
  three: Cursor<ThreePartKey>,
  four: Cursor<FourPartKey>,
  listing: Str,
) {
  claim Cursor<ThreePartKey>.decode(three.encode(listing), listing) == three
  claim Cursor<FourPartKey>.decode(four.encode(listing), listing) == four
}
