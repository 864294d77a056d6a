// Sort keys. A key is a tuple of parts that each ascend or descend, so its type spells out the
// order, and a cursor for one order can't be used with another.

part of keyset

// A key that says where an item stands in its source. No two items may tie, so end a compound key
// with a part that's unique, such as an id.
pub trait SortKey: Owned + Copy {
  // Whether this key comes strictly before the other. It has to be a consistent order, as `<` is on
  // integers.
  precedes(self, other: Self) -> Bool uses nothing
}

// A part whose smallest value comes first. Asking for Key rules out floats, since NaN has no place
// in their order.
pub data Ascending<T: Ordered + Key + Owned + Copy> { value: T }

// A part whose largest value comes first.
pub data Descending<T: Ordered + Key + Owned + Copy> { value: T }

pub fn Ascending.new(take value: T) -> Ascending<T> { Ascending { value } }
pub fn Descending.new(take value: T) -> Descending<T> { Descending { value } }

pub Ascending<T> is SortKey {
  fn precedes(self, other: Self) -> Bool { @value < other.value }
}

pub Descending<T> is SortKey {
  fn precedes(self, other: Self) -> Bool { @value > other.value }
}

// A tuple is itself a key, so one with more than four parts is written by nesting.
type TwoParts<A, B> = (A, B)
type ThreeParts<A, B, C> = (A, B, C)
type FourParts<A, B, C, D> = (A, B, C, D)

pub TwoParts<A: SortKey, B: SortKey> is SortKey {
  fn precedes(self, other: Self) -> Bool { decide(self.0, other.0) else self.1.precedes(other.1) }
}

pub ThreeParts<A: SortKey, B: SortKey, C: SortKey> is SortKey {
  fn precedes(self, other: Self) -> Bool {
    decide(self.0, other.0) else decide(self.1, other.1) else self.2.precedes(other.2)
  }
}

pub FourParts<A: SortKey, B: SortKey, C: SortKey, D: SortKey> is SortKey {
  fn precedes(self, other: Self) -> Bool {
    decide(self.0, other.0)
      else decide(self.1, other.1)
      else decide(self.2, other.2)
      else self.3.precedes(other.3)
  }
}

// Returns whether a comes before b, or none if they tie and the next part has to decide.
fn decide<K: SortKey>(a: K, b: K) -> Bool? {
  if a.precedes(b) { true } else if b.precedes(a) { false } else { none }
}
