import keyset { Ascending, Descending, SortKey }
import ./model { AnyCase }

expect Ascending(1).precedes(Ascending(2)) and not Ascending(2).precedes(Ascending(2))
expect Descending("b").precedes(Descending("ab")) and not Descending("b").precedes(Descending("b"))
expect Descending(Int.max_value()).precedes(Descending(Int.min_value()))

test "a later part only breaks a tie" {
  noon = Moment.from_seconds(43_200)
  expect (Descending(noon + 1s), Ascending(9)).precedes((Descending(noon), Ascending(1)))
  expect (Descending(noon), Ascending(1)).precedes((Descending(noon), Ascending(9)))
}

// With so few values, parts often tie.
type Digit = Int where 0 <= it <= 2
data Row { a: Digit, b: Digit, c: Digit, d: Digit, e: Digit }

fn in_order<K: SortKey>(x: Row, y: Row, key_of: fn(Row) -> K) -> Bool {
  key_of(x).precedes(key_of(y))
}

test "a compound key sorts as a plain tuple does, with its descending parts negated" (
  x: Row,
  y: Row,
) {
  expect in_order(x, y, r => (Descending(r.a), Ascending(r.b))) == ((-x.a, x.b) < (-y.a, y.b))

  expect in_order(x, y, r => (Ascending(r.a), Descending(r.b), Descending(r.c)))
    == ((x.a, -x.b, -x.c) < (y.a, -y.b, -y.c))

  expect in_order(x, y, r => (Ascending(r.a), Descending(r.b), Ascending(r.c), Descending(r.d)))
    == ((x.a, -x.b, x.c, -x.d) < (y.a, -y.b, y.c, -y.d))

  expect in_order(x, y, r => {
    ((Descending(r.a), Ascending(r.b)), (Ascending(r.c), Descending(r.d), Ascending(r.e)))
  }) == ((-x.a, x.b, x.c, -x.d, x.e) < (-y.a, y.b, y.c, -y.d, y.e))
}

test "a part can have an order of the user's own, in which different values tie" {
  expect (AnyCase { name: "ann" }, Ascending(2)).precedes((AnyCase { name: "Bo" }, Ascending(1)))
  expect (AnyCase { name: "ann" }, Ascending(1)).precedes((AnyCase { name: "ANN" }, Ascending(2)))
  expect not (AnyCase { name: "ANN" }, Ascending(2)).precedes(
    (AnyCase { name: "ann" }, Ascending(1))
  )
}
