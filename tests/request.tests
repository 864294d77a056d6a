import keyset { Ascending, Bound, Descending, Direction, Request }

fn select(direction: Direction, bound: Bound<Ascending<Int>>, limit: Int) -> List<Int> {
  Request { direction, bound, limit }.select([10, 20, 30, 40], n => Ascending(n))
}

test select {
  :forward, :unbounded, 3                               => [10, 20, 30]
  :forward, :including(Ascending(20)), 2                => [20, 30]
  :forward, :excluding(Ascending(20)), 9                => [30, 40]
  :forward, :including(Ascending(25)), 1                => [30]
  :forward, :excluding(Ascending(40)), 1                => []
  :backward, :unbounded, 3                              => [40, 30, 20]
  :backward, :including(Ascending(30)), 2               => [30, 20]
  :backward, :excluding(Ascending(30)), Int.max_value() => [20, 10]
  :backward, :excluding(Ascending(25)), 1               => [20]
  :backward, :excluding(Ascending(10)), 1               => []
}

test "a request's direction is relative to the sort order, and not to the values" {
  request = Request<Descending<Int>> {
    direction: :forward,
    bound: :excluding(Descending(30)),
    limit: 9,
  }

  expect request.select([40, 30, 20, 10], n => Descending(n)) == [20, 10]
}
