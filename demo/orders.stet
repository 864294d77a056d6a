// A shop pages through its paid orders, newest first. Between pages it keeps only a token, as it
// would in a link.
import keyset { Ascending, Cursor, Descending, Page, Pager }

data Order { id: Int, placed: Moment, is_paid: Bool }

// Orders can be placed at the same moment, so the id breaks ties.
type OrderKey = (Descending<Moment>, Ascending<Int>)

fn newest_first(order: Order) -> OrderKey { (Descending(order.placed), Ascending(order.id)) }
fn is_paid(order: Order) -> Bool { order.is_paid }

fn placed_on(day: u16, id: Int, is_paid: Bool = true) -> Order {
  Order { id, placed: Moment.from_seconds(1_800_000_000) + 24h * Int(day), is_paid }
}

fn show(title: Str, page: Page<Order, OrderKey>) {
  Console.print("{title}: {page.items.map(order => order.id)}")
}

fn main() {
  // This list stands for a database's index, so it's kept in the key's order.
  var orders: List<Order> = [
    placed_on(4, id: 7),
    placed_on(3, id: 5, is_paid: false),
    placed_on(3, id: 6),
    placed_on(2, id: 2),
    placed_on(2, id: 3, is_paid: false),
    placed_on(2, id: 4),
    placed_on(1, id: 1),
  ]

  // A database only gives fewer rows than the limit when it has no more.
  pager = Pager(newest_first, page_size: 2, filter: is_paid, max_fetches: 10, fills_answers: true)
  first = pager.page(:forward, :outside, request => request.select(orders, newest_first))
  show("first page", first)
  next = first.next() else return
  token = next.encode("paid orders")
  Console.print("next link: /orders?after={token}")

  // Before the link is followed, the cursor's own order is deleted, and a new one comes in.
  orders.retain(order => order.id != 6)
  orders.insert(0, placed_on(5, id: 8))

  cursor = Cursor<OrderKey>.decode(token, "paid orders")
  second = pager.page(:forward, cursor, request => request.select(orders, newest_first))
  show("second page", second)

  previous = second.previous() else return
  show(
    "back again",
    pager.page(:backward, previous, request => request.select(orders, newest_first)),
  )
}
