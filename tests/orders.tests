// Items for the example tests in which one key's item may or may not match.
import ./numbers { NumberKey, key_of }

pub data Order { id: Int, is_paid: Bool }

pub fn by_id(order: Order) -> NumberKey { key_of(order.id) }
pub fn is_paid(order: Order) -> Bool { order.is_paid }
pub fn paid(id: Int) -> Order { Order { id, is_paid: true } }
pub fn refunded(id: Int) -> Order { Order { id, is_paid: false } }
