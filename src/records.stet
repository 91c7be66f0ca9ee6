// How the depot's data is laid out in the store.
import bytes { Bytes }
import io
import ./orders { Order, OrderId }
import ./storage/checksums { Damaged }
import ./storage/entries { Key }
import ./storage/store { Cursor, Transaction, View }

// These numbers are saved in every key, so they can't change.
const order_space = 1  // id -> Order

// A record passed its checksum and still can't be read, as if a newer version had written it.
pub data UnknownRecord {}

pub UnknownRecord is Shown {
  fn text(self) -> LogLine { "the store has a record that this version can't read" }
}

fn decode<T: Bytes<bytes.Anywhere> + Owned>(saved: [u8]) -> T {
  bytes.try_decode<T>(saved) else fail UnknownRecord {}
}

fn order_key(id: Int) -> Key { Key { space: order_space, number: id } }

pub fn order(view: View, id: OrderId) -> Order? { decode<Order>(try view.get(order_key(id))) }

pub fn set_order(edit transaction: Transaction, id: OrderId, to: Order?) {
  match to {
    some(present) => transaction.put(order_key(id), bytes.encode(present))
    none => transaction.remove(order_key(id))
  }
}

// Reads orders by ascending id.
pub type Orders { cursor: Cursor }

pub Orders is Iterator {
  fn next(edit self) -> Order? fails UnknownRecord | Damaged | io.Error {
    decode<Order>((try @cursor.next()).1)
  }
}

pub fn all_orders(view: View) -> Orders {
  Orders { cursor: view.range(order_key(0), Key { space: order_space + 1 }) }
}
