// What `find` (finding.stet) and `search` (searching.stet) share.
import ./conditions { Condition, are_met, meets_all }
import ./fields { Fields }
import ./orders { Order, OrderId }
import ./records { order_in }
import ./storage/model { Contents, Older, reads_agree }
import ./storage/store { View }

// What a query read to get its answer.
pub type Source = table | index(Fields)

// Visits the orders that meet every condition, by ascending id. It's inline so that each caller's
// claims can rely on its invariant.
pub inline fn read_table<E>(view: View, wanted: [Condition], visit: fn(Order) fails E) {
  for order in records.all_orders(view) {
    invariant every older: Older {
      contents = view.contents(older)
      identical(_rest.contents(older), contents)
        and if reads_agree(older) {
          has_given_none_ahead(_rest) and every id: OrderId {
            _rest.is_ahead(id) or not is_match(contents, wanted, id) or was_given(id)
          }
        }
    }

    if are_met(wanted, order) { give(order, visit) }
  }
}

// A claim can't name the calls of `visit`, so they all go through here.
pub fn give<E>(order: Order, visit: fn(Order) fails E) { visit(order) }

// Whether the table has the order, and it meets every condition.
pub spec fn is_match(contents: Contents, wanted: [Condition], id: OrderId) -> Bool {
  opaque
  order_in(contents, id) is some(order) and meets_all(order, wanted)
}

pub spec fn was_given(id: OrderId) -> Bool {
  any give(order, _) returned _ { order.id == id }
}

pub spec fn has_given_none_ahead(table: records.Orders) -> Bool {
  every give(order, _) returned _ {
    every id: OrderId { id > order.id or not table.is_ahead(id) }
  }
}
