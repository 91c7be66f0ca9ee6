// Finds the orders that have a value in a field.
import ./orders { Field, Order }
import ./records
import ./storage/store { View }

pub type Source = index | table

// Visits the matching orders by ascending id, and returns where it found them.
pub fn find<E>(view: View, field: Field, value: Str, visit: fn(Order) fails E) -> Source {
  // An index is read only if it's ready.
  claim before records.entries_under(_, indexed, _) {
    last records.progress(_, indexed) returned some(:ready)
  }

  if records.progress(view, field) is not some(:ready) {
    for order in records.all_orders(view) {
      if order.value(field) == value { visit(order) }
    }

    return :table
  }

  var table = records.all_orders(view)
  for (_, id) in records.entries_under(view, field, value) {
    table.skip_to(id)
    order = table.next() else panic("a ready index lists an order after the last one")
    if order.id != id or order.value(field) != value { panic("a ready index has a stale entry") }
    visit(order)
  }

  :index
}
