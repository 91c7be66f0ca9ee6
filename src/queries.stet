// Finds the orders that have a value in a field.
import ./orders { Field, Order }
import ./records
import ./storage/store { View }

pub type Source = index | table

// Visits the matching orders by ascending id, and returns where it found them.
pub fn find<E>(view: View, field: Field, value: Str, visit: fn(Order) fails E) -> Source {
  if records.progress(view, field) is not some(:ready) {
    for order in records.all_orders(view) {
      if order.value(field) == value { visit(order) }
    }

    return :table
  }

  for (_, id) in records.entries_under(view, field, value) {
    order = records.order(view, id) else panic("a ready index lists an order that doesn't exist")
    if order.value(field) != value { panic("a ready index lists an order under another value") }
    visit(order)
  }

  :index
}
