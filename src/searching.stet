// Finds the orders that meet several conditions.
import ./conditions { Condition, are_met }
import ./orders { Order }
import ./records
import ./storage/store { View }

// Visits the orders that meet every condition, by ascending id.
pub fn search<E>(view: View, wanted: [Condition], visit: fn(Order) fails E) {
  for order in records.all_orders(view) {
    if are_met(wanted, order) { visit(order) }
  }
}
