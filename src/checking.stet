// Compares an index with the table. It shares none of the build's rules, so it catches their slips.
import ./orders { Field, OrderId }
import ./records
import ./storage/store { View }

pub data Mismatch { field: Field }

pub Mismatch is Shown {
  fn text(self) -> LogLine { "the index on {@field.name} doesn't match the table" }
}

// Whether the index lists every order under its value, and lists nothing else.
pub fn matches_table(view: View, field: Field) -> Bool {
  var unlisted = Map<OrderId, Text>()
  for order in records.all_orders(view) { unlisted[order.id] = order.value(field) }
  for (value, id) in records.all_entries(view, field) {
    if unlisted.swap_remove(id) != value { return false }
  }

  unlisted.is_empty()
}
