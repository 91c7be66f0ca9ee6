// Finds the orders that have a value in a field.
import ./checking { Mismatch }
import ./conditions { Condition }
import ./fields { Fields }
import ./invariant { is_in_step }
import ./orders { Field, Order, OrderId }
import ./queries { Source, give, has_given_none_ahead, read_table, was_given }
import ./records { is_listed_in, order_in }
import ./storage/model { Older, reads_agree }
import ./storage/store { View }

// Visits the matching orders by ascending id, and returns where it found them. It stops with
// `Mismatch` at an index entry that the table doesn't bear out.
pub fn find<E>(view: View, field: Field, value: Str, visit: fn(Order) fails E) -> Source {
  // An index is read only if it's ready.
  claim before records.entries_under(_, indexed, _) {
    last records.progress(_, indexed) returned some(:ready)
  }

  // Whatever the index holds, it gives only the table's own orders that match, each once and by id.
  claim before give(order, _) { order.value(field) == value }
  claim before give(order, _) {
    every older: Older {
      if reads_agree(older) {
        order_in(view.contents(older), order.id) == order
          and every give(earlier, _) returned _ { earlier.id < order.id }
      }
    }
  }

  // It leaves none out.
  claim every older: Older {
    contents = view.contents(older)
    if succeeds and reads_agree(older) and is_in_step(contents) {
      every id: OrderId {
        order_in(contents, id)?.value(field) != value or was_given(id)
      }
    }
  }

  fields = Fields(field)
  if records.progress(view, fields) is not some(:ready) {
    read_table(view, [Condition { field, operator: :equals, value }], visit)
    return :table
  }

  var table = records.all_orders(view)
  for (_, id) in records.entries_under(view, fields, value) {
    invariant _rest.fields == fields
    invariant every older: Older {
      contents = view.contents(older)
      identical(_rest.contents(older), contents)
        and identical(table.contents(older), contents)
        and if reads_agree(older) {
          has_given_none_ahead(table) and every other: OrderId {
            _rest.is_ahead(value, other)
              or not is_listed_in(contents, fields, value, other)
              or was_given(other)
          }
        }
    }

    table.skip_to(id)
    order = table.next() else fail Mismatch { fields }
    if order.id != id or order.value(field) != value { fail Mismatch { fields } }
    give(order, visit)
  }

  :index(fields)
}
