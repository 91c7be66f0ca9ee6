// Finds the orders that meet several conditions.
import ./checking { Mismatch }
import ./conditions { Condition, are_met, can_be_met }
import ./entry_texts { Span, span_for, text_of }
import ./fields { Fields }
import ./orders { Order, OrderId }
import ./planning
import ./records
import ./storage/checksums { checksum }
import ./storage/store { View }

// Visits the orders that meet every condition, by ascending id. Returns the index that it read, or
// none for the table. It stops with `Mismatch` at an index entry that the table doesn't bear out.
pub fn search<E>(view: View, wanted: [Condition], visit: fn(Order) fails E) -> Fields? {
  chosen = planning.choose(records.indexes(view), wanted)
  match chosen {
    some(fields) => if can_be_met(wanted) { read_index(view, fields, wanted, visit) }
    none => read_table(view, wanted, visit)
  }

  chosen
}

fn read_table<E>(view: View, wanted: [Condition], visit: fn(Order) fails E) {
  for order in records.all_orders(view) {
    if are_met(wanted, order) { visit(order) }
  }
}

fn read_index<E>(view: View, fields: Fields, wanted: [Condition], visit: fn(Order) fails E) {
  var table = records.all_orders(view)
  listings = listings_in(view, fields, span_for(fields, wanted))
  for at, listing in listings {
    // An order with two entries has a wrong one, so it isn't given out for the other.
    if listings.get(at + 1)?.id == listing.id { fail Mismatch { fields } }
    table.skip_to(listing.id)
    order = table.next() else fail Mismatch { fields }
    if order.id != listing.id or checksum(text_of(order, fields)) != listing.checksum {
      fail Mismatch { fields }
    }

    if are_met(wanted, order) { visit(order) }
  }
}

// An index entry. It has just a checksum of its text, which can be most of an order.
data Listing { id: OrderId, checksum: u32 }

// Returns the span's entries by id, though the index has them by text.
fn listings_in(view: View, fields: Fields, span: Span) -> List<Listing> {
  var entries = if span.is_whole {
    records.entries_under(view, fields, span.text)
  } else {
    records.entries_from(view, fields, span.text)
  }

  var listings = List<Listing>()
  while entries.next() is some((text, id)) and span.has(text) {
    listings.push(Listing { id, checksum: checksum(text) })
  }

  listings.sort_by_int(listing => listing.id)
  listings
}
