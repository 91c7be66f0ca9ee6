// Finds the orders that meet several conditions.
import sorted
import ./checking { Mismatch }
import ./conditions { Condition, are_met, can_be_met, meets_all }
import ./entry_texts { Span, is_of_real_size, span_for, text_of }
import ./fields { Fields }
import ./invariant { is_exact, is_in_step, value_in }
import ./orders { Order, OrderId }
import ./planning
import ./queries { Source, give, has_given_none_ahead, read_table, was_given }
import ./records { is_listed_in, order_in }
import ./storage/checksums { checksum }
import ./storage/model { Contents, Older, reads_agree }
import ./storage/store { View }

// Visits the orders that meet every condition, by ascending id, and returns where it found them. It
// stops with `Mismatch` at an index entry that the table doesn't bear out.
pub fn search<E>(view: View, wanted: [Condition], visit: fn(Order) fails E) -> Source {
  // An index is read only if it's ready.
  claim before listings_in(_, fields, _) {
    last records.indexes(_) returned indexes
      and any index in indexes { index.fields == fields and index.progress is :ready }
  }

  // Whatever the index holds, it gives only the table's own orders that match, each once and by id.
  claim before give(order, _) { meets_all(order, wanted) }
  claim before give(order, _) {
    every older: Older {
      if reads_agree(older) {
        order_in(view.contents(older), order.id) == order
          and every give(earlier, _) returned _ { earlier.id < order.id }
      }
    }
  }

  // It leaves none out.
  claim every older: Older {
    contents = view.contents(older)
    if succeeds and reads_agree(older) and is_in_step(contents) {
      every id: OrderId {
        not is_indexable_match(contents, wanted, id) or was_given(id)
      }
    }
  }

  fields = planning.choose(records.indexes(view), wanted) else {
    read_table(view, wanted, visit)
    return :table
  }

  read_index(view, fields, wanted, visit)
  :index(fields)
}

// A match whose fields are short enough to be joined into an index's text.
spec fn is_indexable_match(contents: Contents, wanted: [Condition], id: OrderId) -> Bool {
  opaque
  order_in(contents, id) is some(order) and meets_all(order, wanted) and is_of_real_size(order)
}

inline fn read_index<E>(view: View, fields: Fields, wanted: [Condition], visit: fn(Order) fails E) {
  listings = candidates(view, fields, wanted)
  var table = records.all_orders(view)
  for at, listing in listings {
    invariant every older: Older {
      contents = view.contents(older)
      identical(table.contents(older), contents)
        and if reads_agree(older) {
          has_given_none_ahead(table) and every done in 0..at {
            not is_indexable_match(contents, wanted, listings[done].id)
              or was_given(listings[done].id)
          }
        }
    }

    // An order with two entries has a wrong one, so it isn't given out for the other.
    if listings.get(at + 1)?.id == listing.id { fail Mismatch { fields } }
    table.skip_to(listing.id)
    order = table.next() else fail Mismatch { fields }
    if order.id != listing.id or checksum(text_of(order, fields)) != listing.checksum {
      fail Mismatch { fields }
    }

    if are_met(wanted, order) { give(order, visit) }
  }
}

// An index entry. It has just a checksum of its text, which can be most of an order.
data Listing { id: OrderId, checksum: u32 }

spec fn has_id(listings: [Listing], id: OrderId) -> Bool {
  any listing in listings { listing.id == id }
}

// Returns the entries that the conditions select.
fn candidates(view: View, fields: Fields, wanted: [Condition]) -> List<Listing> {
  claim every older: Older {
    contents = view.contents(older)
    if succeeds and reads_agree(older) and is_exact(contents, fields) {
      every id: OrderId {
        not is_indexable_match(contents, wanted, id) or has_id(result, id)
      }
    }
  }

  if not can_be_met(wanted) { return [] }
  span = span_for(fields, wanted)
  prove every older: Older {
    contents = view.contents(older)
    every id: OrderId {
      if is_exact(contents, fields) and is_indexable_match(contents, wanted, id) {
        value_in(contents, fields, id) is some(text)
          and span.covers(text)
          and is_listed_in(contents, fields, text, id)
      }
    }
  }

  listings_in(view, fields, span)
}

// Returns the span's entries by id, though the index has them by text.
fn listings_in(view: View, fields: Fields, span: Span) -> List<Listing> {
  claim every older: Older {
    if succeeds and reads_agree(older) {
      every text: Text {
        every id: OrderId {
          if span.covers(text) and is_listed_in(view.contents(older), fields, text, id) {
            has_id(result, id)
          }
        }
      }
    }
  }

  var entries = if span.is_whole {
    records.entries_under(view, fields, span.text)
  } else {
    records.entries_from(view, fields, span.text)
  }

  var listings = List<Listing>()
  while entries.next() is some((text, id)) and span.has(text) {
    invariant entries.fields == fields
    invariant every other: Text {
      every number: OrderId { not entries.is_ahead(other, number) or other >= span.text }
    }

    invariant every older: Older {
      contents = view.contents(older)
      identical(entries.contents(older), contents)
        and if reads_agree(older) {
          every other: Text {
            every number: OrderId {
              if span.covers(other) and is_listed_in(contents, fields, other, number) {
                entries.is_ahead(other, number) or has_id(listings, number)
              }
            }
          }
        }
    }

    listings.push(Listing { id, checksum: checksum(text) })
  }

  sorted.sort_unstable(edit listings, (a, b) => a.id < b.id)  // This needs no second list.
  listings
}
