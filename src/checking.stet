// Compares an index with the table. It shares none of the build's rules, so it catches their slips.
import system
import ./invariant { is_exact, value_in }
import ./entry_texts { text_of }
import ./fields { Fields }
import ./orders { OrderId }
import ./records { is_listed_in }
import ./storage/model { Older, reads_agree }
import ./storage/store { View }

pub data Mismatch { fields: Fields }

pub Mismatch is Shown {
  fn text(self) -> LogLine {
    "the index on {system.unquoted_line(@fields.text())} doesn't match the table"
  }
}

// Whether the index lists every order under its value, and lists nothing else.
pub fn matches_table(view: View, fields: Fields) -> Bool {
  claim every older: Older {
    if succeeds and reads_agree(older) { result == is_exact(view.contents(older), fields) }
  }

  var unlisted = Map<OrderId, Text>()
  for order in records.all_orders(view) {
    invariant every older: Older {
      contents = view.contents(older)
      identical(_rest.contents(older), contents)
        and if reads_agree(older) {
          every id: OrderId {
            unlisted.get(id)
              == if _rest.is_ahead(id) { none } else { value_in(contents, fields, id) }
          }
        }
    }

    unlisted[order.id] = text_of(order, fields)
  }

  for (value, id) in records.all_entries(view, fields) {
    invariant _rest.fields == fields
    invariant every older: Older {
      contents = view.contents(older)
      identical(_rest.contents(older), contents)
        and if reads_agree(older) {
          (every other: OrderId {
            match value_in(contents, fields, other) {
              some(text) => unlisted.get(other)
                == if _rest.is_ahead(text, other)
                    or not is_listed_in(contents, fields, text, other) {
                      some(text)
                    } else {
                      none
                    }
              none => not unlisted.has(other)
            }
          })
            and every other: OrderId {
              every text: Text {
                if is_listed_in(contents, fields, text, other) and not _rest.is_ahead(text, other) {
                  value_in(contents, fields, other) == text
                }
              }
            }
        }
    }

    if unlisted.swap_remove(id) != value { return false }
  }

  prove every older: Older {
    contents = view.contents(older)
    if reads_agree(older) {
      (every id, text in unlisted {
        value_in(contents, fields, id) == text and not is_listed_in(contents, fields, text, id)
      })
        and every id: OrderId {
          every text: Text {
            unlisted.get(id) == text
              or is_listed_in(contents, fields, text, id)
                == (value_in(contents, fields, id) == text)
          }
        }
    }
  }

  unlisted.is_empty()
}
