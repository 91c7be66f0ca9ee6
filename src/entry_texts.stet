// The text that an index lists an order under.
//
// For one field that's its value. With several, each value but the last is ended by two NULs, and a
// NUL inside it becomes a NUL and a 1. So values never run together, and the orders that share
// their leading values are next to each other. These texts are saved, so none of that can change.
import ./fields { Fields }
import ./orders { Order }

pub fn text_of(order: Order, fields: Fields) -> Text {
  value = order.value(fields.first)
  if fields.rest() is some(rest) { join(value, text_of(order, rest)) } else { value }
}

pub fn text_for(order: Order?, fields: Fields) -> Text? { text_of(try order, fields) }

fn join(value: Str, rest: Str) -> Text { "{escape(value)}\u{0}\u{0}{rest}" }

fn escape(value: Str) -> Text { value.replace("\u{0}", "\u{0}\u{1}") }

expect text_of(Order { id: 1, note: "a\u{0}" }, Fields(:note)) == "a\u{0}"

expect text_of(Order { id: 1, tram: "2\u{0}", note: "\u{0}" }, Fields(:tram, :status, :note))
  == "2\u{0}\u{1}\u{0}\u{0}\u{0}\u{0}\u{0}"

test "values never run together, whatever they hold" {
  pieces = ["", "a", "\u{0}", "\u{1}"]
  values = Set.of(pieces.flat_map(start => pieces.map(end => start + end))).keys()
  var texts = Set<Text>()
  for tram in values {
    for status in values {
      for note in values {
        expect texts.add(
          text_of(Order { id: 1, tram, status, note }, Fields(:tram, :status, :note))
        )
      }
    }
  }
}
