// The text that an index lists an order under.
//
// For one field that's its value. With several, each value but the last is ended by two NULs, and a
// NUL inside it becomes a NUL and a 1. So values never run together, and the orders that share
// their leading values are next to each other. These texts are saved, so none of that can change.
import ./conditions { Condition, required_start, required_value }
import ./fields { Fields }
import ./orders { Order }

pub fn text_of(order: Order, fields: Fields) -> Text {
  value = order.value(fields.first)
  if fields.rest() is some(rest) { join(value, text_of(order, rest)) } else { value }
}

pub fn text_for(order: Order?, fields: Fields) -> Text? { text_of(try order, fields) }

// Some of an index's texts: just `text` if it's whole, or else all those that begin with it.
pub data Span { text: Text, is_whole: Bool }

pub fn Span.has(self, text: Str) -> Bool {
  if @is_whole { text == @text } else { text.starts_with(@text) }
}

// Returns the texts that are left by the `=` conditions on an index's leading fields, and by any
// `^=` on the field after those.
pub fn span_for(fields: Fields, wanted: [Condition]) -> Span {
  value = required_value(wanted, fields.first) else {
    start = required_start(wanted, fields.first) else ""
    return Span { text: if fields.size() == 1 { start } else { escape(start) }, is_whole: false }
  }

  rest = fields.rest() else return Span { text: value, is_whole: true }
  inner = span_for(rest, wanted)
  Span { ..inner, text: join(value, inner.text) }
}

fn join(value: Str, rest: Str) -> Text { "{escape(value)}\u{0}\u{0}{rest}" }

fn escape(value: Str) -> Text { value.replace("\u{0}", "\u{0}\u{1}") }

expect text_of(Order { id: 1, note: "a\u{0}" }, Fields(:note)) == "a\u{0}"

expect text_of(Order { id: 1, tram: "2\u{0}", note: "\u{0}" }, Fields(:tram, :status, :note))
  == "2\u{0}\u{1}\u{0}\u{0}\u{0}\u{0}\u{0}"

test "values never run together, whatever they hold" {
  pieces = ["", "a", "\u{0}", "\u{1}"]
  values = Set.of(pieces.flat_map(start => pieces.map(end => start + end))).keys()
  var texts = Set<Text>()
  for tram in values {
    for status in values {
      for note in values {
        expect texts.add(
          text_of(Order { id: 1, tram, status, note }, Fields(:tram, :status, :note))
        )
      }
    }
  }
}
