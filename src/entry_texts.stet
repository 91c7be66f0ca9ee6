// The text that an index lists an order under.
//
// For one field that's its value. With several, each value but the last is ended by two NULs, and a
// NUL inside it becomes a NUL and a 1. So values never run together, and the orders that share
// their leading values are next to each other. These texts are saved, so none of that can change.
import ./conditions { Condition, meets_all, required_start, required_value }
import ./fields { Fields }
import ./orders { Field, Order }

pub fn text_of(order: Order, fields: Fields) -> Text {
  claim result == spelling(order, fields) and text_for(order, fields) == result

  value = order.value(fields.first)
  if fields.rest() is some(rest) { join(value, text_of(order, rest)) } else { value }
}

// Some of an index's texts: just `text` if it's whole, or else all those that begin with it.
pub data Span { text: Text, is_whole: Bool }

pub fn Span.has(self, text: Str) -> Bool {
  claim result == @covers(text)

  if @is_whole { text == @text } else { text.starts_with(@text) }
}

// Returns the texts that are left by the `=` conditions on an index's leading fields, and by any
// `^=` on the field after those.
pub fn span_for(fields: Fields, wanted: [Condition]) -> Span {
  // No order that meets the conditions is outside it.
  claim every order: Order {
    if meets_all(order, wanted) { result.covers(spelling(order, fields)) }
  }

  value = required_value(wanted, fields.first) else {
    start = required_start(wanted, fields.first) else ""
    prove every order: Order {
      if meets_all(order, wanted) {
        escaped(start).is_prefix_of(escaped(order.value(fields.first)))
      }
    } by {
      escaping_goes_by_parts(start, order.value(fields.first).bytes[start.size..])
    }

    return Span { text: if fields.size() == 1 { start } else { escape(start) }, is_whole: false }
  }

  rest = fields.rest() else return Span { text: value, is_whole: true }
  inner = span_for(rest, wanted)
  Span { ..inner, text: join(value, inner.text) }
}

fn join(value: Str, rest: Str) -> Text {
  claim result == joined(value, rest)

  "{escape(value)}\u{0}\u{0}{rest}"
}

fn escape(value: Str) -> Text {
  claim result == escaped(value) by { replacing_escapes(value) }

  value.replace("\u{0}", "\u{0}\u{1}")
}

// The rest is for claims. This is `text_of`, or none if that's too long for any program to hold.
pub spec fn text_for(order: Order, fields: Fields) -> Text? {
  opaque

  claim if result is some(text) { text.size <= Size.max_items() }
  claim if result is some(text) { text == spelling(order, fields) }
  claim if is_of_real_size(order) { result is not none }
  claim if fields.second is none { result == order.value(fields.first) }

  spelled = spelling(order, fields)
  if spelled.size <= Size.max_items() { spelled.utf8() } else { none }
}

// No field holds over a terabyte.
pub spec fn is_of_real_size(order: Order) -> Bool {
  every field: Field { order.value(field).size <= 1 << 40 }
}

pub spec fn spelling(order: Order, fields: Fields) -> [u8] {
  decreases fields.size()
  claim is_utf8(result) by {
    replacing_escapes(order.value(fields.first))
    utf8_replaced(order.value(fields.first), "\u{0}", "\u{0}\u{1}")
  }

  claim if is_of_real_size(order) { result.size <= fields.size() * (1 << 42) }

  value = order.value(fields.first).bytes
  if fields.rest() is some(rest) { joined(value, spelling(order, rest)) } else { value }
}

spec fn joined(value: [u8], rest: [u8]) -> [u8] { escaped(value) + [0, 0] + rest }

spec fn escaped(value: [u8]) -> [u8] {
  claim result.size <= 2 * value.size

  first = value.first() else return []
  (if first == 0 { [0, 1] } else { [first] }) + escaped(value[1..])
}

pub spec fn Span.covers(self, text: [u8]) -> Bool {
  if @is_whole { text == @text } else { @text.bytes.is_prefix_of(text) }
}

// A span's texts are next to each other in an index, and start at its own.
pub proof fn a_span_has_no_gaps(span: Span, between: [u8], covered: [u8]) {
  about span.covers(between), span.covers(covered)

  require span.covers(covered)

  claim not covered.less(span.text)
  claim if not between.less(span.text) and not covered.less(between) { span.covers(between) }
}

// Values never run together: two orders share a text only if they agree in each of the fields.
pub proof fn a_text_has_its_own_values(a: Order, b: Order, fields: Fields) {
  decreases fields.size()
  require spelling(a, fields) == spelling(b, fields)
  claim a.value(fields.first) == b.value(fields.first)
  claim if fields.second is some(field) { a.value(field) == b.value(field) }
  claim if fields.third is some(field) { a.value(field) == b.value(field) }

  if fields.rest() is some(rest) {
    joining_keeps_apart(
      a.value(fields.first),
      spelling(a, rest),
      b.value(fields.first),
      spelling(b, rest),
    )
    a_text_has_its_own_values(a, b, rest)
  }
}

proof fn joining_keeps_apart(a: [u8], after_a: [u8], b: [u8], after_b: [u8]) {
  require joined(a, after_a) == joined(b, after_b)
  claim a == b and after_a == after_b

  if a.size > 0 and b.size > 0 { joining_keeps_apart(a[1..], after_a, b[1..], after_b) }
}

proof fn escaping_goes_by_parts(start: [u8], end: [u8]) {
  claim escaped(start + end) == escaped(start) + escaped(end)

  if start.size > 0 { escaping_goes_by_parts(start[1..], end) }
}

proof fn replacing_escapes(value: [u8]) {
  decreases value.size
  claim value.replace("\u{0}", "\u{0}\u{1}") == escaped(value)

  if value.find_bytes("\u{0}") is some(at) { replacing_escapes(value[at + 1..]) }
}

expect text_of(Order { id: 1, note: "a\u{0}" }, Fields(:note)) == "a\u{0}"

expect text_of(Order { id: 1, tram: "2\u{0}", note: "\u{0}" }, Fields(:tram, :status, :note))
  == "2\u{0}\u{1}\u{0}\u{0}\u{0}\u{0}\u{0}"

test "values never run together, whatever they hold" {
  pieces = ["", "a", "\u{0}", "\u{1}"]
  values = Set.of(pieces.flat_map(start => pieces.map(end => start + end))).keys()
  var texts = Set<Text>()
  for tram in values {
    for status in values {
      for note in values {
        expect texts.add(
          text_of(Order { id: 1, tram, status, note }, Fields(:tram, :status, :note))
        )
      }
    }
  }
}
