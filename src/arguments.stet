// Turns arguments into the text that was typed.
//
// An argument comes with escapes for the bytes that aren't UTF-8, and for the characters that look
// like those escapes. That suits a file's name, but an order must never hold one.
import system
import ./conditions { Condition, Operator }
import ./orders { Field, Order, Update }

pub data NotUtf8 { field: Field }

pub NotUtf8 is Shown {
  fn text(self) -> LogLine { "the {@field.name} isn't UTF-8 text" }
}

pub type BadCondition = no_operator(argument: Text) | unknown_field(name: Text)

pub BadCondition is Shown {
  fn text(self) -> LogLine {
    match self {
      :no_operator(argument) => "the condition {argument} has no =, != or ^="
      :unknown_field(name) => "there's no field {name}: use tram, defect, status, mechanic or note"
    }
  }
}

pub fn value(field: Field, argument: Str) -> Text {
  system.raw_name_bytes(argument).into_text() else fail NotUtf8 { field }
}

pub fn order(given: Order) -> Order {
  Order {
    id: given.id,
    tram: value(:tram, given.tram),
    defect: value(:defect, given.defect),
    status: value(:status, given.status),
    mechanic: value(:mechanic, given.mechanic),
    note: value(:note, given.note),
  }
}

pub fn update(given: Update) -> Update {
  Update {
    id: given.id,
    tram: given.tram.map(argument => value(:tram, argument)),
    defect: given.defect.map(argument => value(:defect, argument)),
    status: given.status.map(argument => value(:status, argument)),
    mechanic: given.mechanic.map(argument => value(:mechanic, argument)),
    note: given.note.map(argument => value(:note, argument)),
  }
}

// The first `=` ends the operator, so the value can hold more of them.
pub fn condition(argument: Str) -> Condition {
  (start, some(given)) = argument.cut('=') else fail BadCondition.no_operator(argument)
  (name, operator) = if start.strip_suffix("!") is some(name) {
    (name, Operator.differs)
  } else if start.strip_suffix("^") is some(name) {
    (name, Operator.begins_with)
  } else {
    (start, Operator.equals)
  }

  field = Field.from_name(name) else fail BadCondition.unknown_field(name)
  Condition { field, operator, value: value(field, given) }
}
