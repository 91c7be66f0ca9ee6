// What a search can ask of an order.
import ./orders { Field, Order }

pub type Operator = equals | differs | begins_with

pub data Condition { field: Field, operator: Operator, value: Text }

// Whether an order that has `text` in the condition's field meets it.
pub fn Condition.accepts(self, text: Str) -> Bool {
  match @operator {
    :equals => text == @value
    :differs => text != @value
    :begins_with => text.starts_with(@value)
  }
}

// The same in a user's terms, for claims.
pub spec fn meets_all(order: Order, conditions: [Condition]) -> Bool {
  opaque
  every condition in conditions {
    held = order.value(condition.field)
    match condition.operator {
      :equals => held == condition.value
      :differs => held != condition.value
      :begins_with => condition.value.bytes.is_prefix_of(held)
    }
  }
}

pub fn are_met(conditions: [Condition], order: Order) -> Bool {
  claim result == meets_all(order, conditions)

  conditions.all(condition => condition.accepts(order.value(condition.field)))
}

// Returns the value of a field's first `=` condition, if it has one.
pub fn required_value(conditions: [Condition], field: Field) -> Text? {
  claim every order: Order {
    if result is some(value) and meets_all(order, conditions) { order.value(field) == value }
  }

  conditions.first_where(
    condition => condition.field == field and condition.operator is :equals
  )?.value
}

// Returns the value of a field's longest `^=` condition, if it has one.
pub fn required_start(conditions: [Condition], field: Field) -> Text? {
  claim every order: Order {
    if result is some(start) and meets_all(order, conditions) {
      start.bytes.is_prefix_of(order.value(field))
    }
  }

  claim every condition in conditions {
    if condition.field == field and condition.operator is :begins_with {
      result is some(start) and start.size >= condition.value.size
    }
  }

  starts =
    conditions.filter(condition => condition.field == field and condition.operator is :begins_with)
  starts.max_by(condition => condition.value.size)?.value
}

// Returns false if the conditions contradict each other, as `tram=20` and `tram=204` do.
pub fn can_be_met(conditions: [Condition]) -> Bool {
  claim every order: Order {
    if meets_all(order, conditions) { result }
  }

  Field.all.all(field => can_be_met_in(field, conditions))
}

fn can_be_met_in(field: Field, conditions: [Condition]) -> Bool {
  claim every order: Order {
    if meets_all(order, conditions) { result }
  }

  if required_value(conditions, field) is some(value) {
    return conditions.all(condition => condition.field != field or condition.accepts(value))
  }

  start = required_start(conditions, field) else return true
  conditions.all(
    condition => condition.field != field
      or condition.operator is not :begins_with
      or condition.accepts(start)
  )
}
