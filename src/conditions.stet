// What a search can ask of an order.
import ./orders { Field, Order }

pub type Operator = equals | differs | begins_with

pub data Condition { field: Field, operator: Operator, value: Text }

// Whether an order that has `text` in the condition's field meets it.
pub fn Condition.accepts(self, text: Str) -> Bool {
  match @operator {
    :equals => text == @value
    :differs => text != @value
    :begins_with => text.starts_with(@value)
  }
}

pub fn are_met(conditions: [Condition], order: Order) -> Bool {
  conditions.all(condition => condition.accepts(order.value(condition.field)))
}

// Returns the value of a field's first `=` condition, if it has one.
pub fn required_value(conditions: [Condition], field: Field) -> Text? {
  conditions.first_where(
    condition => condition.field == field and condition.operator is :equals
  )?.value
}

// Returns the value of a field's longest `^=` condition, if it has one.
pub fn required_start(conditions: [Condition], field: Field) -> Text? {
  starts =
    conditions.filter(condition => condition.field == field and condition.operator is :begins_with)
  starts.max_by(condition => condition.value.size)?.value
}

// Returns false if the conditions contradict each other, as `tram=20` and `tram=204` do.
pub fn can_be_met(conditions: [Condition]) -> Bool {
  Field.all.all(field => {
    own = conditions.filter(condition => condition.field == field)
    if required_value(conditions, field) is some(value) {
      return own.all(condition => condition.accepts(value))
    }

    start = required_start(conditions, field) else return true
    own.all(condition => condition.operator is :differs or condition.accepts(start))
  })
}
