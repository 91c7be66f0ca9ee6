// Returns every index that there can be, in the order that they're listed.
pub fn every_choice() -> List<Fields> {
  var choices = List<Fields>()
  for first in Field.all {
    choices.push(Fields(first))
    for second in Field.all.filter(field => field != first) {
      choices.push(Fields(first, second))
      for third in Field.all.filter(field => field != first and field != second) {
        choices.push(Fields(first, second, third))
      }
    }
  }

  choices
}

test "each choice of fields has its own name, code and place in the list" {
  choices = every_choice()
  expect choices.size == 85 and choices.reversed().sorted_by(fields => fields.rank()) == choices
  for fields in choices {
    expect Fields.read("{fields}") == fields and from_code(fields.code()) == fields
  }

  expect "{Fields(:status, :tram, :note)}" == "status,tram,note"
}

test "no other code stands for an index" {
  expect List.filled_by(70_000, at => at - 100).count(code => from_code(code) is not none) == 85
}

test "a repeated, unknown, empty or fourth field is refused" {
  for text in [
    "tram,tram", "tram,note,tram", "tram,note,note", "tram,colour", "tram, note", "", "tram,",
    ",tram", "tram,,note", "tram,defect,status,note",
  ] {
    expect Fields.read(text) is none
  }
}
