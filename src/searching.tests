import system { FakeDisk }
import ./build_rules { Effect }
import ./conditions { Operator }
import ./editing
import ./fields { every_choice }
import ./fixtures { build_until_ready, step_once, tamper }
import ./orders { Deletion, Edit, Field }
import ./storage/store { Writer }

with Fs, Disk, FileInfo, FileControl = FakeDisk.new()

// These begin with each other, and hold what an index puts between values or sorts last.
table Word | text: Str {
  blank    | ""
  short    | "A"
  long     | "AB"
  nul      | "\u{0}"
  escaped  | "A\u{0}\u{1}"
  ended    | "A\u{0}\u{0}"
  highest  | "A\u{10ffff}B"
}

type SmallId = Int where 1 <= it <= 6
type SmallBatch = Int where 1 <= it <= 4

// The tests keep to the fields that have these codes, so that conditions and indexes often meet.
type Column = Int where 0 <= it <= 2

data Row { id: SmallId, words: [Word; 3] }

fn Row.order(self) -> Order {
  Order { id: @id, tram: @words[0].text, defect: @words[1].text, status: @words[2].text }
}

data Ask { column: Column, operator: Operator, word: Word }

fn conditions_for(asks: [Ask]) -> List<Condition> {
  asks.map(ask => Condition {
    field: Field.all[ask.column],
    operator: ask.operator,
    value: ask.word.text,
  })
}

// What README.md says that each operator means, written apart from conditions.stet.
fn Row.meets(self, ask: Ask) -> Bool {
  (held, asked) = (@words[ask.column].text.bytes, ask.word.text.bytes)
  match ask.operator {
    :equals => held == asked
    :differs => held != asked
    :begins_with => held.first_items(asked.size) == asked
  }
}

fn small_choices() -> List<Fields> {
  every_choice().filter(fields => fields.list().all(field => field.code <= 2))
}

fn results(view: View, asks: [Ask]) -> (List<Order>, Source) {
  var found = List<Order>()
  source = search(view, conditions_for(asks), order => found.push(order))
  (found, source)
}

fn expected(rows: [Row], asks: [Ask]) -> List<Order> {
  rows
    .filter(row => asks.all(ask => row.meets(ask)))
    .sorted_by(row => row.id)
    .map(row => row.order())
}

// A round replaces some rows and deletes another, and then takes some steps of one of two builds.
data Round {
  rows: List<Row>,
  deleted: SmallId,
  builds_second: Bool,
  size: SmallBatch,
  steps: SmallBatch,
}

fn edit_rows(edit writer: Writer, edit model: List<Row>, round: Round) {
  var edits = List<Edit>()
  for row in round.rows {
    if model.any(held => held.id == row.id) { edits.push(:delete(Deletion { id: row.id })) }
    edits.push(:add(row.order()))
    model = model.filter(held => held.id != row.id) + [row]
  }

  if model.any(held => held.id == round.deleted) {
    edits.push(:delete(Deletion { id: round.deleted }))
  }

  model.retain(held => held.id != round.deleted)
  expect editing.save(edit writer, edits).saved == edits.size
}

test "searches match a plain table at every point of two builds" (
  picks: (u8, u8),
  rounds: List<Round>,
  searches: List<List<Ask>>,
) {
  set_time_limit(120s)
  store.create("d")
  choices = small_choices()
  var writer = store.open_writer("d", head_bytes: 300), model = List<Row>(), ready = List<Fields>()
  for round in rounds {
    edit_rows(edit writer, edit model, round)
    fields = choices[Int(if round.builds_second { picks.1 } else { picks.0 }) % choices.size]
    for _ in 0..round.steps {
      if step_once(edit writer, fields, round.size) is :ready { ready.push(fields) }
    }

    view = store.open("d")
    for asks in searches.flat_map(asks => [copy asks.first_items(2), asks]) {
      (found, source) = results(view, asks)
      expect found == expected(model, asks)
      if source is :index(used) { expect ready.has(used) }
    }
  }
}

// Makes a store of these rows, with one ready index.
fn indexed(rows: [Row], fields: Fields) -> Writer {
  store.create("d")
  var writer = store.open_writer("d", head_bytes: 300)
  _ = editing.save(edit writer, rows.map(row => :add(row.order())))
  build_until_ready(edit writer, fields, 1000)
  writer
}

// Whether the row meets the conditions that narrow the index down: the `=` on its leading fields,
// and any `^=` on the field after those.
fn is_selected(row: Row, fields: Fields, asks: [Ask]) -> Bool {
  for field in fields.list() {
    own = asks.filter(ask => ask.column == field.code)
    equal = own.filter(ask => ask.operator is :equals)
    if equal.is_empty() {
      return own.all(ask => ask.operator is :differs or row.meets(ask))
    }

    if not equal.all(ask => row.meets(ask)) { return false }
  }

  true
}

// Returns the searches that have `=` on some leading fields, and then up to two more conditions on
// the next. Each begins with the row's own values.
fn searches_near(row: Row, fields: Fields, other: Word) -> List<List<Ask>> {
  var searches = List<List<Ask>>(), run = List<Ask>()
  for field in fields.list() {
    column = Column(field.code)
    for operator in [Operator.equals, :begins_with] {
      for word in Word.all {
        ask = Ask { column, operator, word }
        searches.push(run + [ask])
        searches.push(run + [Ask { ..ask, word: other }, ask])
      }
    }

    run.push(Ask { column, operator: :equals, word: row.words[column] })
  }

  searches
}

// A wrong entry is reported just if it's read, so this shows which entries a search reads.
test "a search reads just the entries that its conditions select, and reports a wrong one" (
  pick: u8,
  drawn: List<Row>,
  wrong: Row,
  other: Word,
) {
  set_time_limit(120s)
  choices = small_choices()
  fields = choices[Int(pick) % choices.size]
  rows = Map.of(drawn, row => (row.id, row)).values()
  is_right = rows.any(
    row => row.id == wrong.id
      and fields.list().all(field => row.words[field.code] == wrong.words[field.code])
  )

  var writer = indexed(rows, fields)
  tamper(edit writer, fields, wrong.id, Effect { list: text_of(wrong.order(), fields) })
  view = store.open("d")
  for asks in searches_near(wrong, fields, other) {
    answer = expected(rows, asks)
    if is_right or not is_selected(wrong, fields, asks) {
      expect results(view, asks) == (answer, Source.index(fields))
      continue
    }

    var found = List<Order>()
    expect search(view, conditions_for(asks), order => found.push(order)) fails Mismatch { .. }
    expect found == answer.filter(order => order.id < wrong.id)
  }
}
