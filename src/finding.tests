import system { FakeDisk }
import ./build_rules { Effect }
import ./dropping
import ./editing
import ./fixtures { build_until_ready, step_once, tamper }
import ./orders { Deletion, Edit, OrderId, Update }
import ./storage/store

with Fs, Disk, FileInfo, FileControl = FakeDisk.new()

// Each of these begins with the one before it, which an index must not confuse.
table Word | text: Str {
  blank    | ""
  short    | "A"
  with_nul | "A\u{0}"
  long     | "A\u{0}B"
}

type SmallId = Int where 1 <= it <= 6
type SmallBatch = Int where 1 <= it <= 3

// Gives an order a defect and a status, or deletes it. The model doesn't tell adds from updates.
data Change { id: SmallId, values: (Word, Word)? }

// Each round makes some edits, and then takes one step of a build.
data Round { changes: List<Change>, builds_status: Bool, size: SmallBatch }

fn edit_for(change: Change, exists: Bool) -> Edit? {
  id = change.id
  (defect, status) = change.values else return if exists { :delete(Deletion { id }) } else { none }
  if not exists {
    return :add(Order { id, defect: defect.text, status: status.text })
  }

  :update(Update {
    id,
    tram: none,
    defect: defect.text,
    status: status.text,
    mechanic: none,
    note: none,
  })
}

fn make_changes(edit editor: store.Writer, edit model: Map<Int, (Word, Word)>, changes: [Change]) {
  var edits = List<Edit>()
  for change in changes {
    edits.push(edit_for(change, model.has(change.id)) else continue)
    if change.values is some(values) {
      model[change.id] = values
    } else {
      model.swap_remove(change.id)
    }
  }

  expect editing.save(edit editor, edits).saved == edits.size
}

fn expect_answers(model: Map<Int, (Word, Word)>, ready: Set<Field>) {
  view = store.open("d")
  for field in [Field.defect, :status] {
    for word in Word.all {
      expected =
        model.filter((_, values) => word == if field is :defect { values.0 } else { values.1 })
      var found = List<Int>()
      source = find(view, field, word.text, order => found.push(order.id))
      expect found == expected.keys().sorted()
      expect source == if ready.has(field) { :index(Fields(field)) } else { :table }
    }
  }
}

test "queries match a plain table at every point of two builds" (
  first: (Word, Word),
  rounds: List<Round>,
) {
  store.create("d")
  var model = Map<Int, (Word, Word)>(), ready = Set<Field>()
  var editor = store.open_writer("d", head_bytes: 300)
  var builder = store.open_writer("d", head_bytes: 150)
  filling = [1, 2, 4, 5].map(id => Change { id: SmallId(id), values: first })
  for round in [Round { changes: filling, builds_status: false, size: 1 }] + rounds {
    make_changes(edit editor, edit model, round.changes)
    field: Field = if round.builds_status { :status } else { :defect }
    if step_once(edit builder, Fields(field), round.size) is :ready { ready.add(field) }
    expect_answers(model, ready)
  }

  for field in [Field.defect, :status] {
    build_until_ready(edit builder, Fields(field), 2)
    ready.add(field)
  }

  expect_answers(model, ready)
}

// What a round does to its index, after its edits.
table Action | steps: Int {
  drop       | 0
  step       | 1
  finish     | 20
}

test "queries match a plain table while two indexes are built, dropped and built again" (
  rounds: List<(Round, Action)>,
) {
  store.create("d")
  var model = Map<Int, (Word, Word)>(), ready = Set<Field>(), started = Set<Field>()
  var drops = Map<Field, Int>()
  var writer = store.open_writer("d", head_bytes: 200)
  for (round, action) in rounds {
    make_changes(edit writer, edit model, round.changes)
    field: Field = if round.builds_status { :status } else { :defect }
    if action is not :drop {
      started.add(field)
      expect records.times_dropped(writer.latest(), Fields(field)) == (drops.get(field) else 0)
      for _ in 0..action.steps {
        if step_once(edit writer, Fields(field), round.size) is :ready {
          ready.add(field)
          break
        }
      }
    } else if started.has(field) {
      dropping.drop(edit writer, Fields(field))
      drops.increment(field)
      started.swap_remove(field)
      ready.swap_remove(field)
    } else {
      expect dropping.drop(edit writer, Fields(field)) fails dropping.NoIndex { .. }
    }

    expect Set.of(records.indexes(store.open("d")).map(index => index.fields.first)) == started
    expect_answers(model, ready)
  }
}

// The table has order 2 with the defect A, and orders 4 and 6 with B.
table StaleEntry    | id: OrderId {
  changed_order     | 2
  deleted_order     | 3
  after_every_order | 7
}

test "a query stops at an index entry that the table doesn't bear out" {
  stale = each(StaleEntry.all)
  store.create("d")
  var writer = store.open_writer("d")
  orders = [
    Order { id: 2, defect: "A" },
    Order { id: 4, defect: "B" },
    Order { id: 6, defect: "B" },
  ]
  _ = editing.save(edit writer, orders.map(order => :add(order)))
  build_until_ready(edit writer, Fields(:defect), 5)
  tamper(edit writer, Fields(:defect), stale.id, Effect { list: "B" })

  var found = List<Int>()
  expect find(store.open("d"), :defect, "B", order => found.push(order.id)) fails Mismatch {
    fields: Fields { first: :defect, second: none, third: none },
  }

  // Only the orders before that entry have been given out.
  expect found == if stale is :after_every_order { [4, 6] } else { [] }
}

// An order, or an index entry.
data Listing { id: SmallId, word: Word }

test "a query gives the table's orders up to any wrong index entry, and then reports it" (
  listings: List<Listing>,
  planted: List<Listing>,
  on_status: Bool,
) {
  field: Field = if on_status { :status } else { :defect }
  model = Map.of(listings, listing => (listing.id, listing.word))
  store.create("d")
  var writer = store.open_writer("d", head_bytes: 150)
  for id, word in model {
    _ = editing.save(edit writer, [:add(Order { id, defect: word.text, status: word.text })])
  }

  build_until_ready(edit writer, Fields(field), 5)
  for entry in planted {
    tamper(edit writer, Fields(field), entry.id, Effect { list: entry.word.text })
  }

  view = store.open("d")
  for word in Word.all {
    matching = model.filter((_, held) => held == word).keys().sorted()
    wrong = planted.filter(entry => entry.word == word and not matching.has(entry.id))
    var found = List<SmallId>(), report = ""
    _ = find(view, field, word.text, order => found.push(SmallId(order.id))) catch e {
      report = "{e}"
    }

    expect found == matching.filter(id => wrong.all(entry => id < entry.id))
    mismatch = "the index on {field.name} doesn't match the table"
    expect report == if wrong.is_empty() { "" } else { mismatch }
  }
}
