// What each command does about an index that doesn't match the table.
import server/scenarios { CommandResult, main_host, run_command }
import ../build_rules { Effect }
import ../entry_texts
import ../fields { Fields }
import ../fixtures
import ../main { add_orders, depot, failure, found, with_store }
import ../orders { Order, OrderId }
import ../storage/store

fn tamper_with_store(fields: Fields, id: OrderId, effect: Effect) {
  main_host().run_function(() => {
    var writer = store.open_writer("d")
    fixtures.tamper(edit writer, fields, id, effect)
  })
}

test "verify reports an index that doesn't match the table" with scenarios {
  (id, tampering) = each(fixtures.tamperings)
  with_store(() => {
    add_orders(["A", "A"])
    for field in ["tram", "defect"] { _ = depot("build {field}") }
    tamper_with_store(Fields(:defect), id, tampering)
    expect run_command("d verify") == CommandResult {
      ..failure(3, "the index on defect doesn't match the table"),
      stdout: "table: 2 orders\ntram: matches the table\n",
    }
  })
}

test "find reports an index entry that the table doesn't bear out" with scenarios {
  with_store(() => {
    add_orders(["A", "B"])
    _ = depot("build defect")
    tamper_with_store(Fields(:defect), 2, Effect { list: "A" })
    expect run_command("d find defect A") == CommandResult {
      ..failure(3, "the index on defect doesn't match the table"),
      stdout: depot("get 1"),
    }
  })
}

test "a search reports an index entry that the table doesn't bear out, and prints no count"
    with scenarios {
  with_store(() => {
    add_orders(["AA", "AB", "AA"])
    _ = depot("build defect")
    tamper_with_store(Fields(:defect), 2, Effect { unlist: "AB", list: "AC" })
    mismatch = failure(3, "the index on defect doesn't match the table")
    expect run_command("d search defect^=A") == CommandResult { ..mismatch, stdout: depot("get 1") }
    for option in ["--count", "--count-by defect"] {
      expect run_command("d search defect^=A {option}") == mismatch
    }
  })
}

test "a build that finds a mismatch reports it, and queries keep reading the table" with scenarios {
  with_store(() => {
    add_orders(["A", "A"])
    expect depot("build defect --steps 2") == "defect: checking\n"
    tamper_with_store(Fields(:defect), 2, Effect { unlist: "A" })
    expect run_command("d build") == failure(3, "the index on defect doesn't match the table")
    expect depot("status") == "defect: checking\n" and found("defect A") == "[1, 2] from the table"
  })
}

test "an index that has an order under another's values is reported, and never ready"
    with scenarios {
  is_ready = each(false, true)
  fields = Fields(:tram, :status)
  with_store(() => {
    _ = depot("add 1 --tram 204 --status x")
    _ = depot("build tram,status --steps {if is_ready { 3 } else { 2 }}")
    right = entry_texts.text_of(Order { id: 1, tram: "204", status: "x" }, fields)
    wrong = entry_texts.text_of(Order { id: 1, tram: "20", status: "4x" }, fields)
    tamper_with_store(fields, 1, Effect { unlist: right, list: wrong })

    ended = run_command(if is_ready { "d verify" } else { "d build" })
    expect CommandResult { ..ended, stdout: "" }
      == failure(3, "the index on tram,status doesn't match the table")
    expect depot("status") == "tram,status: {if is_ready { "ready" } else { "checking" }}\n"
  })
}
