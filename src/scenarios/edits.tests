// Adding, updating and deleting orders, by arguments and by `apply`.
import system
import server/scenarios {
  CommandResult, becomes_true, check_all_or_nothing, check_concurrent, run_command, start_command,
}
import ../main {
  depot, every_field, failure, found, large_update, orders_in, reads, with_half_built_index,
  with_store,
}
import ../orders { Field }

test "orders are added, updated and deleted" with scenarios {
  with_store(() => {
    expect depot("add 20 --tram 7 --defect BRK --status open --mechanic Ann --note worn")
      == "added 20\n"
    expect depot("add 3") == "added 3\n"
    first = `{"id":3,"tram":"","defect":"","status":"","mechanic":"","note":""}` + "\n"
    second =
      `{"id":20,"tram":"7","defect":"BRK","status":"open","mechanic":"Ann","note":"worn"}` + "\n"
    expect depot("list") == first + second

    expect depot("update 20 --status done --note=") == "updated 20\n"
    expect depot("get 20") == second.replace("open", "done").replace("worn", "")
    expect depot("update 20 --tram 8 --defect DOOR --mechanic Bo") == "updated 20\n"
    expect depot("get 20")
      == `{"id":20,"tram":"8","defect":"DOOR","status":"done","mechanic":"Bo","note":""}` + "\n"

    expect depot("delete 20") == "deleted 20\n"
    expect depot("list") == first
  })
}

test "an edit that's refused changes nothing" with scenarios {
  with_store(() => {
    _ = depot("add 1 --defect BRK")
    before = depot("list")
    expect run_command("d add 1 --defect DOOR") == failure(1, "order 1 exists already")
    for command in ["update", "delete", "get"] {
      expect run_command("d {command} 2") == failure(1, "there's no order 2")
    }

    expect run_command("d add 0").exit_code == 2
    expect depot("list") == before
  })
}

// The last two are the character that stands for the byte 0xfc in an argument, and that byte.
const text_pieces: List<List<u8>> = [
  copy "a".bytes,
  copy "ü".bytes,
  [0xc3],
  copy "\u{10fefc}".bytes,
  [0xfc],
]

test "text on the command line is saved and found exactly as it's typed, or else refused"
    with scenarios {
  field = each(Field.all)
  typed = each(text_pieces) + each(text_pieces)
  argument = system.decode_file_name(typed)
  with_store(() => {
    _ = depot("add 1")
    commands = ["update 1 --{field.name}", "add 2 --{field.name}", "find {field.name}"]
    ended = commands.map(command => run_command("d {command} '{argument}'"))
    searched = run_command("d search '{field.name}={argument}'")
    expect searched == ended[2]
    saved = orders_in("d").map(order => Text(order.value(field)))
    if typed.utf8() is some(text) {
      expect saved == [text, text] and ended[2] == CommandResult { stdout: depot("list") }
    } else {
      expect saved == [""]
      for refused in ended {
        expect refused == failure(2, "the {field.name} isn't UTF-8 text")
      }
    }
  })
}

test "apply makes an edit for each line" with scenarios {
  with_store(() => {
    input = [
      `{"op":"add","id":1,"tram":"7","defect":"BRK"}`,
      `{"op":"add","id":2}`,
      `{"op":"update","id":1,"defect":"DOOR"}`,
      `{"op":"delete","id":2}`,
    ].join("\n")

    expect depot("apply", input) == "added 1\nadded 2\nupdated 1\ndeleted 2\n"
    expect depot("list")
      == `{"id":1,"tram":"7","defect":"DOOR","status":"","mechanic":"","note":""}` + "\n"
    expect depot("apply", "") == ""
  })
}

table BadLine      | text: Str                             | exit_code: Int {
  refused          | `{"op":"add","id":1}`                 | 1
  misspelled_field | `{"op":"update","id":1,"defcet":"A"}` | 2
  id_out_of_range  | `{"op":"add","id":0}`                 | 2
  cut_short        | `{"op":"delete","id":1`               | 2
  blank            | ""                                    | 2
}

test "apply stops at a bad line, and keeps the edits before it" with scenarios {
  bad = each(BadLine.all)
  with_store(() => {
    input = [`{"op":"add","id":1}`, bad.text, `{"op":"add","id":2}`, ""].join("\n")
    ended = run_command("d apply", input: input)
    expect (ended.exit_code, ended.stdout) == (bad.exit_code, "added 1\n")
    expect ended.stderr.starts_with("depot: line 2: ") and not ended.stderr.contains("line 1")
    expect depot("list") == depot("get 1")
  })
}

test "apply acknowledges a line at once, and holds nobody up while it waits" with scenarios {
  with_store(() => {
    process = start_command("d apply")
    process.type_text(`{"op":"add","id":1}` + "\n" + `{"op":"delete",`)
    expect becomes_true(1s, () => process.stdout() == "added 1\n")

    expect depot("add 2") == "added 2\n"
    process.type_text(`"id":2}` + "\n")
    process.close_input()
    expect process.wait_for_exit(1s) == 0 and process.stdout() == "added 1\ndeleted 2\n"
  })
}

test "an update with a null is an invalid line, and no part of it is made" with scenarios {
  input = [
    `{"op":"add","id":1,"tram":"204","status":"open","mechanic":"Ann"}`,
    `{"op":"add","id":2,"tram":"311","status":"open","mechanic":"Bo"}`,
    `{"op":"update","id":2,"status":"done","mechanic":null}`,
    `{"op":"add","id":3,"mechanic":"Bo"}`,
  ]

  later_input = [
    `{"op":"update","id":1,"status":"done","mechanic":"","note":"null"}`,
    `{"op":"update","id":1,"note":null}`,
  ]

  with_store(() => {
    expect depot("build mechanic") == "mechanic: ready\n"
    expect run_command("d apply", input: input.join("\n"))
      == CommandResult { ..failure(2, `line 3: "mechanic": is null`), stdout: "added 1\nadded 2\n" }
    expect found("mechanic Bo") == "[2] from the index"
    expect depot("get 2")
      == `{"id":2,"tram":"311","defect":"","status":"open","mechanic":"Bo","note":""}` + "\n"

    expect depot("build status --batch-size 1 --steps 1")
      == "status: scanned up to order 1, 0 in the side log\n"
    expect run_command("d apply", input: later_input.join("\n"))
      == CommandResult { ..failure(2, `line 2: "note": is null`), stdout: "updated 1\n" }
    expect depot("verify") == "table: 2 orders\nmechanic: matches the table\n"
    expect depot("search mechanic=")
      == `{"id":1,"tram":"204","defect":"","status":"done","mechanic":"","note":"null"}` + "\n"
  })
}

table Sent | json: Str | text: Str? {
  word     | `"new"`   | "new"
  empty    | `""`      | ""
  spelled  | `"null"`  | "null"
  null     | "null"    | none
  number   | "0"       | none
  boolean  | "false"   | none
  list     | "[]"      | none
  object   | "\{\}"    | none
}

test "an update sets every field that its line names, or else is invalid as that add would be"
    with scenarios {
  members = [(each(Field.all), Sent.word), (each(Field.all), each(Sent.all))]
  rest = members.map(((field, sent)) => ",\"{field.name}\":{sent.json}").join("")
  with_store(() => {
    _ = depot("add 1 {every_field("old")}")
    updated = run_command("d apply", input: "\{\"op\":\"update\",\"id\":1{rest}\}")
    order = orders_in("d")[0]
    for field in Field.all {
      named = members.filter(((other, _)) => other == field and updated.stdout != "")
      expect named.all(((_, sent)) => order.value(field) == sent.text)
      expect not named.is_empty() or order.value(field) == "old-{field.name}"
    }

    added = run_command("d apply", input: "\{\"op\":\"add\",   \"id\":2{rest}\}")
    expect (updated.exit_code, updated.stderr) == (added.exit_code, added.stderr)
  })
}

test "whatever fails, an edit is made whole or not at all" with scenarios {
  set_time_limit(120s)
  (command, input) =
    each(("d update 1 --defect C --status done", Text("")), ("d apply", large_update(1, "C")))
  with_half_built_index(() => check_all_or_nothing(command, input: input, reads: reads))
}

// Commands that change the store in a single turn, or that read it.
table Concurrent | arguments: Str {
  add            | "d add 5 --defect C"
  update         | "d update 3 --defect C"
  delete         | "d delete 1"
  large_update   | "d apply"
  find           | "d find defect A"
}

test "two commands at once act as if one ran after the other" with scenarios {
  set_time_limit(120s)
  first = each(Concurrent.all)
  second = each(Concurrent.update, Concurrent.large_update)
  with_half_built_index(
    () => check_concurrent(
      first.arguments,
      second.arguments,
      reads: reads,
      first_input: large_update(1, "C"),
      second_input: large_update(1, "B"),
    )
  )
}
