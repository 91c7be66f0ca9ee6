// These tests run the real main on a simulated machine.
import server/scenarios { CommandResult, becomes_true, run_command, start_command, write_file }

// Runs a test's commands on a machine that has an empty store in d.
fn with_store(scene: fn()) {
  scenarios.run(main, autostart: false, () => {
    expect run_command("d init") == CommandResult {}
    scene()
  })
}

// Returns the output of a command that has to succeed.
fn depot(arguments: Str, input: Str = "") -> Text {
  ended = run_command("d {arguments}", input: input)
  expect (ended.exit_code, ended.stderr) == (0, "")
  ended.stdout
}

fn failure(exit_code: Int, message: Str) -> CommandResult {
  CommandResult { exit_code, stderr: "depot: {message}\n" }
}

test "orders are added, updated and deleted" with scenarios {
  with_store(() => {
    expect depot("add 20 --tram 7 --defect BRK --status open --mechanic Ann --note worn")
      == "added 20\n"
    expect depot("add 3") == "added 3\n"
    first = `{"id":3,"tram":"","defect":"","status":"","mechanic":"","note":""}` + "\n"
    second =
      `{"id":20,"tram":"7","defect":"BRK","status":"open","mechanic":"Ann","note":"worn"}` + "\n"
    expect depot("list") == first + second

    expect depot("update 20 --status done --note=") == "updated 20\n"
    expect depot("get 20") == second.replace("open", "done").replace("worn", "")
    expect depot("update 20 --tram 8 --defect DOOR --mechanic Bo") == "updated 20\n"
    expect depot("get 20")
      == `{"id":20,"tram":"8","defect":"DOOR","status":"done","mechanic":"Bo","note":""}` + "\n"

    expect depot("delete 20") == "deleted 20\n"
    expect depot("list") == first
  })
}

test "an edit that's refused changes nothing" with scenarios {
  with_store(() => {
    _ = depot("add 1 --defect BRK")
    before = depot("list")
    expect run_command("d add 1 --defect DOOR") == failure(1, "order 1 exists already")
    for command in ["update", "delete", "get"] {
      expect run_command("d {command} 2") == failure(1, "there's no order 2")
    }

    expect run_command("d add 0").exit_code == 2
    expect depot("list") == before
  })
}

test "a missing or damaged store is reported" with scenarios {
  with_store(() => {
    expect run_command("e add 1") == failure(3, "there's no store in e: make one with init")
    write_file("d/head", "")
    expect run_command("d list")
      == failure(3, "the store is damaged: d/head is missing or has been changed")
  })
}

test "apply makes an edit for each line" with scenarios {
  with_store(() => {
    input = [
      `{"op":"add","id":1,"tram":"7","defect":"BRK"}`,
      `{"op":"add","id":2}`,
      `{"op":"update","id":1,"defect":"DOOR"}`,
      `{"op":"delete","id":2}`,
    ].join("\n")

    expect depot("apply", input) == "added 1\nadded 2\nupdated 1\ndeleted 2\n"
    expect depot("list")
      == `{"id":1,"tram":"7","defect":"DOOR","status":"","mechanic":"","note":""}` + "\n"
    expect depot("apply", "") == ""
  })
}

table BadLine      | text: Str                             | exit_code: Int {
  refused          | `{"op":"add","id":1}`                 | 1
  misspelled_field | `{"op":"update","id":1,"defcet":"A"}` | 2
  id_out_of_range  | `{"op":"add","id":0}`                 | 2
  cut_short        | `{"op":"delete","id":1`               | 2
  blank            | ""                                    | 2
}

test "apply stops at a bad line, and keeps the edits before it" with scenarios {
  bad = each(BadLine.all)
  with_store(() => {
    input = [`{"op":"add","id":1}`, bad.text, `{"op":"add","id":2}`, ""].join("\n")
    ended = run_command("d apply", input: input)
    expect (ended.exit_code, ended.stdout) == (bad.exit_code, "added 1\n")
    expect ended.stderr.starts_with("depot: line 2: ")
    expect depot("list") == depot("get 1")
  })
}

test "apply acknowledges a line at once, and holds nobody up while it waits" with scenarios {
  with_store(() => {
    process = start_command("d apply")
    process.type_text(`{"op":"add","id":1}` + "\n" + `{"op":"delete",`)
    expect becomes_true(1s, () => process.stdout() == "added 1\n")

    expect depot("add 2") == "added 2\n"
    process.type_text(`"id":2}` + "\n")
    process.close_input()
    expect process.wait_for_exit(1s) == 0 and process.stdout() == "added 1\ndeleted 2\n"
  })
}

fn add_orders(defects: [Str]) {
  for position, defect in defects { _ = depot("add {position + 1} --defect {defect}") }
}

// Returns the ids that a query finds, and whether it read the index or the table.
fn found(query: Str) -> Text {
  ended = run_command("d find {query} --explain")
  expect ended.exit_code == 0
  ids = ended.stdout.lines().map(line => json.decode<Order>(line).id)
  "{ids} from the {ended.stderr.trim_prefix("depot: read the ").trim()}"
}

test "a build resumes where it paused, and is used only once it's ready" with scenarios {
  with_store(() => {
    add_orders(["A", "B", "A", "A", "B"])
    one_step = "build defect --batch-size 2 --steps 1"
    expect depot("status") == "" and found("defect A") == "[1, 3, 4] from the table"
    expect depot(one_step) == "defect: scanned up to order 2, 0 in the side log\n"

    _ = depot("update 1 --defect B")
    _ = depot("delete 2")
    expect depot(one_step) == "defect: scanned up to order 4, 2 in the side log\n"
    expect depot(one_step) == "defect: merging, 2 in the side log\n"
    expect depot("build --steps 1") == "defect: checking\n"
    expect found("defect B") == "[1, 5] from the table"
    expect depot("verify") == "table: 4 orders\n"

    expect depot("build") == "defect: ready\n" and depot("status") == "defect: ready\n"
    expect found("defect A") == "[3, 4] from the index"
    expect found("defect B") == "[1, 5] from the index"
    expect found("defect C") == "[] from the index" and found("tram C") == "[] from the table"
    expect depot("verify") == "table: 4 orders\ndefect: matches the table\n"
    expect depot("build") == "" and depot("build defect") == "defect: ready\n"
  })
}

test "each field can be indexed, even while the table is empty" with scenarios {
  with_store(() => {
    for field in Field.all {
      expect depot("build {field.name}") == "{field.name}: ready\n"
    }

    for position, field in Field.all { _ = depot("add {position + 1} --{field.name} X") }
    for position, field in Field.all {
      expect found("{field.name} X") == "[{position + 1}] from the index"
    }
  })
}

test "a build refuses a field or a size that makes no sense" with scenarios {
  with_store(() => {
    for arguments in ["colour", "defect --batch-size 0", "defect --steps 0"] {
      expect run_command("d build {arguments}").exit_code == 2
    }

    expect depot("status") == ""
  })
}
