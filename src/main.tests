// These tests run the real main on a simulated machine.
import sim
import system
import tasks
import server/scenarios {
  CommandResult, becomes_true, check_all_or_nothing, check_concurrent, main_host, power_loss,
  run_command, start_command, write_file,
}
import ./build_rules { Effect }
import ./entry_texts
import ./fixtures
import ./storage/heads

// Runs a test's commands on a machine that has no files.
fn with_no_store(scene: fn()) { scenarios.run(main, autostart: false, scene) }

// Runs a test's commands on a machine that has an empty store in d.
fn with_store(scene: fn()) {
  with_no_store(() => {
    expect run_command("d init") == CommandResult {}
    scene()
  })
}

// Returns the output of a command that has to succeed.
fn depot(arguments: Str, input: Str = "") -> Text {
  ended = run_command("d {arguments}", input: input)
  expect (ended.exit_code, ended.stderr) == (0, "")
  ended.stdout
}

fn failure(exit_code: Int, message: Str) -> CommandResult {
  CommandResult { exit_code, stderr: "depot: {message}\n" }
}

fn damaged(name: Str) -> CommandResult {
  failure(3, "the store is damaged: d/{name} is missing or has been changed")
}

test "orders are added, updated and deleted" with scenarios {
  with_store(() => {
    expect depot("add 20 --tram 7 --defect BRK --status open --mechanic Ann --note worn")
      == "added 20\n"
    expect depot("add 3") == "added 3\n"
    first = `{"id":3,"tram":"","defect":"","status":"","mechanic":"","note":""}` + "\n"
    second =
      `{"id":20,"tram":"7","defect":"BRK","status":"open","mechanic":"Ann","note":"worn"}` + "\n"
    expect depot("list") == first + second

    expect depot("update 20 --status done --note=") == "updated 20\n"
    expect depot("get 20") == second.replace("open", "done").replace("worn", "")
    expect depot("update 20 --tram 8 --defect DOOR --mechanic Bo") == "updated 20\n"
    expect depot("get 20")
      == `{"id":20,"tram":"8","defect":"DOOR","status":"done","mechanic":"Bo","note":""}` + "\n"

    expect depot("delete 20") == "deleted 20\n"
    expect depot("list") == first
  })
}

test "an edit that's refused changes nothing" with scenarios {
  with_store(() => {
    _ = depot("add 1 --defect BRK")
    before = depot("list")
    expect run_command("d add 1 --defect DOOR") == failure(1, "order 1 exists already")
    for command in ["update", "delete", "get"] {
      expect run_command("d {command} 2") == failure(1, "there's no order 2")
    }

    expect run_command("d add 0").exit_code == 2
    expect depot("list") == before
  })
}

// The last two are the character that stands for the byte 0xfc in an argument, and that byte.
const text_pieces: List<List<u8>> = [
  copy "a".bytes,
  copy "ü".bytes,
  [0xc3],
  copy "\u{10fefc}".bytes,
  [0xfc],
]

test "text on the command line is saved and found exactly as it's typed, or else refused"
    with scenarios {
  field = each(Field.all)
  typed = each(text_pieces) + each(text_pieces)
  argument = system.decode_file_name(typed)
  with_store(() => {
    _ = depot("add 1")
    commands = ["update 1 --{field.name}", "add 2 --{field.name}", "find {field.name}"]
    ended = commands.map(command => run_command("d {command} '{argument}'"))
    searched = run_command("d search '{field.name}={argument}'")
    expect searched == ended[2]
    saved = orders_in("d").map(order => Text(order.value(field)))
    if typed.utf8() is some(text) {
      expect saved == [text, text] and ended[2] == CommandResult { stdout: depot("list") }
    } else {
      expect saved == [""]
      for refused in ended {
        expect refused == failure(2, "the {field.name} isn't UTF-8 text")
      }
    }
  })
}

test "a missing or damaged store is reported" with scenarios {
  with_store(() => {
    expect run_command("e add 1") == failure(3, "there's no store in e: make one with init")
    write_file("d/head", "")
    expect run_command("d list") == damaged("head")
  })
}

test "apply makes an edit for each line" with scenarios {
  with_store(() => {
    input = [
      `{"op":"add","id":1,"tram":"7","defect":"BRK"}`,
      `{"op":"add","id":2}`,
      `{"op":"update","id":1,"defect":"DOOR"}`,
      `{"op":"delete","id":2}`,
    ].join("\n")

    expect depot("apply", input) == "added 1\nadded 2\nupdated 1\ndeleted 2\n"
    expect depot("list")
      == `{"id":1,"tram":"7","defect":"DOOR","status":"","mechanic":"","note":""}` + "\n"
    expect depot("apply", "") == ""
  })
}

table BadLine      | text: Str                             | exit_code: Int {
  refused          | `{"op":"add","id":1}`                 | 1
  misspelled_field | `{"op":"update","id":1,"defcet":"A"}` | 2
  id_out_of_range  | `{"op":"add","id":0}`                 | 2
  cut_short        | `{"op":"delete","id":1`               | 2
  blank            | ""                                    | 2
}

test "apply stops at a bad line, and keeps the edits before it" with scenarios {
  bad = each(BadLine.all)
  with_store(() => {
    input = [`{"op":"add","id":1}`, bad.text, `{"op":"add","id":2}`, ""].join("\n")
    ended = run_command("d apply", input: input)
    expect (ended.exit_code, ended.stdout) == (bad.exit_code, "added 1\n")
    expect ended.stderr.starts_with("depot: line 2: ") and not ended.stderr.contains("line 1")
    expect depot("list") == depot("get 1")
  })
}

test "apply acknowledges a line at once, and holds nobody up while it waits" with scenarios {
  with_store(() => {
    process = start_command("d apply")
    process.type_text(`{"op":"add","id":1}` + "\n" + `{"op":"delete",`)
    expect becomes_true(1s, () => process.stdout() == "added 1\n")

    expect depot("add 2") == "added 2\n"
    process.type_text(`"id":2}` + "\n")
    process.close_input()
    expect process.wait_for_exit(1s) == 0 and process.stdout() == "added 1\ndeleted 2\n"
  })
}

fn add_orders(defects: [Str]) {
  for position, defect in defects { _ = depot("add {position + 1} --defect {defect}") }
}

// Returns the ids that a query finds, and whether it read the index or the table.
fn found(query: Str) -> Text {
  ended = run_command("d find {query} --explain")
  expect ended.exit_code == 0
  ids = ended.stdout.lines().map(line => json.decode<Order>(line).id)
  "{ids} from the {ended.stderr.trim_prefix("depot: read the ").trim()}"
}

test "a build resumes where it paused, and is used only once it's ready" with scenarios {
  with_store(() => {
    add_orders(["A", "B", "A", "A", "B"])
    one_step = "build defect --batch-size 2 --steps 1"
    expect depot("status") == "" and found("defect A") == "[1, 3, 4] from the table"
    expect depot(one_step) == "defect: scanned up to order 2, 0 in the side log\n"

    _ = depot("update 1 --defect B")
    _ = depot("delete 2")
    expect depot(one_step) == "defect: scanned up to order 4, 2 in the side log\n"
    expect depot(one_step) == "defect: merging, 2 in the side log\n"
    expect depot("build --steps 1") == "defect: checking\n"
    expect found("defect B") == "[1, 5] from the table"
    expect depot("verify") == "table: 4 orders\n"

    expect depot("build") == "defect: ready\n" and depot("status") == "defect: ready\n"
    expect found("defect A") == "[3, 4] from the index"
    expect found("defect B") == "[1, 5] from the index"
    expect found("defect C") == "[] from the index" and found("tram C") == "[] from the table"
    expect depot("verify") == "table: 4 orders\ndefect: matches the table\n"
    expect depot("build") == "" and depot("build defect") == "defect: ready\n"
  })
}

test "each field can be indexed, even while the table is empty" with scenarios {
  with_store(() => {
    for field in Field.all {
      expect depot("build {field.name}") == "{field.name}: ready\n"
    }

    for position, field in Field.all { _ = depot("add {position + 1} --{field.name} X") }
    for position, field in Field.all {
      expect found("{field.name} X") == "[{position + 1}] from the index"
    }
  })
}

// Returns the options that give each field a value of its own, as in --tram old-tram.
fn every_field(prefix: Str) -> Text {
  Field.all.map(field => "--{field.name} {prefix}-{field.name}").join(" ")
}

fn every_index(stage: Str) -> Text { Field.all.map(field => "{field.name}: {stage}\n").join("") }

test "builds on every field at once each have their own side log" with scenarios {
  with_store(() => {
    for id in 1..=6 { _ = depot("add {id} {every_field("old")}") }
    for field in Field.all { _ = depot("build {field.name} --batch-size 6 --steps 1") }

    // Each field has one edit to itself, and they all share one.
    for position, field in Field.all { _ = depot("update {position + 1} --{field.name} own") }
    _ = depot("update 6 {every_field("new")}")
    expect depot("status") == every_index("scanned up to order 6, 2 in the side log")
    expect depot("build --steps 1") == every_index("merging, 2 in the side log")
    expect depot("build") == every_index("ready")

    for position, field in Field.all {
      unchanged = [1, 2, 3, 4, 5].filter(id => id != position + 1)
      expect found("{field.name} old-{field.name}") == "{unchanged} from the index"
      expect found("{field.name} own") == "[{position + 1}] from the index"
      expect found("{field.name} new-{field.name}") == "[6] from the index"
    }
  })
}

test "build resumes the unfinished builds at any stage, or just the one that it names"
    with scenarios {
  with_store(() => {
    add_orders(["A", "B", "A"])
    _ = depot("build tram --batch-size 2 --steps 1")
    _ = depot("build status --steps 1")
    _ = depot("build mechanic --steps 2")
    _ = depot("build note --steps 1")

    expect depot("build note") == "note: ready\n"
    expect depot("status").lines() == [
      "tram: scanned up to order 2, 0 in the side log",
      "status: merging, 0 in the side log",
      "mechanic: checking",
      "note: ready",
    ]

    expect depot("build") == "tram: ready\nstatus: ready\nmechanic: ready\n"
    expect depot("status") == "tram: ready\nstatus: ready\nmechanic: ready\nnote: ready\n"
  })
}

test "a build refuses a field or a size that makes no sense" with scenarios {
  with_store(() => {
    for arguments in [
      "colour",
      "''",
      "tram,tram",
      "tram,",
      "tram,colour",
      "tram,defect,status,note",
      "defect --batch-size 0",
      "defect --steps 0",
    ] {
      expect run_command("d build {arguments}").exit_code == 2
    }

    expect depot("status") == ""
  })
}

fn tamper_with_store(fields: Fields, id: OrderId, effect: Effect) {
  main_host().run_function(() => {
    var writer = store.open_writer("d")
    fixtures.tamper(edit writer, fields, id, effect)
  })
}

test "verify reports an index that doesn't match the table" with scenarios {
  (id, tampering) = each(fixtures.tamperings)
  with_store(() => {
    add_orders(["A", "A"])
    for field in ["tram", "defect"] { _ = depot("build {field}") }
    tamper_with_store(Fields(:defect), id, tampering)
    expect run_command("d verify") == CommandResult {
      ..failure(3, "the index on defect doesn't match the table"),
      stdout: "table: 2 orders\ntram: matches the table\n",
    }
  })
}

test "find reports an index entry that the table doesn't bear out" with scenarios {
  with_store(() => {
    add_orders(["A", "B"])
    _ = depot("build defect")
    tamper_with_store(Fields(:defect), 2, Effect { list: "A" })
    expect run_command("d find defect A") == CommandResult {
      ..failure(3, "the index on defect doesn't match the table"),
      stdout: depot("get 1"),
    }
  })
}

test "a build that finds a mismatch reports it, and queries keep reading the table" with scenarios {
  with_store(() => {
    add_orders(["A", "A"])
    expect depot("build defect --steps 2") == "defect: checking\n"
    tamper_with_store(Fields(:defect), 2, Effect { unlist: "A" })
    expect run_command("d build") == failure(3, "the index on defect doesn't match the table")
    expect depot("status") == "defect: checking\n" and found("defect A") == "[1, 2] from the table"
  })
}

// An edit this large doesn't fit in the head, so it writes a segment, and merges any earlier one.
fn large_update(id: Int, defect: Str) -> Text {
  "\{\"op\":\"update\",\"id\":{id},\"defect\":\"{defect}\",\"note\":\"{"n".repeat(66_000)}\"}\n"
}

// Leaves four orders in a segment, with the status index ready and the defect index half scanned.
fn with_half_built_index(scene: fn()) {
  with_store(() => {
    add_orders(["A", "B", "A", "B"])
    _ = depot("apply", large_update(4, "A"))
    _ = depot("build status")
    _ = depot("build defect --batch-size 2 --steps 1")
    scene()
  })
}

const reads: List<Text> = ["d find defect C", "d status", "d verify"]

test "whatever fails, an edit is made whole or not at all" with scenarios {
  set_time_limit(120s)
  (command, input) =
    each(("d update 1 --defect C --status done", Text("")), ("d apply", large_update(1, "C")))
  with_half_built_index(() => check_all_or_nothing(command, input: input, reads: reads))
}

// Removals aren't synced, so a power cut can bring an unused file back until the segment after.
test "after a kill or a disk failure, the next segment clears away what was left" with scenarios {
  set_time_limit(120s)
  with_store(() => {
    add_orders(["A"])
    _ = depot("apply", large_update(1, "B"))
    _ = simulate(except: [:power_loss], () => run_command("d apply", input: large_update(1, "C")))
    _ = depot("apply", large_update(1, "D"))

    names = main_host().run_function(() => io.list_names("d"))
    expect names[0].ends_with(".segment")
      and names[1..] == ["head", "queue.lock", "store.marker", "writer.lock"]
  })
}

test "whatever fails, init leaves no store or an empty one" with scenarios {
  with_no_store(() => {
    _ = simulate(() => run_command("d init"))
    expect depot("init") == "" and depot("add 1") == "added 1\n"
    power_loss()
    expect depot("verify") == "table: 1 order\n"
  })
}

// Commands that change the store in a single turn, or that read it.
table Concurrent | arguments: Str {
  add            | "d add 5 --defect C"
  update         | "d update 3 --defect C"
  delete         | "d delete 1"
  large_update   | "d apply"
  find           | "d find defect A"
}

test "two commands at once act as if one ran after the other" with scenarios {
  set_time_limit(120s)
  first = each(Concurrent.all)
  second = each(Concurrent.update, Concurrent.large_update)
  with_half_built_index(
    () => check_concurrent(
      first.arguments,
      second.arguments,
      reads: reads,
      first_input: large_update(1, "C"),
      second_input: large_update(1, "B"),
    )
  )
}

test "whatever fails, a build keeps its progress and then finishes" with scenarios {
  set_time_limit(120s)
  with_half_built_index(() => {
    _ = depot("update 1 --defect B")
    ended = simulate(() => run_command("d build --batch-size 1"))
    power_loss()

    stage = depot("status").lines()[0].trim_prefix("defect: ")
    expect ended.exit_code != 0 or stage == "ready"
    expect [
      "scanned up to order 2, 1 in the side log",
      "scanned up to order 3, 1 in the side log",
      "scanned up to order 4, 1 in the side log",
      "merging, 1 in the side log",
      "merging, 0 in the side log",
      "checking",
      "ready",
    ].has(stage)

    expect found("defect A") == "[3, 4] from the {if stage == "ready" { "index" } else { "table" }}"
    expect depot("build defect") == "defect: ready\n"
    expect found("defect A") == "[3, 4] from the index"
      and found("defect B") == "[1, 2] from the index"
  })
}

test "whatever fails while two builders and three editors race, acknowledged edits are found"
    with scenarios {
  set_time_limit(120s)
  with_half_built_index(() => {
    commands = [
      "update 1 --defect C",
      "delete 2",
      "add 5 --defect C",
      "build --batch-size 1",
      "build",
    ]
    ended = simulate(() => tasks.map_index(commands.size, at => run_command("d {commands[at]}")))
    power_loss()

    table = depot("list").lines().map(line => json.decode<Order>(line))
    if ended[0].stdout != "" { expect table.has(Order { id: 1, defect: "C" }) }
    if ended[1].stdout != "" { expect not table.any(order => order.id == 2) }
    if ended[2].stdout != "" { expect table.has(Order { id: 5, defect: "C" }) }

    expect depot("build defect") == "defect: ready\n"
    for defect in ["A", "B", "C"] {
      ids = table.filter(order => order.defect == defect).map(order => order.id)
      expect found("defect {defect}") == "{ids} from the index"
    }
  })
}

fn orders_in(folder: Str) -> List<Order> {
  expect run_command("{folder} verify").exit_code == 0
  run_command("{folder} list").stdout.lines().map(line => json.decode<Order>(line))
}

// Makes a store with one order, which is in a segment.
fn make_large_store(folder: Str, defect: Str) -> Order {
  for command in ["init", "add 1", "apply"] {
    expect run_command("{folder} {command}", input: large_update(1, defect)).exit_code == 0
  }

  orders_in(folder)[0]
}

// Runs a command in d, and calls `meanwhile` before one of its file operations, or after them all.
// A test that calls this runs once for each of them. Returns how the command ended, and which
// operation that was.
fn interrupted(
  arguments: Str,
  input: Str,
  meanwhile: fn(),
  max_operations: Int = 120,
) -> (CommandResult, Int) {
  operation = each(1..=max_operations)
  (ended, interruption) = sim.pause_at_file_operation(
    operation,
    5s,  // The pause lasts this long if `meanwhile` has to wait for the command.
    () => run_command("d {arguments}", input: input),
    _ => meanwhile(),
  )

  if interruption is none { meanwhile() }
  if operation == max_operations { expect interruption is none }  // So no operation was left out.
  (ended, operation)
}

test "whenever another store takes the folder's name, a command keeps to one of the two"
    with scenarios {
  set_time_limit(120s)
  command = each("apply", "build note", "get 1")
  with_no_store(() => {
    before = [make_large_store("d", "A"), make_large_store("backup", "B")]
    edit_line = `{"op":"update","id":1,"tram":"` + "t".repeat(66_000) + `"}`
    (ended, _) = interrupted(command, edit_line, () => main_host().run_function(() => {
      io.rename("d", "moved")
      io.rename("backup", "d")
    }))

    // Each has its own order still, and one of them has the edit just if it was acknowledged.
    after = orders_in("moved") + orders_in("d")
    expect after.map(order => Order { ..order, tram: "" }) == before
    expect after.count(order => order.tram != "") == ended.stdout.count("updated 1")

    if ended.exit_code != 0 {
      expect ended == failure(3, "the store in d was moved or replaced while this command ran")
    } else if command == "get 1" {
      expect before.has(json.decode<Order>(ended.stdout))
    } else {
      expect ended.stdout == if command == "apply" { "updated 1\n" } else { "note: ready\n" }
    }
  })
}

test "whenever the lock files are removed, no acknowledged edit is lost" with scenarios {
  set_time_limit(120s)
  command = each("apply", "build note", "init")
  with_no_store(() => {
    first = make_large_store("d", "A")
    (ended, _) = interrupted(command, large_update(1, "B"), () => {
      main_host().run_function(
        () => for name in io.list_names("d") {
          if name.ends_with(".lock") { io.remove("d/{name}") }
        }
      )

      expect run_command("d add 2").stdout == "added 2\n"
    })

    expect ended.exit_code == 0
    defect = if command == "apply" { "B" } else { "A" }
    expect orders_in("d") == [Order { ..first, defect }, Order { id: 2 }]
  })
}

test "a build says so if an earlier copy of the store is restored during its check" with scenarios {
  with_store(() => {
    add_orders(["A"])
    backup = scenarios.read_file_bytes("d/head") else panic("init made it")
    expect depot("build note --steps 2") == "note: checking\n"

    // The build checks the index, and then has to wait for the restore.
    (ended, _) = tasks.all(
      () => {
        _ = tasks.sleep(1s)
        run_command("d build")
      },
      () => main_host().run_function(() => {
        _turn = io.lock("d/")
        _ = tasks.sleep(2s)
        io.save("d/head", backup)
      }),
    )

    expect ended == failure(3, "the build on note was set back during its check: run it again")
    expect depot("status") == ""
  })
}

// The first version of the program wrote these two stores, and every later one has to read them. So
// never write them again: if the layout has to change, the program has to convert them.
//
// Each had orders 1 to 3, with every field "old". Its builds were started, and then order 2 became
// "new", order 3 was deleted and order 4 was added as "old". One has a segment under its head.
const built_store = embed "golden/built/"
const building_store = embed "golden/building/"

// Copies the files of a store in src/golden to d.
fn write_store(files: [(Str, [u8])]) {
  for (name, contents) in files { write_file("d/{name}", contents) }
}

fn expect_golden_orders() {
  expect depot("list").lines().map(line => json.decode<Order>(line))
    == [(OrderId(1), "old"), (OrderId(2), "new"), (OrderId(4), "old")].map(((id, age)) => Order {
      id,
      tram: "{age}-tram",
      defect: "{age}-defect",
      status: "{age}-status",
      mechanic: "{age}-mechanic",
      note: "{age}-note",
    })

  for field in Field.all {
    expect found("{field.name} old-{field.name}") == "[1, 4] from the index"
    expect found("{field.name} new-{field.name}") == "[2] from the index"
  }

  expect depot("verify") == "table: 3 orders\n" + every_index("matches the table")
}

test "the indexes that the first version built can still be read" with scenarios {
  with_store(() => {
    write_store(built_store)
    expect depot("status") == every_index("ready").replace("mechanic: ready", "mechanic: checking")
    expect depot("build") == "mechanic: ready\n"
    expect_golden_orders()
  })
}

test "the builds that the first version began can still be resumed" with scenarios {
  with_store(() => {
    write_store(building_store)
    expect depot("status").lines() == [
      "tram: scanned up to order 3, 2 in the side log",
      "defect: scanned up to order 3, 2 in the side log",
      "status: merging, 2 in the side log",
      "mechanic: scanned up to order 3, 2 in the side log",
      "note: merging, 1 in the side log",
    ]

    expect depot("build") == every_index("ready")
    expect_golden_orders()
  })
}

test "a query that meets a changed byte reports the file, and prints nothing" with scenarios {
  command = each(
    "list",
    "get 1",
    "find defect old-defect",
    "find mechanic old-mechanic",
    "search defect^=old",
    "search note!=",
    "verify",
  )
  with_store(() => {
    write_store(built_store)
    for (name, contents) in built_store {
      for position in 0..contents.size by 23 {
        var changed = copy contents
        changed[position] ^= 1
        write_file("d/{name}", changed)
        expect run_command("d {command}") == damaged(name)
      }

      write_file("d/{name}", contents)
    }
  })
}

// Calls `scene` while others hold locks. Each lets go when its time has passed.
fn while_locked(holders: [(Path, Duration)], scene: fn()) {
  _ = tasks.all(
    () => tasks.map(holders, ((path, time)) => main_host().run_function(() => {
      _held = io.lock(path)
      _ = tasks.sleep(1s + time)
    })),
    () => {
      _ = tasks.sleep(1s)
      scene()
    },
  )
}

const busy = failure(3, "the store in d is busy: gave up waiting for a turn")

test "an edit gives up after 30 seconds behind a writer that's stuck, and isn't made"
    with scenarios {
  with_store(() => {
    add_orders(["A"])
    before = depot("list")
    while_locked([("d/writer.lock", 1m)], () => {
      update = start_command("d update 1 --status open")
      expect update.wait_for_exit(29.9s) is none and update.wait_for_exit(0.2s) == 3
      expect (update.stdout(), update.stderr()) == ("", busy.stderr)
    })

    expect depot("list") == before
  })
}

// Every command that takes a turn, and what it prints in a store that has order 1.
table Writing | arguments: Str           | input: Str = ""          | output: Str = "" {
  init        | "init"
  add         | "add 2"                  | _                        | "added 2\n"
  update      | "update 1 --status open" | _                        | "updated 1\n"
  delete      | "delete 1"               | _                        | "deleted 1\n"
  apply       | "apply"                  | `{"op":"delete","id":1}` | "deleted 1\n"
  build       | "build defect"           | _                        | "defect: ready\n"
}

const queries_of_order_1: List<Text> = [
  "get 1", "list", "find defect A", "search defect=A", "status", "verify",
]

// Returns how a command ended, and the whole seconds that it took.
fn timed(arguments: Str, input: Str = "") -> (CommandResult, Int) {
  start = Clock.monotonic()
  ended = run_command("d {arguments}", input: input)
  (ended, (Clock.monotonic() - start).seconds())
}

// Returns what each query prints. None of them may wait.
fn prompt_answers() -> List<CommandResult> {
  queries_of_order_1.map(query => {
    (ended, seconds) = timed(query)
    expect seconds == 0
    ended
  })
}

// The seconds for which each stays in the way.
data Obstacles { waiter: Int = 0, writer: Int = 0, backup: Int = 0 }

test "whoever is in the way, a command has its turn within 30 seconds, or gives up then for good"
    with scenarios {
  set_time_limit(120s)
  command = each(Writing.all)
  held = each(
    Obstacles { waiter: 40 },
    Obstacles { writer: 40 },
    Obstacles { backup: 40 },
    Obstacles { waiter: 12, writer: 24, backup: 36 },
    Obstacles { waiter: 9, writer: 19, backup: 29 },
  )

  with_store(() => {
    add_orders(["A"])
    before = prompt_answers()
    longest = max(held.waiter, max(held.writer, held.backup))
    holders: List<(Path, Duration)> = [
      ("d/queue.lock", held.waiter * 1s),
      ("d/writer.lock", held.writer * 1s),
      ("d/", held.backup * 1s),
    ]

    while_locked(holders.map(((path, time)) => (path, time + 0.5s)), () => {
      expect prompt_answers() == before
      expect timed(command.arguments, command.input)
        == if longest < 30 {
          (CommandResult { stdout: command.output }, longest)
        } else {
          (busy, 30)
        }
    })

    if longest >= 30 { expect prompt_answers() == before }
  })
}

test "--wait sets the limit, in whole seconds from 1 up" with scenarios {
  command = each(Writing.all)
  with_store(() => {
    add_orders(["A"])
    before = prompt_answers()
    for wait in ["0", "-1", "1.5", "2s", "soon", ""] {
      ended = run_command("d {command.arguments} --wait={wait}", input: command.input)
      expect ended.exit_code == 2 and ended.stderr.contains("--wait")
    }

    while_locked([("d/", 35.5s)], () => {
      expect timed("{command.arguments} --wait 2", command.input) == (busy, 2)
      expect prompt_answers() == before
      expect timed("{command.arguments} --wait {Int.max_value()}", command.input)
        == (CommandResult { stdout: command.output }, 33)
    })
  })
}

test "apply waits afresh for each turn, and keeps what it acknowledged when it gives up"
    with scenarios {
  with_store(() => {
    process = start_command("d apply --wait 3")
    for id in 1..=3 {
      while_locked([("d/", if id < 3 { 2s } else { 4s })], () => {
        process.type_text("\{\"op\":\"add\",\"id\":{id}\}\n")
      })
    }

    expect process.wait_for_exit(1s) == 3
    expect (process.stdout(), process.stderr()) == ("added 1\nadded 2\n", busy.stderr)
    expect orders_in("d") == [Order { id: 1 }, Order { id: 2 }]
  })
}

test "wherever a build is suspended, an edit is made or gives up, and queries don't wait"
    with scenarios {
  set_time_limit(120s)
  with_store(() => {
    add_orders(["A"])
    (built, _) = interrupted("build defect --steps 1", "", () => {
      _ = prompt_answers()
      (ended, seconds) = timed("update 1 --defect B --wait 1")
      expect (ended, seconds) == (busy, 1) or (ended.stdout, seconds) == ("updated 1\n", 0)
      write_file("acknowledged", ended.stdout)
    })

    expect built.exit_code == 0 and depot("build") == "defect: ready\n"
    defect = if scenarios.read_file("acknowledged") == "" { "A" } else { "B" }
    expect orders_in("d") == [Order { id: 1, defect }]
  })
}

test "a build that gives up keeps its progress" with scenarios {
  steps = each(1..=4)
  with_store(() => {
    add_orders(["A", "B"])
    paused = depot("build defect --batch-size 1 --steps {steps}")
    while_locked([("d/", 2s)], () => { expect run_command("d build --wait 1") == busy })
    expect depot("status") == paused and depot("build") == "defect: ready\n"
  })
}

fn add_lines(ids: [Int]) -> Text { ids.map(id => "\{\"op\":\"add\",\"id\":{id}\}\n").join("") }

test "orders that were added while a scan was paused don't lengthen its steps" with scenarios {
  with_store(() => {
    add_orders(["A", "B", "A"])
    _ = depot("build defect --batch-size 1 --steps 1")
    _ = depot("apply", add_lines([4, 5, 6, 7, 8]) + `{"op":"update","id":1,"defect":"C"}`)
    expect depot("build --batch-size 2 --steps 2")
      == "defect: scanned up to order 5, 1 in the side log\n"
    expect depot("build") == "defect: ready\n" and found("defect A") == "[3] from the index"
  })
}

type SmallId = Int where 1 <= it <= 40
type SmallCount = Int where 1 <= it <= 3

// Some orders are added, and then a build is run while nobody edits.
data Session { adds: List<SmallId>, size: SmallCount, steps: SmallCount }

// The version before --wait wrote this store, so never write it again. It had orders 1 to 3, and
// then 4 to 8 were added while its scan was paused after order 1.
const paused_store = embed "golden/paused/"

test "while nobody edits, each step scans just one batch, whatever was added before" (
  sessions: List<Session>,
) with scenarios {
  with_store(() => {
    write_store(paused_store)
    var table = Set.of([1, 2, 3, 4, 5, 6, 7, 8]), scanned = 1
    for session in sessions {
      var added = List<Int>()
      for id in session.adds {
        if table.add(id) { added.push(id) }
      }

      _ = depot("apply", add_lines(added))
      ahead = table.keys().filter(id => id > scanned).sorted()
      stage = depot("build --batch-size {session.size} --steps {session.steps}")
      scanned = ahead.get(session.size * session.steps - 1) else {
        expect not stage.contains("scanned")
        return
      }

      expect stage.starts_with("defect: scanned up to order {scanned},")
    }
  })
}

test "a build that's left running ends, though more than a batch is added for each step"
    with scenarios {
  with_store(() => {
    _ = depot("apply", add_lines(List.filled_by(20, at => at + 1)))
    builder = start_command("d build defect --batch-size 1")
    var rounds = 0
    while builder.wait_for_exit(0s) is none {
      rounds += 1
      expect rounds <= 60
      _ = depot("apply", add_lines(List.filled_by(10, at => 20 + 10 * rounds + at)))
    }

    expect rounds > 1 and builder.stdout() == "defect: ready\n"
  })
}

test "a store is made beside other files, and its build is paused, resumed and used"
    with scenarios {
  with_no_store(() => {
    write_file("d/readme.txt", "Work orders go here.\n")
    defects = ["BRK-02", "DOOR-1", "BRK-02", "PAN-3", "PAN-3", "PAN-3", "BRK-02", "PAN-3"]
    adds =
      List.filled_by(8, at => "\{\"op\":\"add\",\"id\":{at + 1},\"defect\":\"{defects[at]}\"\}\n")
    expect depot("init --wait 5") == ""
    expect depot("apply --wait 1", adds[..3].join("")) == "added 1\nadded 2\nadded 3\n"
    expect depot("build defect --batch-size 1 --steps 1")
      == "defect: scanned up to order 1, 0 in the side log\n"

    expect depot("apply", adds[3..].join("") + `{"op":"update","id":1,"defect":"BRK-07"}` + "\n")
      == "added 4\nadded 5\nadded 6\nadded 7\nadded 8\nupdated 1\n"
    expect depot("build --batch-size 2 --steps 2")
      == "defect: scanned up to order 5, 1 in the side log\n"

    refused = run_command("d add 9 --defect BRK-02 --wait 0")
    expect (refused.exit_code, refused.stdout) == (2, "") and refused.stderr.contains("wait")
    expect depot("build --wait 60") == "defect: ready\n"
    expect found("defect BRK-02") == "[3, 7] from the index"
  })
}

fn remove_file(name: Str) { main_host().run_function(() => io.remove("d/{name}")) }

test "a small store that has lost its head isn't taken for no store" with scenarios {
  with_store(() => {
    _ = depot("add 1")
    remove_file("head")
    expect run_command("d list") == damaged("head") and run_command("d init") == damaged("head")
  })
}

type Origin = small | large | earlier_small | earlier_large

// Leaves a store in d that has order 1.
fn make_store(origin: Origin) {
  match origin {
    :small => for command in ["init", "add 1"] { _ = depot(command) }
    :large => _ = make_large_store("d", "A")
    :earlier_small => write_store(building_store)
    :earlier_large => write_store(built_store)
  }
}

// Returns the files that can hold orders, with the head last.
fn data_files() -> List<(Text, List<u8>)> {
  main_host().run_function(() => {
    names = io.list_names("d").filter(name => name == "head" or name.ends_with(".segment"))
    names.map(name => (name, io.read("d/{name}")))
  })
}

test "whichever files a store loses, every command reports it until they're put back"
    with scenarios {
  set_time_limit(120s)
  origin = each(Origin.all)
  change = each(Writing.init, Writing.update, Writing.apply, Writing.build)
  with_no_store(() => {
    make_store(origin)
    _ = depot(change.arguments, change.input)
    before = prompt_answers()
    lost = data_files().filter(_ => each(false, true))
    (reported, _) = lost.last() else return
    for (name, _) in lost { remove_file(name) }
    if each(false, true) {
      for name in ["queue.lock", "writer.lock"] { remove_file(name) }
    }

    left = data_files()
    for command in Writing.all {
      expect run_command("d {command.arguments}", input: command.input) == damaged(reported)
    }

    expect prompt_answers().all(answer => answer == damaged(reported)) and data_files() == left
    for (name, contents) in lost { write_file("d/{name}", contents) }
    expect prompt_answers() == before and depot("add 9") == "added 9\n"
  })
}

test "whatever fails in an init and the first add, init works and a lost head is noticed"
    with scenarios {
  set_time_limit(120s)
  with_no_store(() => {
    added = simulate(() => {
      _ = run_command("d init")
      run_command("d add 1")
    })

    power_loss()
    if added.stdout == "" { expect depot("init") == "" }
    remove_file("head")
    expect run_command("d init") == damaged("head")
  })
}

test "a store that's made during a command is never taken for a damaged one" with scenarios {
  set_time_limit(120s)
  command = each("list", "build", "init")
  with_no_store(() => {
    write_file("d/readme.txt", "")
    (ended, _) = interrupted(command, "", () => { expect depot("init") == "" })
    no_store = failure(3, "there's no store in d: make one with init")
    expect ended == CommandResult {} or (command != "init" and ended == no_store)
  })
}

test "a damaged store can be put aside, and a new one made in its place" with scenarios {
  with_store(() => {
    _ = depot("add 1")
    remove_file("head")
    main_host().run_function(() => io.rename("d", "damaged"))
    expect depot("init") == "" and depot("list") == ""
  })
}

fn ids_in(printed: Str) -> List<Int> { printed.lines().map(line => json.decode<Order>(line).id) }

test "a search prints the orders that meet every condition, as list does" with scenarios {
  with_store(() => {
    _ = depot("add 4 --tram 204 --defect BRK-02 --status done")
    _ = depot("add 3 --tram 204 --defect brk-02 --status open --note 'a=b, c!=d'")
    _ = depot("add 2 --tram 20 --defect BRK-07 --status 'open '")
    _ = depot("add 1 --tram 204 --defect BRK --status open --note =")
    expect depot("search") == depot("list") and depot("search tram=20") == depot("get 2")

    expect ids_in(depot("search tram=204 status=open")) == [1, 3]
    expect ids_in(depot("search defect^=BRK status!=done")) == [1, 2]
    expect ids_in(depot("search defect^=BRK defect!=BRK defect!=BRK-07")) == [4]
    expect ids_in(depot("search note=")) == [2, 4] and ids_in(depot("search note!=")) == [1, 3]
    expect ids_in(depot("search note^=")) == [1, 2, 3, 4]
    expect ids_in(depot("search note==")) == [1] and ids_in(depot("search 'note=a=b, c!=d'")) == [3]
    expect depot("search tram=204 tram=20") == "" and depot("search tram=311") == ""
  })
}

test "a search refuses a condition that it can't read" with scenarios {
  with_store(() => {
    _ = depot("add 1")
    expect run_command("d search tram= tram") == failure(2, "the condition tram has no =, != or ^=")
    expect run_command("d search colour=red")
      == failure(2, "there's no field colour: use tram, defect, status, mechanic or note")
    for bad in ["", "=", "!=1", "tram!", "tram^1", "tram!^=1", "tram>=1", "tram =1", "Tram=1"] {
      ended = run_command("d search '{bad}'")
      expect (ended.exit_code, ended.stdout) == (2, "")
    }
  })
}

test "a search counts its matches, in all or by a field's values" with scenarios {
  with_store(() => {
    add_orders(["B", "A", `'"C"'`, "B", "''", "D"])
    expect depot("search defect!=D --count") == "5\n" and depot("search defect=E --count") == "0\n"
    expect depot("search defect=E --count-by defect") == ""
    expect depot("search --count-by defect defect!=D").lines() == [
      `{"defect":"B","count":2}`,
      `{"defect":"","count":1}`,
      `{"defect":"\"C\"","count":1}`,
      `{"defect":"A","count":1}`,
    ]

    _ = depot("apply", add_lines(List.filled_by(1000, at => at + 7)))
    expect depot("search --count") == "1006\n"
    expect depot("search --count-by note") == `{"note":"","count":1006}` + "\n"
    for options in ["--count --count-by tram", "--count-by id", "--count-by tram,status"] {
      ended = run_command("d search {options}")
      expect (ended.exit_code, ended.stdout) == (2, "")
    }
  })
}

test "an index on several fields is built as any other, and edits to each field reach it"
    with scenarios {
  with_store(() => {
    for id in 1..=6 { _ = depot("add {id} {every_field("old")}") }
    expect depot("build note,tram,status --batch-size 5 --steps 1")
      == "note,tram,status: scanned up to order 5, 0 in the side log\n"

    for position, field in Field.all { _ = depot("update {position + 1} --{field.name} new") }
    _ = depot("delete 6")
    expect depot("build --steps 1") == "note,tram,status: merging, 3 in the side log\n"
    expect depot("build") == "note,tram,status: ready\n"
    _ = depot("update 2 --status done")
    expect depot("verify") == "table: 5 orders\nnote,tram,status: matches the table\n"
    expect found("note new") == "[5] from the table"
  })
}

test "indexes are listed by comparing their fields in turn" with scenarios {
  names = [
    "tram", "tram,defect,note", "tram,status", "tram,status,defect", "defect", "status,tram",
    "note",
  ]
  with_store(() => {
    _ = depot("add 1")
    for name in names.reversed() { _ = depot("build {name} --steps 2") }
    expect depot("status") == names.map(name => "{name}: checking\n").join("")
    expect depot("build") == names.map(name => "{name}: ready\n").join("")
    expect depot("verify")
      == "table: 1 order\n" + names.map(name => "{name}: matches the table\n").join("")
  })
}

test "an index that has an order under another's values is reported, and never ready"
    with scenarios {
  is_ready = each(false, true)
  fields = Fields(:tram, :status)
  with_store(() => {
    _ = depot("add 1 --tram 204 --status x")
    _ = depot("build tram,status --steps {if is_ready { 3 } else { 2 }}")
    right = entry_texts.text_of(Order { id: 1, tram: "204", status: "x" }, fields)
    wrong = entry_texts.text_of(Order { id: 1, tram: "20", status: "4x" }, fields)
    tamper_with_store(fields, 1, Effect { unlist: right, list: wrong })

    ended = run_command(if is_ready { "d verify" } else { "d build" })
    expect CommandResult { ..ended, stdout: "" }
      == failure(3, "the index on tram,status doesn't match the table")
    expect depot("status") == "tram,status: {if is_ready { "ready" } else { "checking" }}\n"
  })
}

fn admits_versions_before_bar() -> Bool {
  main_host().run_function(() => heads.admits_versions_before_bar("d"))
}

test "whatever fails, the bar is set just when an index on several fields has been started"
    with scenarios {
  set_time_limit(120s)
  with_half_built_index(() => {
    expect admits_versions_before_bar()
    _ = simulate(() => run_command("d build tram,status --batch-size 1 --steps 1"))
    power_loss()
    _ = depot("apply", large_update(1, "C"))
    expect admits_versions_before_bar() == not depot("status").contains("tram,status")
  })
}

// Returns what a search prints, and what it says that it read.
fn searched(arguments: Str) -> (Text, Text) {
  ended = run_command("d search {arguments} --explain")
  expect ended.exit_code == 0 and ended.stderr.starts_with("depot: read the ")
  (ended.stdout, ended.stderr.trim_prefix("depot: read the ").trim_suffix("\n"))
}

test "searches and counts read an index on two fields once it's ready" with scenarios {
  rows = [
    ("204", "BRK-07", "open"),
    ("204", "DOOR-1", "open"),
    ("20", "4BRK-02", "open"),
    ("204", "BRK-02", "done"),
    ("311", "BRK-02", "open"),
    ("204", "BRK-02", "parts"),
    ("204", "brk-02", "open"),
    ("311", "brk-02", "open"),
  ]

  with_store(() => {
    for at, (tram, defect, status) in rows {
      _ = depot("add {at + 1} --tram {tram} --defect {defect} --status {status}")
    }

    expect depot("build tram,defect --batch-size 3 --steps 1")
      == "tram,defect: scanned up to order 3, 0 in the side log\n"
    for change in ["2 --defect BRK-09", "1 --mechanic Ann", "5 --tram 204"] {
      _ = depot("update {change}")
    }

    expect searched("tram=204 defect^=BRK- --count") == ("5\n", "table")

    expect depot("build") == "tram,defect: ready\n"
    expect searched("tram=204 defect^=BRK- --count") == ("5\n", "index on tram,defect")
    expect searched("status!=done defect^=BRK- tram=204")
      == ([1, 2, 5, 6].map(id => depot("get {id}")).join(""), "index on tram,defect")

    counts = [
      `{"defect":"BRK-02","count":2}`,
      `{"defect":"4BRK-02","count":1}`,
      `{"defect":"BRK-07","count":1}`,
      `{"defect":"BRK-09","count":1}`,
      `{"defect":"brk-02","count":1}`,
      "",
    ]

    expect searched("tram^=20 status!=done --count-by defect")
      == (counts.join("\n"), "index on tram,defect")
    expect searched("tram=204 tram=20") == ("", "index on tram,defect")
    expect searched("defect=BRK-09") == (depot("get 2"), "table")
  })
}

test "a search reports an index entry that the table doesn't bear out, and prints no count"
    with scenarios {
  with_store(() => {
    add_orders(["AA", "AB", "AA"])
    _ = depot("build defect")
    tamper_with_store(Fields(:defect), 2, Effect { unlist: "AB", list: "AC" })
    mismatch = failure(3, "the index on defect doesn't match the table")
    expect run_command("d search defect^=A") == CommandResult { ..mismatch, stdout: depot("get 1") }
    for option in ["--count", "--count-by defect"] {
      expect run_command("d search defect^=A {option}") == mismatch
    }
  })
}

test "whatever fails while builders and editors race, searches agree with the table"
    with scenarios {
  set_time_limit(120s)
  with_half_built_index(() => {
    commands = [
      "update 1 --defect C",
      "update 3 --status done",
      "delete 2",
      "build status,defect --batch-size 1",
      "build status,defect",
      "search status= defect^=A",
    ]

    ended = simulate(() => tasks.map_index(commands.size, at => run_command("d {commands[at]}")))
    power_loss()
    if ended[5].exit_code == 0 {
      expect ids_in(ended[5].stdout).filter(id => id != 1 and id != 3) == [4]
    }

    table = orders_in("d")
    if ended[0].stdout != "" { expect table.has(Order { id: 1, defect: "C" }) }
    if ended[1].stdout != "" {
      expect table.has(Order { id: 3, defect: "A", status: "done" })
    }

    if ended[2].stdout != "" { expect not table.any(order => order.id == 2) }

    expect depot("build status,defect") == "status,defect: ready\n"
    for defect in ["A", "B", "C"] {
      matching = table.filter(order => order.status == "" and order.defect == defect)
      expect searched("status= defect={defect}")
        == (matching.map(order => "{json.encode(order)}\n").join(""), "index on status,defect")
    }
  })
}

// The first version with indexes on several fields wrote this store, so never write it again. Its
// three orders had the note "old", and order 1 became "new" behind the scan.
const several_store = embed "golden/several/"

test "the first indexes on several fields can still be read and resumed" with scenarios {
  with_store(() => {
    write_store(several_store)
    expect depot("status")
      == "tram,status: ready\nnote,tram,status: scanned up to order 2, 1 in the side log\n"
    expect searched("tram=204 status=open") == (depot("get 1"), "index on tram,status")
    expect depot("build") == "note,tram,status: ready\n"
    expect searched("note=old tram^=204")
      == (depot("get 2") + depot("get 3"), "index on note,tram,status")
    expect orders_in("d").map(order => order.tram) == ["204", "204\u{0}", "204"]
  })
}

test "a drop removes just the index that it names" with scenarios {
  adds = [
    `{"op":"add","id":1,"tram":"204","defect":"BRK-02","status":"open"}`,
    `{"op":"add","id":2,"tram":"311","defect":"DOOR-1","status":"open"}`,
    `{"op":"add","id":3,"tram":"204","defect":"PAN-03","status":"done"}`,
  ]

  with_store(() => {
    expect depot("apply", adds.join("\n")) == "added 1\nadded 2\nadded 3\n"
    expect depot("build tram") == "tram: ready\n"
    paused = depot("build tram,status --batch-size 2 --steps 1")
    expect paused == "tram,status: scanned up to order 2, 0 in the side log\n"

    expect depot("drop tram --wait 5") == "tram: dropped\n" and depot("status") == paused
    expect found("tram 204") == "[1, 3] from the table"
    expect run_command("d drop status,tram") == failure(1, "there's no index on status,tram")
    expect depot("build") == "tram,status: ready\n"
    expect searched("tram=311") == (depot("get 2"), "index on tram,status")
    expect depot("verify") == "table: 3 orders\ntram,status: matches the table\n"
  })
}

test "a drop that's refused changes nothing" with scenarios {
  with_half_built_index(() => {
    before = data_files()
    for name in ["tram", "status,defect"] {
      expect run_command("d drop {name}") == failure(1, "there's no index on {name}")
    }

    for bad in ["", "''", "colour", "status,", "status,status", "status defect"] {
      ended = run_command("d drop {bad}")
      expect (ended.exit_code, ended.stdout) == (2, "")
    }

    expect data_files() == before and admits_versions_before_bar()
    expect run_command("e drop tram") == failure(3, "there's no store in e: make one with init")
  })
}

test "an index that's dropped at any stage is gone, and can be built afresh" with scenarios {
  steps = each(0..=5)
  is_in_segment = each(false, true)
  with_half_built_index(() => {
    _ = depot("update 1 --defect B")
    for _ in 0..steps { _ = depot("build --batch-size 2 --steps 1") }
    if is_in_segment { _ = depot("apply", large_update(4, "A")) }
    before = depot("list")

    expect depot("drop defect") == "defect: dropped\n" and depot("list") == before
    expect run_command("d drop defect") == failure(1, "there's no index on defect")
    expect depot("build") == "" and depot("status") == "status: ready\n"
    expect depot("verify") == "table: 4 orders\nstatus: matches the table\n"

    // Whatever was left of the old index would be wrong after these.
    for command in ["update 1 --defect C", "delete 2"] { _ = depot(command) }
    expect found("defect A") == "[3, 4] from the table"
    expect depot("build defect --batch-size 1 --steps 1")
      == "defect: scanned up to order 1, 0 in the side log\n"
    expect depot("build") == "defect: ready\n" and found("defect B") == "[] from the index"
    expect found("defect C") == "[1] from the index"
  })
}

test "a drop waits for its turn as any other writer does" with scenarios {
  with_half_built_index(() => {
    before = depot("status")
    expect run_command("d drop status --wait 0").exit_code == 2
    while_locked([("d/", 35.5s)], () => {
      expect timed("drop status --wait 2") == (busy, 2) and timed("drop status") == (busy, 30)
      expect depot("status") == before
      expect timed("drop status") == (CommandResult { stdout: "status: dropped\n" }, 3)
    })
  })
}

test "whatever fails, a drop is made whole or not at all" with scenarios {
  set_time_limit(120s)
  name = each("status", "defect")
  with_half_built_index(() => check_all_or_nothing("d drop {name}", reads: reads))
}

test "whatever fails, an index that was reported gone stays gone" with scenarios {
  set_time_limit(120s)
  with_half_built_index(() => {
    before = orders_in("d")
    ended = simulate(() => {
      dropped = [run_command("d drop status"), run_command("d drop status")]
      _ = run_command("d apply", input: large_update(4, "A"))
      dropped
    })

    power_loss()
    expect orders_in("d") == before
    if ended.any(drop => drop.stdout != "" or drop.exit_code == 1) {
      expect depot("status") == "defect: scanned up to order 2, 0 in the side log\n"
    }

    _ = depot("update 1 --status done")
    expect depot("build status") == "status: ready\n" and depot("build") == "defect: ready\n"
    expect found("status ''") == "[2, 3, 4] from the index"
  })
}

test "the indexes that the first version wrote can be dropped" with scenarios {
  origin = each(Origin.earlier_small, Origin.earlier_large)
  with_no_store(() => {
    make_store(origin)
    for field in Field.all {
      others = depot("status").lines().filter(line => not line.starts_with(field.name)).join("\n")
      expect depot("drop {field.name}") == "{field.name}: dropped\n"
      expect depot("status").trim() == others
    }

    expect not main_host().run_function(() => heads.admits_versions_before_cleared("d"))
    for field in Field.all { _ = depot("build {field.name}") }
    expect_golden_orders()
  })
}

fn was_dropped(names: Str) -> CommandResult { failure(1, "{names}: dropped while this build ran") }

// Runs a command, and calls `meanwhile` while that waits for its first turn. The lock file that
// holds it up has been removed by then, so other writers get past. Returns how the command ended,
// and what `status` printed before it went on.
fn overtaken(arguments: Str, meanwhile: fn()) -> (CommandResult, Text) {
  (_, ended, status) = tasks.all(
    () => main_host().run_function(() => {
      _held = io.lock("d/queue.lock")
      _ = tasks.sleep(5s)
    }),
    () => {
      _ = tasks.sleep(1s)
      run_command("d {arguments}")
    },
    () => {
      _ = tasks.sleep(2s)
      remove_file("queue.lock")
      meanwhile()
      depot("status")
    },
  )

  (ended, status)
}

test "a running build goes on with the others, and then names each index that was dropped"
    with scenarios {
  with_store(() => {
    add_orders(["A", "B"])
    for name in ["tram", "tram,status", "defect", "note"] { _ = depot("build {name} --steps 1") }
    (ended, _) = overtaken("build", () => {
      for name in ["defect", "tram"] { _ = depot("drop {name}") }
    })

    expect ended == CommandResult {
      ..was_dropped("tram and defect"),
      stdout: "tram,status: ready\nnote: ready\n",
    }

    expect depot("status") == ended.stdout
  })
}

test "a running build reports a drop, though the index has been started again" with scenarios {
  steps = each(1..=3)
  new_steps = each(1..=3)
  with_store(() => {
    add_orders(["A", "B"])
    _ = depot("build defect --steps {steps}")
    (ended, again) = overtaken("build defect", () => {
      _ = depot("drop defect")
      _ = depot("build defect --steps {new_steps}")
    })

    expect ended == was_dropped("defect") and depot("status") == again
  })
}

test "wherever a build has got to when its index is dropped, it doesn't bring it back"
    with scenarios {
  set_time_limit(120s)
  with_store(() => {
    add_orders(["A"])
    for name in ["defect", "note"] { _ = depot("build {name} --steps 1") }
    (ended, operation) =
      interrupted("build", "", () => _ = depot("drop defect"), max_operations: 200)
    expect depot("status") == "note: ready\n"

    // The drop may also come before the build's first read, or after its last.
    expect ended == CommandResult { ..was_dropped("defect"), stdout: "note: ready\n" }
      or (operation < 10 and ended == CommandResult { stdout: "note: ready\n" })
      or ended == CommandResult { stdout: "defect: ready\nnote: ready\n" }
  })
}

test "whatever fails while builders, editors and drops race, an acknowledged drop holds"
    with scenarios {
  set_time_limit(120s)
  with_half_built_index(() => {
    update = "update 1 --defect C --status done"
    commands = ["build --batch-size 1", "build", "drop defect", "drop defect", update]
    ended = simulate(() => tasks.map_index(commands.size, at => run_command("d {commands[at]}")))
    power_loss()

    drops = ended[2..4].count(drop => drop.stdout != "")
    expect drops <= 1 and (drops == 0 or depot("status") == "status: ready\n")
    table = orders_in("d")
    expect table.map(order => order.id) == [1, 2, 3, 4]
    if ended[4].stdout != "" { expect table[0].defect == "C" }

    expect depot("build defect") == "defect: ready\n"
    ids = table.filter(order => order.defect == "A").map(order => order.id)
    expect found("defect A") == "{ids} from the index"
  })
}

// The first version with `drop` wrote this store, so never write it again. Its segment still has a
// dropped index, which lists all three orders under the note "old". Order 1 then became "new".
const dropped_store = embed "golden/dropped/"

test "an index that the first `drop` left in a segment stays gone" with scenarios {
  with_store(() => {
    write_store(dropped_store)
    expect depot("status") == "tram: ready\n" and found("note old") == "[2, 3] from the table"
    expect depot("build note") == "note: ready\n" and found("note old") == "[2, 3] from the index"
    expect found("tram 204") == "[1, 2, 3] from the index"
  })
}

// Flips a bit in a file, at the position that `choose` finds in it.
fn flip_bit(name: Str, choose: fn([u8]) -> Int?) {
  var contents = scenarios.read_file_bytes("d/{name}") else panic("the store has that file")
  contents[choose(contents) else panic("the file has that part")] ^= 1
  write_file("d/{name}", contents)
}

// Returns a line for each of the first orders, whose note is its number and then `filler` 4,100
// times. So each order fills a block, and so does each of their entries in an index on notes.
fn long_notes(op: Str, filler: Str, count: Size = 20) -> Text {
  List
    .filled_by(count, at => {
      "\{\"op\":\"{op}\",\"id\":{at + 1},\"note\":\"{at + 1}{filler.repeat(4100)}\"\}\n"
    })
    .join("")
}

test "verify reports damage to an unfinished index" with scenarios {
  with_store(() => {
    _ = depot("apply", long_notes("add", "a"))
    _ = depot("build note --batch-size 19 --steps 1")
    flip_bit("000002.segment", saved => saved.size / 3)
    expect run_command("d verify") == damaged("000002.segment")
    expect run_command("d build") == damaged("000002.segment")
  })
}

test "verify reports damage to an unfinished index in a segment after the table's" with scenarios {
  with_store(() => {
    _ = depot("apply", long_notes("add", "a", count: 120))
    _ = depot("build note --batch-size 19 --steps 1")
    files = data_files()
    (newest, _) = files[files.size - 2]
    flip_bit(newest, saved => saved.size / 4)

    // The damage is past the first segment, and where no read of the table meets it.
    expect newest != files[0].0 and depot("search --count") == "120\n"
    expect run_command("d verify") == damaged(newest)
  })
}

// Between them these read every record, and end by merging every segment.
const thorough_commands: List<Text> = [
  "list",
  "status",
  "find note 1a",
  "search note^=",
  "search note^= tram=",
  "build",
  "build note",
  "build note,tram",
  "search note^=",
  "verify",
  "drop tram",
]

test "wherever a bit is flipped, verify reports it, or else no command ever does" with scenarios {
  set_time_limit(120s)
  has_dropped = each(false, true)
  place = each(0..40)
  with_store(() => {
    // This leaves replaced orders, a ready index, an unfinished one and its side log, each with
    // blocks of its own.
    _ = depot("apply", long_notes("add", "a"))
    for name in ["tram", "note", "note,tram --batch-size 19 --steps 1"] {
      _ = depot("build {name}")
    }

    _ = depot("apply", long_notes("update", "b", count: 6))
    if has_dropped { _ = depot("drop note") }
    expect depot("verify").starts_with("table: 20 orders\ntram: matches the table\n")

    files = data_files()
    var position = files.sum(((_, contents)) => contents.size) * place / 40, at = 0
    while position >= files[at].1.size {
      position -= files[at].1.size
      at += 1
    }

    flip_bit(files[at].0, _ => position)
    verified = run_command("d verify")
    if verified.exit_code != 0 or not has_dropped {
      expect CommandResult { ..verified, stdout: "" } == damaged(files[at].0)
      return
    }

    for command in thorough_commands { _ = depot(command) }
    _ = depot("apply", long_notes("update", "c"))
  })
}

// Leaves 60 orders in a segment of over 240 KB, with dropped indexes on defect and note.
fn with_dropped_indexes(scene: fn()) {
  with_store(() => {
    _ = depot("apply", long_notes("add", "a", count: 60))
    for command in ["build defect", "build note", "drop defect", "drop note"] { _ = depot(command) }
    scene()
  })
}

fn limit_files(bytes: Int) { main_host().edit_disk(disk => disk.max_file_size = bytes) }

test "edits go on after a drop, though there's no room to get its space back" with scenarios {
  with_dropped_indexes(() => {
    limit_files(200_000)
    ended = run_command("d apply", input: large_update(1, "B"))
    expect (ended.exit_code, ended.stdout) == (0, "updated 1\n")
    expect ended.stderr.lines().size == 1 and ended.stderr.contains("too large")
    expect found("defect B") == "[1] from the table"
  })
}

type Hindrance = file_limit | full_disk | damaged_order

// Calls `scene` while the dropped indexes' space can't come back.
fn hindered_by(hindrance: Hindrance, scene: fn()) {
  (name, sound) = data_files()[0]
  match hindrance {
    :file_limit => limit_files(200_000)
    :full_disk => main_host().edit_disk(disk => disk.free_bytes = 300_000)
    :damaged_order => flip_bit(name, saved => saved.find_bytes("30aaa"))
  }

  scene()
  limit_files(1_000_000_000)
  main_host().edit_disk(disk => disk.free_bytes = 1_000_000_000)
  write_file("d/{name}", sound)
}

// Only the index on note has a second copy of this order's note.
fn has_space_back() -> Bool {
  data_files().sum(((_, contents)) => contents.utf8_lossy().count("30aaa")) == 1
}

// Makes an edit that writes a segment, and returns whether it reported a failed try.
fn large_edit_complains(defect: Str) -> Bool {
  ended = run_command("d apply", input: large_update(1, defect))
  expect (ended.exit_code, ended.stdout) == (0, "updated 1\n") and ended.stderr.lines().size <= 1
  ended.stderr != ""
}

test "whatever holds a drop's space up, edits and builds go on, and it comes back afterwards"
    with scenarios {
  set_time_limit(120s)
  hindrance = each(Hindrance.all)
  edits = each(1, 3, 40)
  with_dropped_indexes(() => {
    hindered_by(hindrance, () => {
      tries = List.filled_by(edits, _ => large_edit_complains("B"))
      expect tries[0] and tries.count(has_tried => has_tried) <= 6
      expect depot("status") == "" and depot("delete 2") == "deleted 2\n"
      if hindrance is :damaged_order {
        for command in ["get 30", "delete 30", "build defect", "verify"] {
          expect run_command("d {command}") == damaged(data_files()[0].0)
        }
      } else {
        // The new index goes into segments too, beside those that have the old one.
        _ = depot("build defect --batch-size 30 --steps 1")
        _ = large_edit_complains("C")
        expect depot("build") == "defect: ready\n"
        _ = large_edit_complains("C")
        expect found("defect C") == "[1] from the index"
        expect depot("verify") == "table: 59 orders\ndefect: matches the table\n"
      }

      expect not has_space_back()
    })

    for _ in 0..min(edits + 2, 16) { expect not large_edit_complains("D") }
    expect has_space_back() and depot("build defect") == "defect: ready\n"
    expect found("defect D") == "[1] from the index" and orders_in("d").size == 59
  })
}

test "a run says once why a drop's space can't come back, and gets it back when it can"
    with scenarios {
  hindrance = each(Hindrance.all)
  with_dropped_indexes(() => {
    process = start_command("d apply")
    hindered_by(
      hindrance,
      () => for edits in 1..=6 {
        process.type_text(large_update(1, "B"))
        expect becomes_true(1s, () => process.stdout().lines().size == edits)
        scenarios.wait(40s)
      },
    )

    scenarios.wait(1m)
    for _ in 0..4 { process.type_text(large_update(1, "C")) }
    process.close_input()
    expect process.wait_for_exit(1s) == 0 and process.stderr().lines().size == 1
    expect has_space_back()
  })
}

test "a build's steps go on, though there's no room to get a drop's space back" with scenarios {
  with_dropped_indexes(() => {
    limit_files(240_000)
    ended = run_command("d build note --batch-size 17 --steps 1")
    expect ended.exit_code == 0 and ended.stderr.lines().size == 1
    expect ended.stdout == "note: scanned up to order 17, 0 in the side log\n"
  })
}

test "an index that's rebuilt and dropped again while its space waits leaves nothing to the next"
    with scenarios {
  with_dropped_indexes(() => {
    (name, sound) = data_files()[0]
    flip_bit(name, saved => saved.find_bytes("50aaa"))

    // The second build's segment is large enough to stay out of the edit's merge.
    expect run_command("d build note --batch-size 40 --steps 1").exit_code == 0
    expect depot("drop note") == "note: dropped\n" and large_edit_complains("B")
    expect depot("delete 2") == "deleted 2\n"

    write_file("d/{name}", sound)
    expect depot("build note") == "note: ready\n"
    expect found("note 2{"a".repeat(4100)}") == "[] from the index"
  })
}

test "whatever fails while editors race and a drop's space comes back, no edit is lost"
    with scenarios {
  set_time_limit(120s)
  with_half_built_index(() => {
    _ = depot("drop status")
    ended = simulate(() => tasks.map_index(2, at => {
      run_command("d apply", input: large_update(at + 1, "C"))
    }))

    power_loss()
    table = orders_in("d")
    expect table.size == 4 and not depot("status").contains("status")
    for at, editor in ended { expect editor.stdout == "" or table[at].defect == "C" }
  })
}

test "an update with a null is an invalid line, and no part of it is made" with scenarios {
  input = [
    `{"op":"add","id":1,"tram":"204","status":"open","mechanic":"Ann"}`,
    `{"op":"add","id":2,"tram":"311","status":"open","mechanic":"Bo"}`,
    `{"op":"update","id":2,"status":"done","mechanic":null}`,
    `{"op":"add","id":3,"mechanic":"Bo"}`,
  ]

  later_input = [
    `{"op":"update","id":1,"status":"done","mechanic":"","note":"null"}`,
    `{"op":"update","id":1,"note":null}`,
  ]

  with_store(() => {
    expect depot("build mechanic") == "mechanic: ready\n"
    expect run_command("d apply", input: input.join("\n"))
      == CommandResult { ..failure(2, `line 3: "mechanic": is null`), stdout: "added 1\nadded 2\n" }
    expect found("mechanic Bo") == "[2] from the index"
    expect depot("get 2")
      == `{"id":2,"tram":"311","defect":"","status":"open","mechanic":"Bo","note":""}` + "\n"

    expect depot("build status --batch-size 1 --steps 1")
      == "status: scanned up to order 1, 0 in the side log\n"
    expect run_command("d apply", input: later_input.join("\n"))
      == CommandResult { ..failure(2, `line 2: "note": is null`), stdout: "updated 1\n" }
    expect depot("verify") == "table: 2 orders\nmechanic: matches the table\n"
    expect depot("search mechanic=")
      == `{"id":1,"tram":"204","defect":"","status":"done","mechanic":"","note":"null"}` + "\n"
  })
}

table Sent | json: Str | text: Str? {
  word     | `"new"`   | "new"
  empty    | `""`      | ""
  spelled  | `"null"`  | "null"
  null     | "null"    | none
  number   | "0"       | none
  boolean  | "false"   | none
  list     | "[]"      | none
  object   | "\{\}"    | none
}

test "an update sets every field that its line names, or else is invalid as that add would be"
    with scenarios {
  members = [(each(Field.all), Sent.word), (each(Field.all), each(Sent.all))]
  rest = members.map(((field, sent)) => ",\"{field.name}\":{sent.json}").join("")
  with_store(() => {
    _ = depot("add 1 {every_field("old")}")
    updated = run_command("d apply", input: "\{\"op\":\"update\",\"id\":1{rest}\}")
    order = orders_in("d")[0]
    for field in Field.all {
      named = members.filter(((other, _)) => other == field and updated.stdout != "")
      expect named.all(((_, sent)) => order.value(field) == sent.text)
      expect not named.is_empty() or order.value(field) == "old-{field.name}"
    }

    added = run_command("d apply", input: "\{\"op\":\"add\",   \"id\":2{rest}\}")
    expect (updated.exit_code, updated.stderr) == (added.exit_code, added.stderr)
  })
}
