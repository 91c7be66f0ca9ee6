// Starting, pausing and resuming builds, while edits go on.
import io
import json
import tasks
import server/scenarios {
  CommandResult, main_host, power_loss, run_command, start_command, write_file,
}
import ../main {
  add_lines, add_orders, depot, every_field, every_index, failure, found, with_half_built_index,
  with_no_store, with_store,
}
import ../orders { Field, Order }
import ./earlier_versions { paused_store, write_store }

test "a build resumes where it paused, and is used only once it's ready" with scenarios {
  with_store(() => {
    add_orders(["A", "B", "A", "A", "B"])
    one_step = "build defect --batch-size 2 --steps 1"
    expect depot("status") == "" and found("defect A") == "[1, 3, 4] from the table"
    expect depot(one_step) == "defect: scanned up to order 2, 0 in the side log\n"

    _ = depot("update 1 --defect B")
    _ = depot("delete 2")
    expect depot(one_step) == "defect: scanned up to order 4, 2 in the side log\n"
    expect depot(one_step) == "defect: merging, 2 in the side log\n"
    expect depot("build --steps 1") == "defect: checking\n"
    expect found("defect B") == "[1, 5] from the table"
    expect depot("verify") == "table: 4 orders\n"

    expect depot("build") == "defect: ready\n" and depot("status") == "defect: ready\n"
    expect found("defect A") == "[3, 4] from the index"
    expect found("defect B") == "[1, 5] from the index"
    expect found("defect C") == "[] from the index" and found("tram C") == "[] from the table"
    expect depot("verify") == "table: 4 orders\ndefect: matches the table\n"
    expect depot("build") == "" and depot("build defect") == "defect: ready\n"
  })
}

test "each field can be indexed, even while the table is empty" with scenarios {
  with_store(() => {
    for field in Field.all {
      expect depot("build {field.name}") == "{field.name}: ready\n"
    }

    for position, field in Field.all { _ = depot("add {position + 1} --{field.name} X") }
    for position, field in Field.all {
      expect found("{field.name} X") == "[{position + 1}] from the index"
    }
  })
}

test "builds on every field at once each have their own side log" with scenarios {
  with_store(() => {
    for id in 1..=6 { _ = depot("add {id} {every_field("old")}") }
    for field in Field.all { _ = depot("build {field.name} --batch-size 6 --steps 1") }

    // Each field has one edit to itself, and they all share one.
    for position, field in Field.all { _ = depot("update {position + 1} --{field.name} own") }
    _ = depot("update 6 {every_field("new")}")
    expect depot("status") == every_index("scanned up to order 6, 2 in the side log")
    expect depot("build --steps 1") == every_index("merging, 2 in the side log")
    expect depot("build") == every_index("ready")

    for position, field in Field.all {
      unchanged = [1, 2, 3, 4, 5].filter(id => id != position + 1)
      expect found("{field.name} old-{field.name}") == "{unchanged} from the index"
      expect found("{field.name} own") == "[{position + 1}] from the index"
      expect found("{field.name} new-{field.name}") == "[6] from the index"
    }
  })
}

test "build resumes the unfinished builds at any stage, or just the one that it names"
    with scenarios {
  with_store(() => {
    add_orders(["A", "B", "A"])
    _ = depot("build tram --batch-size 2 --steps 1")
    _ = depot("build status --steps 1")
    _ = depot("build mechanic --steps 2")
    _ = depot("build note --steps 1")

    expect depot("build note") == "note: ready\n"
    expect depot("status").lines() == [
      "tram: scanned up to order 2, 0 in the side log",
      "status: merging, 0 in the side log",
      "mechanic: checking",
      "note: ready",
    ]

    expect depot("build") == "tram: ready\nstatus: ready\nmechanic: ready\n"
    expect depot("status") == "tram: ready\nstatus: ready\nmechanic: ready\nnote: ready\n"
  })
}

test "a build refuses a field or a size that makes no sense" with scenarios {
  with_store(() => {
    for arguments in [
      "colour",
      "''",
      "tram,tram",
      "tram,",
      "tram,colour",
      "tram,defect,status,note",
      "defect --batch-size 0",
      "defect --steps 0",
    ] {
      expect run_command("d build {arguments}").exit_code == 2
    }

    expect depot("status") == ""
  })
}

test "an index on several fields is built as any other, and edits to each field reach it"
    with scenarios {
  with_store(() => {
    for id in 1..=6 { _ = depot("add {id} {every_field("old")}") }
    expect depot("build note,tram,status --batch-size 5 --steps 1")
      == "note,tram,status: scanned up to order 5, 0 in the side log\n"

    for position, field in Field.all { _ = depot("update {position + 1} --{field.name} new") }
    _ = depot("delete 6")
    expect depot("build --steps 1") == "note,tram,status: merging, 3 in the side log\n"
    expect depot("build") == "note,tram,status: ready\n"
    _ = depot("update 2 --status done")
    expect depot("verify") == "table: 5 orders\nnote,tram,status: matches the table\n"
    expect found("note new") == "[5] from the table"
  })
}

test "a paused scan logs edits behind it, and goes on to the largest number" with scenarios {
  input = [
    `{"op":"add","id":10,"tram":"204","defect":"BRK-02","status":"open","mechanic":"Ann"}`,
    `{"op":"add","id":9223372036854775807,"tram":"311","status":"parts"}`,
    `{"op":"add","id":2,"tram":"20","status":"done"}`,
    `{"op":"delete","id":2}`,
    `{"op":"add","id":2,"tram":"118","status":"open"}`,
    `{"op":"add","id":10,"tram":"999"}`,
    `{"op":"add","id":3}`,
    "",
  ]

  with_store(() => {
    expect run_command("d apply", input: input.join("\n")) == CommandResult {
      ..failure(1, "line 6: order 10 exists already"),
      stdout: "added 10\nadded 9223372036854775807\nadded 2\ndeleted 2\nadded 2\n",
    }

    expect depot("build status,tram --batch-size 2 --steps 1")
      == "status,tram: scanned up to order 10, 0 in the side log\n"
    expect depot(`update 10 --status= --note 'Tür "klemmt"'`) == "updated 10\n"
    expect depot("delete 2") == "deleted 2\n"
    expect depot("status") == "status,tram: scanned up to order 10, 2 in the side log\n"
    expect depot("build --steps 1") == "status,tram: merging, 2 in the side log\n"
    expect depot("list").lines() == [
      `{"id":10,"tram":"204","defect":"BRK-02","status":"","mechanic":"Ann","note":"Tür \"klemmt\""}`,
      `{"id":9223372036854775807,"tram":"311","defect":"","status":"parts","mechanic":"","note":""}`,
    ]
  })
}

test "indexes are listed by comparing their fields in turn" with scenarios {
  names = [
    "tram", "tram,defect,note", "tram,status", "tram,status,defect", "defect", "status,tram",
    "note",
  ]
  with_store(() => {
    _ = depot("add 1")
    for name in names.reversed() { _ = depot("build {name} --steps 2") }
    expect depot("status") == names.map(name => "{name}: checking\n").join("")
    expect depot("build") == names.map(name => "{name}: ready\n").join("")
    expect depot("verify")
      == "table: 1 order\n" + names.map(name => "{name}: matches the table\n").join("")
  })
}

test "a store is made beside other files, and its build is paused, resumed and used"
    with scenarios {
  with_no_store(() => {
    write_file("d/readme.txt", "Work orders go here.\n")
    defects = ["BRK-02", "DOOR-1", "BRK-02", "PAN-3", "PAN-3", "PAN-3", "BRK-02", "PAN-3"]
    adds =
      List.filled_by(8, at => "\{\"op\":\"add\",\"id\":{at + 1},\"defect\":\"{defects[at]}\"\}\n")
    expect depot("init --wait 5") == ""
    expect depot("apply --wait 1", adds[..3].join("")) == "added 1\nadded 2\nadded 3\n"
    expect depot("build defect --batch-size 1 --steps 1")
      == "defect: scanned up to order 1, 0 in the side log\n"

    expect depot("apply", adds[3..].join("") + `{"op":"update","id":1,"defect":"BRK-07"}` + "\n")
      == "added 4\nadded 5\nadded 6\nadded 7\nadded 8\nupdated 1\n"
    expect depot("build --batch-size 2 --steps 2")
      == "defect: scanned up to order 5, 1 in the side log\n"

    refused = run_command("d add 9 --defect BRK-02 --wait 0")
    expect (refused.exit_code, refused.stdout) == (2, "") and refused.stderr.contains("wait")
    expect depot("build --wait 60") == "defect: ready\n"
    expect found("defect BRK-02") == "[3, 7] from the index"
  })
}

test "orders that were added while a scan was paused don't lengthen its steps" with scenarios {
  with_store(() => {
    add_orders(["A", "B", "A"])
    _ = depot("build defect --batch-size 1 --steps 1")
    _ = depot("apply", add_lines([4, 5, 6, 7, 8]) + `{"op":"update","id":1,"defect":"C"}`)
    expect depot("build --batch-size 2 --steps 2")
      == "defect: scanned up to order 5, 1 in the side log\n"
    expect depot("build") == "defect: ready\n" and found("defect A") == "[3] from the index"
  })
}

type SmallId = Int where 1 <= it <= 40
type SmallCount = Int where 1 <= it <= 3

// Some orders are added, and then a build is run while nobody edits.
data Session { adds: List<SmallId>, size: SmallCount, steps: SmallCount }

test "while nobody edits, each step scans just one batch, whatever was added before" (
  sessions: List<Session>,
) with scenarios {
  with_store(() => {
    write_store(paused_store)
    var table = Set.of([1, 2, 3, 4, 5, 6, 7, 8]), scanned = 1
    for session in sessions {
      var added = List<Int>()
      for id in session.adds {
        if table.add(id) { added.push(id) }
      }

      _ = depot("apply", add_lines(added))
      ahead = table.keys().filter(id => id > scanned).sorted()
      stage = depot("build --batch-size {session.size} --steps {session.steps}")
      scanned = ahead.get(session.size * session.steps - 1) else {
        expect not stage.contains("scanned")
        return
      }

      expect stage.starts_with("defect: scanned up to order {scanned},")
    }
  })
}

test "a build that's left running ends, though more than a batch is added for each step"
    with scenarios {
  with_store(() => {
    _ = depot("apply", add_lines(List.filled_by(20, at => at + 1)))
    builder = start_command("d build defect --batch-size 1")
    var rounds = 0
    while builder.wait_for_exit(0s) is none {
      rounds += 1
      expect rounds <= 60
      _ = depot("apply", add_lines(List.filled_by(10, at => 20 + 10 * rounds + at)))
    }

    expect rounds > 1 and builder.stdout() == "defect: ready\n"
  })
}

test "whatever fails, a build keeps its progress and then finishes" with scenarios {
  set_time_limit(120s)
  with_half_built_index(() => {
    _ = depot("update 1 --defect B")
    ended = simulate(() => run_command("d build --batch-size 1"))
    power_loss()

    stage = depot("status").lines()[0].trim_prefix("defect: ")
    expect ended.exit_code != 0 or stage == "ready"
    expect [
      "scanned up to order 2, 1 in the side log",
      "scanned up to order 3, 1 in the side log",
      "scanned up to order 4, 1 in the side log",
      "merging, 1 in the side log",
      "merging, 0 in the side log",
      "checking",
      "ready",
    ].has(stage)

    expect found("defect A") == "[3, 4] from the {if stage == "ready" { "index" } else { "table" }}"
    expect depot("build defect") == "defect: ready\n"
    expect found("defect A") == "[3, 4] from the index"
      and found("defect B") == "[1, 2] from the index"
  })
}

test "whatever fails while two builders and three editors race, acknowledged edits are found"
    with scenarios {
  set_time_limit(120s)
  with_half_built_index(() => {
    commands = [
      "update 1 --defect C",
      "delete 2",
      "add 5 --defect C",
      "build --batch-size 1",
      "build",
    ]
    ended = simulate(() => tasks.map_index(commands.size, at => run_command("d {commands[at]}")))
    power_loss()

    table = depot("list").lines().map(line => json.decode<Order>(line))
    if ended[0].stdout != "" { expect table.has(Order { id: 1, defect: "C" }) }
    if ended[1].stdout != "" { expect not table.any(order => order.id == 2) }
    if ended[2].stdout != "" { expect table.has(Order { id: 5, defect: "C" }) }

    expect depot("build defect") == "defect: ready\n"
    for defect in ["A", "B", "C"] {
      ids = table.filter(order => order.defect == defect).map(order => order.id)
      expect found("defect {defect}") == "{ids} from the index"
    }
  })
}

test "a build says so if an earlier copy of the store is restored during its check" with scenarios {
  with_store(() => {
    add_orders(["A"])
    backup = scenarios.read_file_bytes("d/head") else panic("init made it")
    expect depot("build note --steps 2") == "note: checking\n"

    // The build checks the index, and then has to wait for the restore.
    (ended, _) = tasks.all(
      () => {
        _ = tasks.sleep(1s)
        run_command("d build")
      },
      () => main_host().run_function(() => {
        _turn = io.lock("d/")
        _ = tasks.sleep(2s)
        io.save("d/head", backup)
      }),
    )

    expect ended == failure(3, "the build on note was set back during its check: run it again")
    expect depot("status") == ""
  })
}
