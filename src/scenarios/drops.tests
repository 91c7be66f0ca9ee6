// Dropping an index, and what a running build does about that.
import io
import tasks
import server/scenarios { CommandResult, check_all_or_nothing, main_host, power_loss, run_command }
import ../main {
  add_orders, data_files, depot, failure, found, interrupted, large_update, orders_in, reads,
  remove_file, searched, with_half_built_index, with_store,
}
import ./earlier_versions { admits_versions_before_bar }

test "a drop removes just the index that it names" with scenarios {
  adds = [
    `{"op":"add","id":1,"tram":"204","defect":"BRK-02","status":"open"}`,
    `{"op":"add","id":2,"tram":"311","defect":"DOOR-1","status":"open"}`,
    `{"op":"add","id":3,"tram":"204","defect":"PAN-03","status":"done"}`,
  ]

  with_store(() => {
    expect depot("apply", adds.join("\n")) == "added 1\nadded 2\nadded 3\n"
    expect depot("build tram") == "tram: ready\n"
    paused = depot("build tram,status --batch-size 2 --steps 1")
    expect paused == "tram,status: scanned up to order 2, 0 in the side log\n"

    expect depot("drop tram --wait 5") == "tram: dropped\n" and depot("status") == paused
    expect found("tram 204") == "[1, 3] from the table"
    expect run_command("d drop status,tram") == failure(1, "there's no index on status,tram")
    expect depot("build") == "tram,status: ready\n"
    expect searched("tram=311") == (depot("get 2"), "index on tram,status")
    expect depot("verify") == "table: 3 orders\ntram,status: matches the table\n"
  })
}

test "a drop that's refused changes nothing" with scenarios {
  with_half_built_index(() => {
    before = data_files()
    for name in ["tram", "status,defect"] {
      expect run_command("d drop {name}") == failure(1, "there's no index on {name}")
    }

    for bad in ["", "''", "colour", "status,", "status,status", "status defect"] {
      ended = run_command("d drop {bad}")
      expect (ended.exit_code, ended.stdout) == (2, "")
    }

    expect data_files() == before and admits_versions_before_bar()
    expect run_command("e drop tram") == failure(3, "there's no store in e: make one with init")
  })
}

test "an index that's dropped at any stage is gone, and can be built afresh" with scenarios {
  steps = each(0..=5)
  is_in_segment = each(false, true)
  with_half_built_index(() => {
    _ = depot("update 1 --defect B")
    for _ in 0..steps { _ = depot("build --batch-size 2 --steps 1") }
    if is_in_segment { _ = depot("apply", large_update(4, "A")) }
    before = depot("list")

    expect depot("drop defect") == "defect: dropped\n" and depot("list") == before
    expect run_command("d drop defect") == failure(1, "there's no index on defect")
    expect depot("build") == "" and depot("status") == "status: ready\n"
    expect depot("verify") == "table: 4 orders\nstatus: matches the table\n"

    // Whatever was left of the old index would be wrong after these.
    for command in ["update 1 --defect C", "delete 2"] { _ = depot(command) }
    expect found("defect A") == "[3, 4] from the table"
    expect depot("build defect --batch-size 1 --steps 1")
      == "defect: scanned up to order 1, 0 in the side log\n"
    expect depot("build") == "defect: ready\n" and found("defect B") == "[] from the index"
    expect found("defect C") == "[1] from the index"
  })
}

test "whatever fails, a drop is made whole or not at all" with scenarios {
  set_time_limit(120s)
  name = each("status", "defect")
  with_half_built_index(() => check_all_or_nothing("d drop {name}", reads: reads))
}

test "whatever fails, an index that was reported gone stays gone" with scenarios {
  set_time_limit(120s)
  with_half_built_index(() => {
    before = orders_in("d")
    ended = simulate(() => {
      dropped = [run_command("d drop status"), run_command("d drop status")]
      _ = run_command("d apply", input: large_update(4, "A"))
      dropped
    })

    power_loss()
    expect orders_in("d") == before
    if ended.any(drop => drop.stdout != "" or drop.exit_code == 1) {
      expect depot("status") == "defect: scanned up to order 2, 0 in the side log\n"
    }

    _ = depot("update 1 --status done")
    expect depot("build status") == "status: ready\n" and depot("build") == "defect: ready\n"
    expect found("status ''") == "[2, 3, 4] from the index"
  })
}

fn was_dropped(names: Str) -> CommandResult { failure(1, "{names}: dropped while this build ran") }

// Runs a command, and calls `meanwhile` while that waits for its first turn. The lock file that
// holds it up has been removed by then, so other writers get past. Returns how the command ended,
// and what `status` printed before it went on.
fn overtaken(arguments: Str, meanwhile: fn()) -> (CommandResult, Text) {
  (_, ended, status) = tasks.all(
    () => main_host().run_function(() => {
      _held = io.lock("d/queue.lock")
      _ = tasks.sleep(5s)
    }),
    () => {
      _ = tasks.sleep(1s)
      run_command("d {arguments}")
    },
    () => {
      _ = tasks.sleep(2s)
      remove_file("queue.lock")
      meanwhile()
      depot("status")
    },
  )

  (ended, status)
}

test "a running build goes on with the others, and then names each index that was dropped"
    with scenarios {
  with_store(() => {
    add_orders(["A", "B"])
    for name in ["tram", "tram,status", "defect", "note"] { _ = depot("build {name} --steps 1") }
    (ended, _) = overtaken("build", () => {
      for name in ["defect", "tram"] { _ = depot("drop {name}") }
    })

    expect ended == CommandResult {
      ..was_dropped("tram and defect"),
      stdout: "tram,status: ready\nnote: ready\n",
    }

    expect depot("status") == ended.stdout
  })
}

test "a running build reports a drop, though the index has been started again" with scenarios {
  steps = each(1..=3)
  new_steps = each(1..=3)
  with_store(() => {
    add_orders(["A", "B"])
    _ = depot("build defect --steps {steps}")
    (ended, again) = overtaken("build defect", () => {
      _ = depot("drop defect")
      _ = depot("build defect --steps {new_steps}")
    })

    expect ended == was_dropped("defect") and depot("status") == again
  })
}

test "wherever a build has got to when its index is dropped, it doesn't bring it back"
    with scenarios {
  set_time_limit(120s)
  with_store(() => {
    add_orders(["A"])
    for name in ["defect", "note"] { _ = depot("build {name} --steps 1") }
    (ended, operation) =
      interrupted("build", "", () => _ = depot("drop defect"), max_operations: 200)
    expect depot("status") == "note: ready\n"

    // The drop may also come before the build's first read, or after its last.
    expect ended == CommandResult { ..was_dropped("defect"), stdout: "note: ready\n" }
      or (operation < 10 and ended == CommandResult { stdout: "note: ready\n" })
      or ended == CommandResult { stdout: "defect: ready\nnote: ready\n" }
  })
}

test "whatever fails while builders, editors and drops race, an acknowledged drop holds"
    with scenarios {
  set_time_limit(120s)
  with_half_built_index(() => {
    update = "update 1 --defect C --status done"
    commands = ["build --batch-size 1", "build", "drop defect", "drop defect", update]
    ended = simulate(() => tasks.map_index(commands.size, at => run_command("d {commands[at]}")))
    power_loss()

    drops = ended[2..4].count(drop => drop.stdout != "")
    expect drops <= 1 and (drops == 0 or depot("status") == "status: ready\n")
    table = orders_in("d")
    expect table.map(order => order.id) == [1, 2, 3, 4]
    if ended[4].stdout != "" { expect table[0].defect == "C" }

    expect depot("build defect") == "defect: ready\n"
    ids = table.filter(order => order.defect == "A").map(order => order.id)
    expect found("defect A") == "{ids} from the index"
  })
}
