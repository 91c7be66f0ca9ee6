// Making a store's folder, clearing it of leftovers, and others' changes to it during a command.
import io
import json
import server/scenarios { CommandResult, main_host, power_loss, run_command, write_file }
import ../main {
  add_orders, damaged, depot, failure, interrupted, large_update, make_large_store, orders_in,
  remove_file, with_no_store, with_store,
}
import ../orders { Order }

test "whatever fails, init leaves no store or an empty one" with scenarios {
  with_no_store(() => {
    _ = simulate(() => run_command("d init"))
    expect depot("init") == "" and depot("add 1") == "added 1\n"
    power_loss()
    expect depot("verify") == "table: 1 order\n"
  })
}

test "whatever fails in an init and the first add, init works and a lost head is noticed"
    with scenarios {
  set_time_limit(120s)
  with_no_store(() => {
    added = simulate(() => {
      _ = run_command("d init")
      run_command("d add 1")
    })

    power_loss()
    if added.stdout == "" { expect depot("init") == "" }
    remove_file("head")
    expect run_command("d init") == damaged("head")
  })
}

test "a store that's made during a command is never taken for a damaged one" with scenarios {
  set_time_limit(120s)
  command = each("list", "build", "init")
  with_no_store(() => {
    write_file("d/readme.txt", "")
    (ended, _) = interrupted(command, "", () => { expect depot("init") == "" })
    no_store = failure(3, "there's no store in d: make one with init")
    expect ended == CommandResult {} or (command != "init" and ended == no_store)
  })
}

// Removals aren't synced, so a power cut can bring an unused file back until the segment after.
test "after a kill or a disk failure, the next segment clears away what was left" with scenarios {
  set_time_limit(120s)
  with_store(() => {
    add_orders(["A"])
    _ = depot("apply", large_update(1, "B"))
    _ = simulate(except: [:power_loss], () => run_command("d apply", input: large_update(1, "C")))
    _ = depot("apply", large_update(1, "D"))

    names = main_host().run_function(() => io.list_names("d"))
    expect names[0].ends_with(".segment")
      and names[1..] == ["head", "queue.lock", "store.marker", "writer.lock"]
  })
}

test "whenever another store takes the folder's name, a command keeps to one of the two"
    with scenarios {
  set_time_limit(120s)
  command = each("apply", "build note", "get 1")
  with_no_store(() => {
    before = [make_large_store("d", "A"), make_large_store("backup", "B")]
    edit_line = `{"op":"update","id":1,"tram":"` + "t".repeat(66_000) + `"}`
    (ended, _) = interrupted(command, edit_line, () => main_host().run_function(() => {
      io.rename("d", "moved")
      io.rename("backup", "d")
    }))

    // Each has its own order still, and one of them has the edit just if it was acknowledged.
    after = orders_in("moved") + orders_in("d")
    expect after.map(order => Order { ..order, tram: "" }) == before
    expect after.count(order => order.tram != "") == ended.stdout.count("updated 1")

    if ended.exit_code != 0 {
      expect ended == failure(3, "the store in d was moved or replaced while this command ran")
    } else if command == "get 1" {
      expect before.has(json.decode<Order>(ended.stdout))
    } else {
      expect ended.stdout == if command == "apply" { "updated 1\n" } else { "note: ready\n" }
    }
  })
}

test "whenever the lock files are removed, no acknowledged edit is lost" with scenarios {
  set_time_limit(120s)
  command = each("apply", "build note", "init")
  with_no_store(() => {
    first = make_large_store("d", "A")
    (ended, _) = interrupted(command, large_update(1, "B"), () => {
      main_host().run_function(
        () => for name in io.list_names("d") {
          if name.ends_with(".lock") { io.remove("d/{name}") }
        }
      )

      expect run_command("d add 2").stdout == "added 2\n"
    })

    expect ended.exit_code == 0
    defect = if command == "apply" { "B" } else { "A" }
    expect orders_in("d") == [Order { ..first, defect }, Order { id: 2 }]
  })
}
