// Writers that wait for their turn or give up, and queries that never wait.
import io
import tasks
import server/scenarios { CommandResult, main_host, run_command, start_command, write_file }
import ../main {
  add_orders, depot, failure, interrupted, orders_in, with_half_built_index, with_store,
}
import ../orders { Order }

// Calls `scene` while others hold locks. Each lets go when its time has passed.
fn while_locked(holders: [(Path, Duration)], scene: fn()) {
  _ = tasks.all(
    () => tasks.map(holders, ((path, time)) => main_host().run_function(() => {
      _held = io.lock(path)
      _ = tasks.sleep(1s + time)
    })),
    () => {
      _ = tasks.sleep(1s)
      scene()
    },
  )
}

const busy = failure(3, "the store in d is busy: gave up waiting for a turn")

// Every command that takes a turn, and what it prints in a store that has order 1.
pub table Writing | arguments: Str           | input: Str = ""          | output: Str = "" {
  init            | "init"
  add             | "add 2"                  | _                        | "added 2\n"
  update          | "update 1 --status open" | _                        | "updated 1\n"
  delete          | "delete 1"               | _                        | "deleted 1\n"
  apply           | "apply"                  | `{"op":"delete","id":1}` | "deleted 1\n"
  build           | "build defect"           | _                        | "defect: ready\n"
}

const queries_of_order_1: List<Text> = [
  "get 1", "list", "find defect A", "search defect=A", "status", "verify",
]

// Returns how a command ended, and the whole seconds that it took.
fn timed(arguments: Str, input: Str = "") -> (CommandResult, Int) {
  start = Clock.monotonic()
  ended = run_command("d {arguments}", input: input)
  (ended, (Clock.monotonic() - start).seconds())
}

// Returns what each query prints. None of them may wait.
pub fn prompt_answers() -> List<CommandResult> {
  queries_of_order_1.map(query => {
    (ended, seconds) = timed(query)
    expect seconds == 0
    ended
  })
}

test "an edit gives up after 30 seconds behind a writer that's stuck, and isn't made"
    with scenarios {
  with_store(() => {
    add_orders(["A"])
    before = depot("list")
    while_locked([("d/writer.lock", 1m)], () => {
      update = start_command("d update 1 --status open")
      expect update.wait_for_exit(29.9s) is none and update.wait_for_exit(0.2s) == 3
      expect (update.stdout(), update.stderr()) == ("", busy.stderr)
    })

    expect depot("list") == before
  })
}

// The seconds for which each stays in the way.
data Obstacles { waiter: Int = 0, writer: Int = 0, backup: Int = 0 }

test "whoever is in the way, a command has its turn within 30 seconds, or gives up then for good"
    with scenarios {
  set_time_limit(120s)
  command = each(Writing.all)
  held = each(
    Obstacles { waiter: 40 },
    Obstacles { writer: 40 },
    Obstacles { backup: 40 },
    Obstacles { waiter: 12, writer: 24, backup: 36 },
    Obstacles { waiter: 9, writer: 19, backup: 29 },
  )

  with_store(() => {
    add_orders(["A"])
    before = prompt_answers()
    longest = max(held.waiter, max(held.writer, held.backup))
    holders: List<(Path, Duration)> = [
      ("d/queue.lock", held.waiter * 1s),
      ("d/writer.lock", held.writer * 1s),
      ("d/", held.backup * 1s),
    ]

    while_locked(holders.map(((path, time)) => (path, time + 0.5s)), () => {
      expect prompt_answers() == before
      expect timed(command.arguments, command.input)
        == if longest < 30 {
          (CommandResult { stdout: command.output }, longest)
        } else {
          (busy, 30)
        }
    })

    if longest >= 30 { expect prompt_answers() == before }
  })
}

test "--wait sets the limit, in whole seconds from 1 up" with scenarios {
  command = each(Writing.all)
  with_store(() => {
    add_orders(["A"])
    before = prompt_answers()
    for wait in ["0", "-1", "1.5", "2s", "soon", ""] {
      ended = run_command("d {command.arguments} --wait={wait}", input: command.input)
      expect ended.exit_code == 2 and ended.stderr.contains("--wait")
    }

    while_locked([("d/", 35.5s)], () => {
      expect timed("{command.arguments} --wait 2", command.input) == (busy, 2)
      expect prompt_answers() == before
      expect timed("{command.arguments} --wait {Int.max_value()}", command.input)
        == (CommandResult { stdout: command.output }, 33)
    })
  })
}

test "a drop waits for its turn as any other writer does" with scenarios {
  with_half_built_index(() => {
    before = depot("status")
    expect run_command("d drop status --wait 0").exit_code == 2
    while_locked([("d/", 35.5s)], () => {
      expect timed("drop status --wait 2") == (busy, 2) and timed("drop status") == (busy, 30)
      expect depot("status") == before
      expect timed("drop status") == (CommandResult { stdout: "status: dropped\n" }, 3)
    })
  })
}

test "apply waits afresh for each turn, and keeps what it acknowledged when it gives up"
    with scenarios {
  with_store(() => {
    process = start_command("d apply --wait 3")
    for id in 1..=3 {
      while_locked([("d/", if id < 3 { 2s } else { 4s })], () => {
        process.type_text("\{\"op\":\"add\",\"id\":{id}\}\n")
      })
    }

    expect process.wait_for_exit(1s) == 3
    expect (process.stdout(), process.stderr()) == ("added 1\nadded 2\n", busy.stderr)
    expect orders_in("d") == [Order { id: 1 }, Order { id: 2 }]
  })
}

test "wherever a build is suspended, an edit is made or gives up, and queries don't wait"
    with scenarios {
  set_time_limit(120s)
  with_store(() => {
    add_orders(["A"])
    (built, _) = interrupted("build defect --steps 1", "", () => {
      _ = prompt_answers()
      (ended, seconds) = timed("update 1 --defect B --wait 1")
      expect (ended, seconds) == (busy, 1) or (ended.stdout, seconds) == ("updated 1\n", 0)
      write_file("acknowledged", ended.stdout)
    })

    expect built.exit_code == 0 and depot("build") == "defect: ready\n"
    defect = if scenarios.read_file("acknowledged") == "" { "A" } else { "B" }
    expect orders_in("d") == [Order { id: 1, defect }]
  })
}

test "a build that gives up keeps its progress" with scenarios {
  steps = each(1..=4)
  with_store(() => {
    add_orders(["A", "B"])
    paused = depot("build defect --batch-size 1 --steps {steps}")
    while_locked([("d/", 2s)], () => { expect run_command("d build --wait 1") == busy })
    expect depot("status") == paused and depot("build") == "defect: ready\n"
  })
}
