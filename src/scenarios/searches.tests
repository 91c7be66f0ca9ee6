// Searching and counting, with and without an index.
import json
import tasks
import server/scenarios { power_loss, run_command }
import ../main {
  add_lines, add_orders, depot, failure, ids_in, orders_in, searched, with_half_built_index,
  with_store,
}
import ../orders { Order }

test "a search prints the orders that meet every condition, as list does" with scenarios {
  with_store(() => {
    _ = depot("add 4 --tram 204 --defect BRK-02 --status done")
    _ = depot("add 3 --tram 204 --defect brk-02 --status open --note 'a=b, c!=d'")
    _ = depot("add 2 --tram 20 --defect BRK-07 --status 'open '")
    _ = depot("add 1 --tram 204 --defect BRK --status open --note =")
    expect depot("search") == depot("list") and depot("search tram=20") == depot("get 2")

    expect ids_in(depot("search tram=204 status=open")) == [1, 3]
    expect ids_in(depot("search defect^=BRK status!=done")) == [1, 2]
    expect ids_in(depot("search defect^=BRK defect!=BRK defect!=BRK-07")) == [4]
    expect ids_in(depot("search note=")) == [2, 4] and ids_in(depot("search note!=")) == [1, 3]
    expect ids_in(depot("search note^=")) == [1, 2, 3, 4]
    expect ids_in(depot("search note==")) == [1] and ids_in(depot("search 'note=a=b, c!=d'")) == [3]
    expect depot("search tram=204 tram=20") == "" and depot("search tram=311") == ""
  })
}

test "a search refuses a condition that it can't read" with scenarios {
  with_store(() => {
    _ = depot("add 1")
    expect run_command("d search tram= tram") == failure(2, "the condition tram has no =, != or ^=")
    expect run_command("d search colour=red")
      == failure(2, "there's no field colour: use tram, defect, status, mechanic or note")
    for bad in ["", "=", "!=1", "tram!", "tram^1", "tram!^=1", "tram>=1", "tram =1", "Tram=1"] {
      ended = run_command("d search '{bad}'")
      expect (ended.exit_code, ended.stdout) == (2, "")
    }
  })
}

test "a search counts its matches, in all or by a field's values" with scenarios {
  with_store(() => {
    add_orders(["B", "A", `'"C"'`, "B", "''", "D"])
    expect depot("search defect!=D --count") == "5\n" and depot("search defect=E --count") == "0\n"
    expect depot("search defect=E --count-by defect") == ""
    expect depot("search --count-by defect defect!=D").lines() == [
      `{"defect":"B","count":2}`,
      `{"defect":"","count":1}`,
      `{"defect":"\"C\"","count":1}`,
      `{"defect":"A","count":1}`,
    ]

    _ = depot("apply", add_lines(List.filled_by(1000, at => at + 7)))
    expect depot("search --count") == "1006\n"
    expect depot("search --count-by note") == `{"note":"","count":1006}` + "\n"
    for options in ["--count --count-by tram", "--count-by id", "--count-by tram,status"] {
      ended = run_command("d search {options}")
      expect (ended.exit_code, ended.stdout) == (2, "")
    }
  })
}

test "searches and counts read an index on two fields once it's ready" with scenarios {
  rows = [
    ("204", "BRK-07", "open"),
    ("204", "DOOR-1", "open"),
    ("20", "4BRK-02", "open"),
    ("204", "BRK-02", "done"),
    ("311", "BRK-02", "open"),
    ("204", "BRK-02", "parts"),
    ("204", "brk-02", "open"),
    ("311", "brk-02", "open"),
  ]

  with_store(() => {
    for at, (tram, defect, status) in rows {
      _ = depot("add {at + 1} --tram {tram} --defect {defect} --status {status}")
    }

    expect depot("build tram,defect --batch-size 3 --steps 1")
      == "tram,defect: scanned up to order 3, 0 in the side log\n"
    for change in ["2 --defect BRK-09", "1 --mechanic Ann", "5 --tram 204"] {
      _ = depot("update {change}")
    }

    expect searched("tram=204 defect^=BRK- --count") == ("5\n", "table")

    expect depot("build") == "tram,defect: ready\n"
    expect searched("tram=204 defect^=BRK- --count") == ("5\n", "index on tram,defect")
    expect searched("status!=done defect^=BRK- tram=204")
      == ([1, 2, 5, 6].map(id => depot("get {id}")).join(""), "index on tram,defect")

    counts = [
      `{"defect":"BRK-02","count":2}`,
      `{"defect":"4BRK-02","count":1}`,
      `{"defect":"BRK-07","count":1}`,
      `{"defect":"BRK-09","count":1}`,
      `{"defect":"brk-02","count":1}`,
      "",
    ]

    expect searched("tram^=20 status!=done --count-by defect")
      == (counts.join("\n"), "index on tram,defect")
    expect searched("tram=204 tram=20") == ("", "index on tram,defect")
    expect searched("defect=BRK-09") == (depot("get 2"), "table")
  })
}

test "whatever fails while builders and editors race, searches agree with the table"
    with scenarios {
  set_time_limit(120s)
  with_half_built_index(() => {
    commands = [
      "update 1 --defect C",
      "update 3 --status done",
      "delete 2",
      "build status,defect --batch-size 1",
      "build status,defect",
      "search status= defect^=A",
    ]

    ended = simulate(() => tasks.map_index(commands.size, at => run_command("d {commands[at]}")))
    power_loss()
    if ended[5].exit_code == 0 {
      expect ids_in(ended[5].stdout).filter(id => id != 1 and id != 3) == [4]
    }

    table = orders_in("d")
    if ended[0].stdout != "" { expect table.has(Order { id: 1, defect: "C" }) }
    if ended[1].stdout != "" {
      expect table.has(Order { id: 3, defect: "A", status: "done" })
    }

    if ended[2].stdout != "" { expect not table.any(order => order.id == 2) }

    expect depot("build status,defect") == "status,defect: ready\n"
    for defect in ["A", "B", "C"] {
      matching = table.filter(order => order.status == "" and order.defect == defect)
      expect searched("status= defect={defect}")
        == (matching.map(order => "{json.encode(order)}\n").join(""), "index on status,defect")
    }
  })
}
