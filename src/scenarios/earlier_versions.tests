// Stores that earlier versions of the program wrote, and when those versions are shut out.
import json
import server/scenarios { main_host, power_loss, run_command, write_file }
import ../main {
  depot, every_index, found, large_update, orders_in, searched, with_half_built_index,
  with_no_store, with_store,
}
import ../orders { Field, Order, OrderId }
import ../storage/heads

// The first version of the program wrote these two stores, and every later one has to read them. So
// never write them again: if the layout has to change, the program has to convert them.
//
// Each had orders 1 to 3, with every field "old". Its builds were started, and then order 2 became
// "new", order 3 was deleted and order 4 was added as "old". One has a segment under its head.
pub const built_store = embed "../golden/built/"
pub const building_store = embed "../golden/building/"

// The version before --wait wrote this store, so never write it again. It had orders 1 to 3, and
// then 4 to 8 were added while its scan was paused after order 1.
pub const paused_store = embed "../golden/paused/"

// The first version with indexes on several fields wrote this store, so never write it again. Its
// three orders had the note "old", and order 1 became "new" behind the scan.
const several_store = embed "../golden/several/"

// The first version with `drop` wrote this store, so never write it again. Its segment still has a
// dropped index, which lists all three orders under the note "old". Order 1 then became "new".
const dropped_store = embed "../golden/dropped/"

// Copies the files of a store in src/golden to d.
pub fn write_store(files: [(Str, [u8])]) {
  for (name, contents) in files { write_file("d/{name}", contents) }
}

fn expect_golden_orders() {
  expect depot("list").lines().map(line => json.decode<Order>(line))
    == [(OrderId(1), "old"), (OrderId(2), "new"), (OrderId(4), "old")].map(((id, age)) => Order {
      id,
      tram: "{age}-tram",
      defect: "{age}-defect",
      status: "{age}-status",
      mechanic: "{age}-mechanic",
      note: "{age}-note",
    })

  for field in Field.all {
    expect found("{field.name} old-{field.name}") == "[1, 4] from the index"
    expect found("{field.name} new-{field.name}") == "[2] from the index"
  }

  expect depot("verify") == "table: 3 orders\n" + every_index("matches the table")
}

test "the indexes that the first version built can still be read" with scenarios {
  with_store(() => {
    write_store(built_store)
    expect depot("status") == every_index("ready").replace("mechanic: ready", "mechanic: checking")
    expect depot("build") == "mechanic: ready\n"
    expect_golden_orders()
  })
}

test "the builds that the first version began can still be resumed" with scenarios {
  with_store(() => {
    write_store(building_store)
    expect depot("status").lines() == [
      "tram: scanned up to order 3, 2 in the side log",
      "defect: scanned up to order 3, 2 in the side log",
      "status: merging, 2 in the side log",
      "mechanic: scanned up to order 3, 2 in the side log",
      "note: merging, 1 in the side log",
    ]

    expect depot("build") == every_index("ready")
    expect_golden_orders()
  })
}

test "the first indexes on several fields can still be read and resumed" with scenarios {
  with_store(() => {
    write_store(several_store)
    expect depot("status")
      == "tram,status: ready\nnote,tram,status: scanned up to order 2, 1 in the side log\n"
    expect searched("tram=204 status=open") == (depot("get 1"), "index on tram,status")
    expect depot("build") == "note,tram,status: ready\n"
    expect searched("note=old tram^=204")
      == (depot("get 2") + depot("get 3"), "index on note,tram,status")
    expect orders_in("d").map(order => order.tram) == ["204", "204\u{0}", "204"]
  })
}

test "the indexes that the first version wrote can be dropped" with scenarios {
  has_segment = each(false, true)
  with_no_store(() => {
    write_store(if has_segment { built_store } else { building_store })
    for field in Field.all {
      others = depot("status").lines().filter(line => not line.starts_with(field.name)).join("\n")
      expect depot("drop {field.name}") == "{field.name}: dropped\n"
      expect depot("status").trim() == others
    }

    expect not main_host().run_function(() => heads.admits_versions_before_cleared("d"))
    for field in Field.all { _ = depot("build {field.name}") }
    expect_golden_orders()
  })
}

test "an index that the first `drop` left in a segment stays gone" with scenarios {
  with_store(() => {
    write_store(dropped_store)
    expect depot("status") == "tram: ready\n" and found("note old") == "[2, 3] from the table"
    expect depot("build note") == "note: ready\n" and found("note old") == "[2, 3] from the index"
    expect found("tram 204") == "[1, 2, 3] from the index"
  })
}

pub fn admits_versions_before_bar() -> Bool {
  main_host().run_function(() => heads.admits_versions_before_bar("d"))
}

test "whatever fails, the bar is set just when an index on several fields has been started"
    with scenarios {
  set_time_limit(120s)
  with_half_built_index(() => {
    expect admits_versions_before_bar()
    _ = simulate(() => run_command("d build tram,status --batch-size 1 --steps 1"))
    power_loss()
    _ = depot("apply", large_update(1, "C"))
    expect admits_versions_before_bar() == not depot("status").contains("tram,status")
  })
}
