// Getting a dropped index's disk space back, and going on while that can't be done.
import tasks
import server/scenarios {
  becomes_true, main_host, power_loss, run_command, start_command, write_file,
}
import ../main {
  damaged, data_files, depot, flip_bit, found, large_update, long_notes, orders_in,
  with_half_built_index, with_store,
}

// Leaves 60 orders in a segment of over 240 KB, with dropped indexes on defect and note.
fn with_dropped_indexes(scene: fn()) {
  with_store(() => {
    _ = depot("apply", long_notes("add", "a", count: 60))
    for command in ["build defect", "build note", "drop defect", "drop note"] { _ = depot(command) }
    scene()
  })
}

fn limit_files(bytes: Int) { main_host().edit_disk(disk => disk.max_file_size = bytes) }

type Hindrance = file_limit | full_disk | damaged_order

// Calls `scene` while the dropped indexes' space can't come back.
fn hindered_by(hindrance: Hindrance, scene: fn()) {
  (name, sound) = data_files()[0]
  match hindrance {
    :file_limit => limit_files(200_000)
    :full_disk => main_host().edit_disk(disk => disk.free_bytes = 300_000)
    :damaged_order => flip_bit(name, saved => saved.find_bytes("30aaa"))
  }

  scene()
  limit_files(1_000_000_000)
  main_host().edit_disk(disk => disk.free_bytes = 1_000_000_000)
  write_file("d/{name}", sound)
}

// Only the index on note has a second copy of this order's note.
fn has_space_back() -> Bool {
  data_files().sum(((_, contents)) => contents.utf8_lossy().count("30aaa")) == 1
}

// Makes an edit that writes a segment, and returns whether it reported a failed try.
fn large_edit_complains(defect: Str) -> Bool {
  ended = run_command("d apply", input: large_update(1, defect))
  expect (ended.exit_code, ended.stdout) == (0, "updated 1\n") and ended.stderr.lines().size <= 1
  ended.stderr != ""
}

test "edits go on after a drop, though there's no room to get its space back" with scenarios {
  with_dropped_indexes(() => {
    limit_files(200_000)
    ended = run_command("d apply", input: large_update(1, "B"))
    expect (ended.exit_code, ended.stdout) == (0, "updated 1\n")
    expect ended.stderr.lines().size == 1 and ended.stderr.contains("too large")
    expect found("defect B") == "[1] from the table"
  })
}

test "whatever holds a drop's space up, edits and builds go on, and it comes back afterwards"
    with scenarios {
  set_time_limit(120s)
  hindrance = each(Hindrance.all)
  edits = each(1, 3, 40)
  with_dropped_indexes(() => {
    hindered_by(hindrance, () => {
      tries = List.filled_by(edits, _ => large_edit_complains("B"))
      expect tries[0] and tries.count(has_tried => has_tried) <= 6
      expect depot("status") == "" and depot("delete 2") == "deleted 2\n"
      if hindrance is :damaged_order {
        for command in ["get 30", "delete 30", "build defect", "verify"] {
          expect run_command("d {command}") == damaged(data_files()[0].0)
        }
      } else {
        // The new index goes into segments too, beside those that have the old one.
        _ = depot("build defect --batch-size 30 --steps 1")
        _ = large_edit_complains("C")
        expect depot("build") == "defect: ready\n"
        _ = large_edit_complains("C")
        expect found("defect C") == "[1] from the index"
        expect depot("verify") == "table: 59 orders\ndefect: matches the table\n"
      }

      expect not has_space_back()
    })

    for _ in 0..min(edits + 2, 16) { expect not large_edit_complains("D") }
    expect has_space_back() and depot("build defect") == "defect: ready\n"
    expect found("defect D") == "[1] from the index" and orders_in("d").size == 59
  })
}

test "a run says once why a drop's space can't come back, and gets it back when it can"
    with scenarios {
  hindrance = each(Hindrance.all)
  with_dropped_indexes(() => {
    process = start_command("d apply")
    hindered_by(
      hindrance,
      () => for edits in 1..=6 {
        process.type_text(large_update(1, "B"))
        expect becomes_true(1s, () => process.stdout().lines().size == edits)
        scenarios.wait(40s)
      },
    )

    scenarios.wait(1m)
    for _ in 0..4 { process.type_text(large_update(1, "C")) }
    process.close_input()
    expect process.wait_for_exit(1s) == 0 and process.stderr().lines().size == 1
    expect has_space_back()
  })
}

test "a build's steps go on, though there's no room to get a drop's space back" with scenarios {
  with_dropped_indexes(() => {
    limit_files(240_000)
    ended = run_command("d build note --batch-size 17 --steps 1")
    expect ended.exit_code == 0 and ended.stderr.lines().size == 1
    expect ended.stdout == "note: scanned up to order 17, 0 in the side log\n"
  })
}

test "an index that's rebuilt and dropped again while its space waits leaves nothing to the next"
    with scenarios {
  with_dropped_indexes(() => {
    (name, sound) = data_files()[0]
    flip_bit(name, saved => saved.find_bytes("50aaa"))

    // The second build's segment is large enough to stay out of the edit's merge.
    expect run_command("d build note --batch-size 40 --steps 1").exit_code == 0
    expect depot("drop note") == "note: dropped\n" and large_edit_complains("B")
    expect depot("delete 2") == "deleted 2\n"

    write_file("d/{name}", sound)
    expect depot("build note") == "note: ready\n"
    expect found("note 2{"a".repeat(4100)}") == "[] from the index"
  })
}

test "whatever fails while editors race and a drop's space comes back, no edit is lost"
    with scenarios {
  set_time_limit(120s)
  with_half_built_index(() => {
    _ = depot("drop status")
    ended = simulate(() => tasks.map_index(2, at => {
      run_command("d apply", input: large_update(at + 1, "C"))
    }))

    power_loss()
    table = orders_in("d")
    expect table.size == 4 and not depot("status").contains("status")
    for at, editor in ended { expect editor.stdout == "" or table[at].defect == "C" }
  })
}
