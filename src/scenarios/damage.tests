// Files that have been changed or lost.
import io
import server/scenarios { CommandResult, main_host, run_command, write_file }
import ../main {
  damaged, data_files, depot, failure, flip_bit, long_notes, make_large_store, remove_file,
  with_no_store, with_store,
}
import ./earlier_versions { building_store, built_store, write_store }
import ./waits { Writing, prompt_answers }

test "a missing or damaged store is reported" with scenarios {
  with_store(() => {
    expect run_command("e add 1") == failure(3, "there's no store in e: make one with init")
    write_file("d/head", "")
    expect run_command("d list") == damaged("head")
  })
}

test "a query that meets a changed byte reports the file, and prints nothing" with scenarios {
  command = each(
    "list",
    "get 1",
    "find defect old-defect",
    "find mechanic old-mechanic",
    "search defect^=old",
    "search note!=",
    "verify",
  )
  with_store(() => {
    write_store(built_store)
    for (name, contents) in built_store {
      for position in 0..contents.size by 23 {
        var changed = copy contents
        changed[position] ^= 1
        write_file("d/{name}", changed)
        expect run_command("d {command}") == damaged(name)
      }

      write_file("d/{name}", contents)
    }
  })
}

test "verify reports damage to an unfinished index" with scenarios {
  with_store(() => {
    _ = depot("apply", long_notes("add", "a"))
    _ = depot("build note --batch-size 19 --steps 1")
    flip_bit("000002.segment", saved => saved.size / 3)
    expect run_command("d verify") == damaged("000002.segment")
    expect run_command("d build") == damaged("000002.segment")
  })
}

test "verify reports damage to an unfinished index in a segment after the table's" with scenarios {
  with_store(() => {
    _ = depot("apply", long_notes("add", "a", count: 120))
    _ = depot("build note --batch-size 19 --steps 1")
    files = data_files()
    (newest, _) = files[files.size - 2]
    flip_bit(newest, saved => saved.size / 4)

    // The damage is past the first segment, and where no read of the table meets it.
    expect newest != files[0].0 and depot("search --count") == "120\n"
    expect run_command("d verify") == damaged(newest)
  })
}

// Between them these read every record, and end by merging every segment.
const thorough_commands: List<Text> = [
  "list",
  "status",
  "find note 1a",
  "search note^=",
  "search note^= tram=",
  "build",
  "build note",
  "build note,tram",
  "search note^=",
  "verify",
  "drop tram",
]

test "wherever a bit is flipped, verify reports it, or else no command ever does" with scenarios {
  set_time_limit(120s)
  has_dropped = each(false, true)
  place = each(0..40)
  with_store(() => {
    // This leaves replaced orders, a ready index, an unfinished one and its side log, each with
    // blocks of its own.
    _ = depot("apply", long_notes("add", "a"))
    for name in ["tram", "note", "note,tram --batch-size 19 --steps 1"] {
      _ = depot("build {name}")
    }

    _ = depot("apply", long_notes("update", "b", count: 6))
    if has_dropped { _ = depot("drop note") }
    expect depot("verify").starts_with("table: 20 orders\ntram: matches the table\n")

    files = data_files()
    var position = files.sum(((_, contents)) => contents.size) * place / 40, at = 0
    while position >= files[at].1.size {
      position -= files[at].1.size
      at += 1
    }

    flip_bit(files[at].0, _ => position)
    verified = run_command("d verify")
    if verified.exit_code != 0 or not has_dropped {
      expect CommandResult { ..verified, stdout: "" } == damaged(files[at].0)
      return
    }

    for command in thorough_commands { _ = depot(command) }
    _ = depot("apply", long_notes("update", "c"))
  })
}

test "a small store that has lost its head isn't taken for no store" with scenarios {
  with_store(() => {
    _ = depot("add 1")
    remove_file("head")
    expect run_command("d list") == damaged("head") and run_command("d init") == damaged("head")
  })
}

type Origin = small | large | earlier_small | earlier_large

// Leaves a store in d that has order 1.
fn make_store(origin: Origin) {
  match origin {
    :small => for command in ["init", "add 1"] { _ = depot(command) }
    :large => _ = make_large_store("d", "A")
    :earlier_small => write_store(building_store)
    :earlier_large => write_store(built_store)
  }
}

test "whichever files a store loses, every command reports it until they're put back"
    with scenarios {
  set_time_limit(120s)
  origin = each(Origin.all)
  change = each(Writing.init, Writing.update, Writing.apply, Writing.build)
  with_no_store(() => {
    make_store(origin)
    _ = depot(change.arguments, change.input)
    before = prompt_answers()
    lost = data_files().filter(_ => each(false, true))
    (reported, _) = lost.last() else return
    for (name, _) in lost { remove_file(name) }
    if each(false, true) {
      for name in ["queue.lock", "writer.lock"] { remove_file(name) }
    }

    left = data_files()
    for command in Writing.all {
      expect run_command("d {command.arguments}", input: command.input) == damaged(reported)
    }

    expect prompt_answers().all(answer => answer == damaged(reported)) and data_files() == left
    for (name, contents) in lost { write_file("d/{name}", contents) }
    expect prompt_answers() == before and depot("add 9") == "added 9\n"
  })
}

test "a damaged store can be put aside, and a new one made in its place" with scenarios {
  with_store(() => {
    _ = depot("add 1")
    remove_file("head")
    main_host().run_function(() => io.rename("d", "damaged"))
    expect depot("init") == "" and depot("list") == ""
  })
}
