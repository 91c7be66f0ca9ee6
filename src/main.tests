// The helpers that the tests in scenarios/ share. Those run the real main on a simulated machine.
import sim
import server/scenarios { CommandResult, main_host, run_command, write_file }

// Runs a test's commands on a machine that has no files.
pub fn with_no_store(scene: fn()) { scenarios.run(main, autostart: false, scene) }

// Runs a test's commands on a machine that has an empty store in d.
pub fn with_store(scene: fn()) {
  with_no_store(() => {
    expect run_command("d init") == CommandResult {}
    scene()
  })
}

// Returns the output of a command that has to succeed.
pub fn depot(arguments: Str, input: Str = "") -> Text {
  ended = run_command("d {arguments}", input: input)
  expect (ended.exit_code, ended.stderr) == (0, "")
  ended.stdout
}

pub fn failure(exit_code: Int, message: Str) -> CommandResult {
  CommandResult { exit_code, stderr: "depot: {message}\n" }
}

pub fn damaged(name: Str) -> CommandResult {
  failure(3, "the store is damaged: d/{name} is missing or has been changed")
}

pub fn add_orders(defects: [Str]) {
  for position, defect in defects { _ = depot("add {position + 1} --defect {defect}") }
}

pub fn add_lines(ids: [Int]) -> Text { ids.map(id => "\{\"op\":\"add\",\"id\":{id}\}\n").join("") }

// Returns the options that give each field a value of its own, as in --tram old-tram.
pub fn every_field(prefix: Str) -> Text {
  Field.all.map(field => "--{field.name} {prefix}-{field.name}").join(" ")
}

pub fn every_index(stage: Str) -> Text {
  Field.all.map(field => "{field.name}: {stage}\n").join("")
}

// An edit this large doesn't fit in the head, so it writes a segment, and merges any earlier one.
pub fn large_update(id: Int, defect: Str) -> Text {
  "\{\"op\":\"update\",\"id\":{id},\"defect\":\"{defect}\",\"note\":\"{"n".repeat(66_000)}\"}\n"
}

// Returns a line for each of the first orders, whose note is its number and then `filler` 4,100
// times. So each order fills a block, and so does each of their entries in an index on notes.
pub fn long_notes(op: Str, filler: Str, count: Size = 20) -> Text {
  List
    .filled_by(count, at => {
      "\{\"op\":\"{op}\",\"id\":{at + 1},\"note\":\"{at + 1}{filler.repeat(4100)}\"\}\n"
    })
    .join("")
}

// Makes a store with one order, which is in a segment.
pub fn make_large_store(folder: Str, defect: Str) -> Order {
  for command in ["init", "add 1", "apply"] {
    expect run_command("{folder} {command}", input: large_update(1, defect)).exit_code == 0
  }

  orders_in(folder)[0]
}

// Leaves four orders in a segment, with the status index ready and the defect index half scanned.
pub fn with_half_built_index(scene: fn()) {
  with_store(() => {
    add_orders(["A", "B", "A", "B"])
    _ = depot("apply", large_update(4, "A"))
    _ = depot("build status")
    _ = depot("build defect --batch-size 2 --steps 1")
    scene()
  })
}

// The commands whose answers show whether a change was made.
pub const reads: List<Text> = ["d find defect C", "d status", "d verify"]

pub fn ids_in(printed: Str) -> List<Int> {
  printed.lines().map(line => json.decode<Order>(line).id)
}

// Returns the ids that a query finds, and whether it read the index or the table.
pub fn found(query: Str) -> Text {
  ended = run_command("d find {query} --explain")
  expect ended.exit_code == 0
  ids = ended.stdout.lines().map(line => json.decode<Order>(line).id)
  "{ids} from the {ended.stderr.trim_prefix("depot: read the ").trim()}"
}

// Returns what a search prints, and what it says that it read.
pub fn searched(arguments: Str) -> (Text, Text) {
  ended = run_command("d search {arguments} --explain")
  expect ended.exit_code == 0 and ended.stderr.starts_with("depot: read the ")
  (ended.stdout, ended.stderr.trim_prefix("depot: read the ").trim_suffix("\n"))
}

pub fn orders_in(folder: Str) -> List<Order> {
  expect run_command("{folder} verify").exit_code == 0
  run_command("{folder} list").stdout.lines().map(line => json.decode<Order>(line))
}

// Returns the files that can hold orders, with the head last.
pub fn data_files() -> List<(Text, List<u8>)> {
  main_host().run_function(() => {
    names = io.list_names("d").filter(name => name == "head" or name.ends_with(".segment"))
    names.map(name => (name, io.read("d/{name}")))
  })
}

pub fn remove_file(name: Str) { main_host().run_function(() => io.remove("d/{name}")) }

// Flips a bit in a file, at the position that `choose` finds in it.
pub fn flip_bit(name: Str, choose: fn([u8]) -> Int?) {
  var contents = scenarios.read_file_bytes("d/{name}") else panic("the store has that file")
  contents[choose(contents) else panic("the file has that part")] ^= 1
  write_file("d/{name}", contents)
}

// Runs a command in d, and calls `meanwhile` before one of its file operations, or after them all.
// A test that calls this runs once for each of them. Returns how the command ended, and which
// operation that was.
pub fn interrupted(
  arguments: Str,
  input: Str,
  meanwhile: fn(),
  max_operations: Int = 120,
) -> (CommandResult, Int) {
  operation = each(1..=max_operations)
  (ended, interruption) = sim.pause_at_file_operation(
    operation,
    5s,  // The pause lasts this long if `meanwhile` has to wait for the command.
    () => run_command("d {arguments}", input: input),
    _ => meanwhile(),
  )

  if interruption is none { meanwhile() }
  if operation == max_operations { expect interruption is none }  // So no operation was left out.
  (ended, operation)
}
