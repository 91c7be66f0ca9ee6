// depot DIR COMMAND
//
// Reads the command line, calls the engine, and prints what it returns.
import cli
import io
import json
import ./arguments { BadCondition, NotUtf8 }
import ./build_rules { BatchSize }
import ./building { Dropped }
import ./checking { Mismatch }
import ./conditions { Condition }
import ./counting { Tally }
import ./dropping { NoIndex }
import ./edit_stream { InvalidLine }
import ./editing
import ./fields { Fields }
import ./finding
import ./orders { Deletion, Edit, Field, Order, OrderId, Refusal, Update }
import ./queries { Source }
import ./records { Index }
import ./searching
import ./storage/locks
import ./storage/store { View, Writer }

// No command can make an index ready unless it has just been found to match the table.
claim before records.set_progress(_, fields, progress) {
  progress is not :ready or last checking.matches_table(_, fields) returned true
}

// Only these four write records, and each claims to keep invariant.stet's `is_in_step`.
claim never uses store.Transaction.put except [
  editing.apply_all,
  building.run_batch,
  building.mark_ready,
]

claim never uses store.Transaction.remove except [
  editing.apply_all,
  building.run_batch,
  dropping.remove_if_present,
]

claim never uses store.Transaction.clear except [dropping.remove_if_present]

// Every acknowledgment is made by `save_and_acknowledge`, so its claim covers them all.
claim never uses acknowledge except [save_and_acknowledge]

// Keeps a tram depot's work orders in the folder DIR, and indexes them while edits go on.
data Options { folder: cli.File, command: Command }

Options is cli.Cli { folder as "DIR", command as "COMMAND" }

type Command =
  | init(Turns)  // make an empty store
  | add(Order, Turns)  // add an order
  | update(Update, Turns)  // change some of an order's fields
  | delete(id: OrderId, Turns)  // delete an order
  | apply(Turns)  // make the edits on standard input, which has one in JSON on each line
  | get(id: OrderId)  // print an order
  | list  // print every order
  | find(field: Field, value: Text, Find)  // print the orders that have a value in a field
  | search(condition: List<Text>, Search)  // print the orders that meet each FIELD=, != or ^=VALUE
  | build(fields: Fields?, Build, Turns)  // build an index, or resume every unfinished build
  | drop(fields: Fields, Turns)  // remove an index, whether it's ready or unfinished
  | status  // print how far each index has got
  | verify  // check the files for damage, and compare each ready index with the table

data Find {
  explain: Bool,  // say on standard error whether an index was used
}

data Search {
  count: Bool,       // print only the number of matches
  count_by: Field?,  // print the number of matches for each value in this field
  explain: Bool,     // say on standard error which index was read, if any
} where not count or count_by is none, "--count and --count-by can't be used together"

Search is cli.Cli { count_by as "--count-by FIELD" }

data Build {
  batch_size: BatchSize = 1000,  // orders to scan or merge in each step
  steps: StepCount?,             // pause each build after this many steps
}

data Turns {
  wait: Seconds = locks.usual_wait.seconds(),  // give up after waiting this long for one turn
}

Turns is cli.Cli { wait as "--wait SECONDS" }

fn Turns.limit(self) -> Duration { Duration.from_seconds(@wait) }

type Seconds = Int where it >= 1, "must be 1 or more"
type StepCount = Int where it >= 1, "must be 1 or more"

fn run(folder: Path, command: Command) {
  match command {
    :init(turns) => store.create(folder, turns.limit())
    :add(order, turns) => edit_once(folder, :add(arguments.order(order)), turns)
    :update(update, turns) => edit_once(folder, :update(arguments.update(update)), turns)
    :delete(id, turns) => edit_once(folder, :delete(Deletion { id }), turns)
    :apply(turns) => edit_from_input(folder, turns)
    :get(id) => print_order(records.order(store.open(folder), id) else fail Refusal.missing(id))
    :list => for order in records.all_orders(store.open(folder)) { print_order(order) }
    :find(field, value, options) => find(folder, field, arguments.value(field, value), options)
    :search(given, options) => search(folder, given.map(arguments.condition), options)
    :build(fields, options, turns) => build(folder, fields, options, turns)
    :drop(fields, turns) => drop(folder, fields, turns)
    :status => print_status(store.open(folder))
    :verify => verify(store.open(folder))
  }
}

fn print_order(order: Order) { Console.print(json.encode(order)) }

fn edit_once(folder: Path, take requested: Edit, turns: Turns) {
  var writer = store.open_writer(folder, turns.limit())
  if save_and_acknowledge(edit writer, [requested]).refusal is some(refusal) { fail refusal }
}

data RefusedLine { line_number: Int, refusal: Refusal }

RefusedLine is Shown {
  fn text(self) -> LogLine { "line {@line_number}: {@refusal}" }
}

// Stops at the first line that's invalid or refused, and keeps the edits before it.
fn edit_from_input(folder: Path, turns: Turns) {
  var writer = store.open_writer(folder, turns.limit()), input = io.stdin(), line_number = 1
  while edit_stream.read_group(edit input, line_number) is some(group) {
    outcome = save_and_acknowledge(edit writer, group.edits)
    line_number += outcome.saved
    if outcome.refusal is some(refusal) { fail RefusedLine { line_number, refusal } }
    if group.invalid is some(invalid) { fail invalid }
  }
}

fn save_and_acknowledge(edit writer: Writer, edits: [Edit]) -> editing.Outcome {
  // An edit is acknowledged only after the change that holds it has been saved.
  claim before acknowledge(told) {
    last editing.save(_, edits) returned saving and told == edits[..saving.saved]
  }

  outcome = editing.save(edit writer, edits)
  acknowledge(edits[..outcome.saved])
  outcome
}

fn acknowledge(edits: [Edit]) {
  var lines = ""
  for saved in edits {
    verb = match saved {
      :add(_) => "added"
      :update(_) => "updated"
      :delete(_) => "deleted"
    }

    lines.add("{verb} {saved.id()}\n")
  }

  io.write_stdout(lines)
}

fn find(folder: Path, field: Field, value: Str, options: Find) {
  source = finding.find(store.open(folder), field, value, print_order)
  name = if source is :index(_) { "index" } else { "table" }
  if options.explain { io.print_error("depot: read the {name}") }
}

fn search(folder: Path, wanted: [Condition], options: Search) {
  view = store.open(folder)
  source = if options.count_by is some(field) {
    print_counts_by(view, wanted, field)
  } else if options.count {
    print_count(view, wanted)
  } else {
    searching.search(view, wanted, print_order)
  }

  name = if source is :index(fields) { "index on {fields}" } else { "table" }
  if options.explain { io.print_error("depot: read the {name}") }
}

// These two return what they read. Neither prints a count if the search is cut short.
fn print_count(view: View, wanted: [Condition]) -> Source {
  claim before Console.print(_) { searching.search returned _ }

  var count = 0
  source = searching.search(view, wanted, _ => count += 1)
  Console.print("{count}")
  source
}

fn print_counts_by(view: View, wanted: [Condition], field: Field) -> Source {
  claim before Console.print(_) { searching.search returned _ }

  var tally = Tally.new()
  source = searching.search(view, wanted, order => tally.add(order.value(field)))
  for entry in tally.ranked() {
    Console.print("\{\"{field.name}\":{json.encode(entry.value)},\"count\":{entry.count}\}")
  }

  source
}

fn build(folder: Path, named: Fields?, options: Build, turns: Turns) {
  var writer = store.open_writer(folder, turns.limit())
  outcome = building.build(edit writer, named, options.batch_size, options.steps)
  for index in outcome.kept { print_index(writer.last_seen(), index) }
  if not outcome.dropped.is_empty() { fail Dropped { indexes: outcome.dropped } }
}

fn drop(folder: Path, fields: Fields, turns: Turns) {
  // A drop is acknowledged only after it has been saved.
  claim before Console.print(_) { dropping.drop(_, fields) returned _ }

  var writer = store.open_writer(folder, turns.limit())
  dropping.drop(edit writer, fields)
  Console.print("{fields}: dropped")
}

fn print_status(view: View) {
  for index in records.indexes(view) { print_index(view, index) }
}

fn print_index(view: View, index: Index) {
  side_log = "{records.side_log_size(view, index.fields)} in the side log"
  stage = match index.progress {
    :scanning(scan) => "scanned up to order {scan.after}, {side_log}"
    :merging(_) => "merging, {side_log}"
    :checking => "checking"
    :ready => "ready"
  }

  Console.print("{index.fields}: {stage}")
}

fn verify(view: View) {
  // It succeeds only if no file was found damaged, and each ready index has been found to match.
  claim if succeeds { store.View.check_files returned _ }
  claim if succeeds {
    last records.indexes(_) returned indexes and every index in indexes {
      index.progress is not :ready or checking.matches_table(_, index.fields) returned true
    }
  }

  view.check_files()
  Console.print("table: {records.all_orders(view).count().with_noun("order", "orders")}")
  for index in records.indexes(view) {
    if index.progress is not :ready { continue }
    if not checking.matches_table(view, index.fields) { fail Mismatch { fields: index.fields } }
    Console.print("{index.fields}: matches the table")
  }
}

fn main() -> u8 {
  options = cli.read<Options>("depot") catch e { return cli.report(e) }

  // `with_stdout` fails if any of the prints inside it was lost.
  io.with_stdout(_ => run(options.folder.path(), options.command)) catch e {
    exit_code: u8 = match e {
      Refusal(_) | RefusedLine(_) | NoIndex(_) | Dropped(_) => 1
      InvalidLine(_) | NotUtf8(_) | BadCondition(_) => 2
      else => 3
    }

    return io.report(exit_code, "depot: {e}")
  }

  0
}
