// depot DIR COMMAND
//
// Reads the command line, calls the engine, and prints what it returns.
import cli
import io
import json
import ./edit_stream { InvalidLine }
import ./editing
import ./orders { Deletion, Edit, Order, OrderId, Refusal, Update }
import ./records
import ./storage/store { Writer }

// Keeps a tram depot's work orders in the folder DIR, and indexes them while edits go on.
data Options { folder: cli.File, command: Command }

Options is cli.Cli { folder as "DIR", command as "COMMAND" }

type Command =
  | init                 // make an empty store
  | add(Order)           // add an order
  | update(Update)       // change some of an order's fields
  | delete(id: OrderId)  // delete an order
  | apply                // make the edits on standard input, which has one in JSON on each line
  | get(id: OrderId)     // print an order
  | list                 // print every order

fn run(folder: Path, command: Command) {
  match command {
    :init => store.create(folder)
    :add(order) => edit_once(folder, :add(order))
    :update(update) => edit_once(folder, :update(update))
    :delete(id) => edit_once(folder, :delete(Deletion { id }))
    :apply => edit_from_input(folder)
    :get(id) => print_order(records.order(store.open(folder), id) else fail Refusal.missing(id))
    :list => for order in records.all_orders(store.open(folder)) { print_order(order) }
  }
}

fn print_order(order: Order) { Console.print(json.encode(order)) }

fn edit_once(folder: Path, take requested: Edit) {
  var writer = store.open_writer(folder)
  if save_and_acknowledge(edit writer, [requested]).refusal is some(refusal) { fail refusal }
}

data RefusedLine { line_number: Int, refusal: Refusal }

RefusedLine is Shown {
  fn text(self) -> LogLine { "line {@line_number}: {@refusal}" }
}

// Stops at the first line that's invalid or refused, and keeps the edits before it.
fn edit_from_input(folder: Path) {
  var writer = store.open_writer(folder), input = io.stdin(), line_number = 1
  while edit_stream.read_group(edit input, line_number) is some(group) {
    outcome = save_and_acknowledge(edit writer, group.edits)
    line_number += outcome.saved
    if outcome.refusal is some(refusal) { fail RefusedLine { line_number, refusal } }
    if group.invalid is some(invalid) { fail invalid }
  }
}

fn save_and_acknowledge(edit writer: Writer, edits: [Edit]) -> editing.Outcome {
  outcome = editing.save(edit writer, edits)
  acknowledge(edits[..outcome.saved])
  outcome
}

fn acknowledge(edits: [Edit]) {
  var lines = ""
  for saved in edits {
    verb = match saved {
      :add(_) => "added"
      :update(_) => "updated"
      :delete(_) => "deleted"
    }

    lines.add("{verb} {saved.id()}\n")
  }

  io.write_stdout(lines)
}

fn main() -> u8 {
  options = cli.read<Options>("depot") catch e { return cli.report(e) }
  run(options.folder.path(), options.command) catch e {
    exit_code: u8 = match e {
      Refusal(_) | RefusedLine(_) => 1
      InvalidLine(_) => 2
      else => 3
    }

    return io.report(exit_code, "depot: {e}")
  }

  0
}
