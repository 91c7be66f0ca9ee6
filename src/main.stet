// depot DIR COMMAND
//
// Reads the command line, calls the engine, and prints what it returns.
import cli
import io
import json
import ./editing
import ./orders { Deletion, Edit, Order, OrderId, Refusal, Update }
import ./records
import ./storage/store { Writer }

// Keeps a tram depot's work orders in the folder DIR, and indexes them while edits go on.
data Options { folder: cli.File, command: Command }

Options is cli.Cli { folder as "DIR", command as "COMMAND" }

type Command =
  | init                 // make an empty store
  | add(Order)           // add an order
  | update(Update)       // change some of an order's fields
  | delete(id: OrderId)  // delete an order
  | get(id: OrderId)     // print an order
  | list                 // print every order

fn run(folder: Path, command: Command) {
  match command {
    :init => store.create(folder)
    :add(order) => edit_once(folder, :add(order))
    :update(update) => edit_once(folder, :update(update))
    :delete(id) => edit_once(folder, :delete(Deletion { id }))
    :get(id) => print_order(records.order(store.open(folder), id) else fail Refusal.missing(id))
    :list => for order in records.all_orders(store.open(folder)) { print_order(order) }
  }
}

fn print_order(order: Order) { Console.print(json.encode(order)) }

fn edit_once(folder: Path, take requested: Edit) {
  var writer = store.open_writer(folder)
  if save_and_acknowledge(edit writer, [requested]).refusal is some(refusal) { fail refusal }
}

fn save_and_acknowledge(edit writer: Writer, edits: [Edit]) -> editing.Outcome {
  outcome = editing.save(edit writer, edits)
  acknowledge(edits[..outcome.saved])
  outcome
}

fn acknowledge(edits: [Edit]) {
  var lines = ""
  for saved in edits {
    verb = match saved {
      :add(_) => "added"
      :update(_) => "updated"
      :delete(_) => "deleted"
    }

    lines.add("{verb} {saved.id()}\n")
  }

  io.write_stdout(lines)
}

fn main() -> u8 {
  options = cli.read<Options>("depot") catch e { return cli.report(e) }
  run(options.folder.path(), options.command) catch e {
    exit_code: u8 = match e {
      Refusal(_) => 1
      else => 3
    }

    return io.report(exit_code, "depot: {e}")
  }

  0
}
