// Helpers for the tests that call the engine directly.
import ./build_rules { BatchSize, Effect, Progress }
import ./building { Run }
import ./fields { Fields }
import ./orders { OrderId }
import ./records
import ./storage/store { Writer }

// Takes one step of a build, as a run of its own.
pub fn step_once(edit writer: Writer, fields: Fields, size: BatchSize) -> Progress {
  var run = Run(writer.latest(), fields, size)
  run.step(edit writer)
}

pub fn build_until_ready(edit writer: Writer, fields: Fields, size: BatchSize) {
  while step_once(edit writer, fields, size) is not :ready {}
}

// Changes an order's index entries and not the table, as only a bug could.
pub fn tamper(edit writer: Writer, fields: Fields, id: OrderId, effect: Effect) {
  writer.change((edit transaction) => {
    records.write_effect(edit transaction, fields, id, effect, was_logged: false)
  })
}

// Each way for an index to be wrong, if orders 1 and 2 have the value A and there's no order 3.
pub const tamperings: List<(OrderId, Effect)> = [
  (2, Effect { unlist: "A" }),
  (2, Effect { list: "B" }),
  (2, Effect { unlist: "A", list: "B" }),
  (3, Effect { list: "A" }),
]
