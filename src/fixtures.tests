// Helpers for the tests that call the engine directly.
import ./build_rules { BatchSize, Progress }
import ./building { Run }
import ./fields { Fields }
import ./storage/store { Writer }

// Takes one step of a build, as a run of its own.
pub fn step_once(edit writer: Writer, fields: Fields, size: BatchSize) -> Progress {
  var run = Run(writer.latest(), fields, size)
  run.step(edit writer)
}

pub fn build_until_ready(edit writer: Writer, fields: Fields, size: BatchSize) {
  while step_once(edit writer, fields, size) is not :ready {}
}
