// Reads edits from lines of JSON, in groups that can share one sync.
import io
import json
import system
import ./orders { Edit }

pub data InvalidLine { line_number: Int, problem: json.Error }

pub InvalidLine is Shown {
  fn text(self) -> LogLine {
    // The parser sees each line alone, so where it names one, it's always line 1.
    problem: Text = "{@problem}"
    "line {@line_number}: {system.unquoted_line(problem.trim_prefix("line 1: "))}"
  }
}

// `invalid` is the line that came right after the edits, if it wasn't one.
pub data Group { edits: List<Edit> = [], invalid: InvalidLine? = none }

// Waits for one line, and also takes any that have arrived with it. It doesn't wait for more, since
// the sender may be waiting for these to be acknowledged. Returns none at the end of the input.
pub fn read_group(edit input: io.Reader, first_line: Int) -> Group? {
  var group = Group {}
  loop {
    line = try input.read_line()
    group.edits.push(json.decode_strict<Edit>(line) catch problem {
      group.invalid = InvalidLine { line_number: first_line + group.edits.size, problem }
      return group
    })

    if not input.buffered().has('\n') { return group }
  }
}
