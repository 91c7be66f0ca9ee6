// Removes an index, whether it's ready or its build is unfinished.
import system
import ./fields { Fields }
import ./records
import ./storage/store { Transaction, Writer }

pub data NoIndex { fields: Fields }

pub NoIndex is Shown {
  fn text(self) -> LogLine { "there's no index on {system.unquoted_line(@fields.text())}" }
}

// Returns once the drop is durable.
pub fn drop(edit writer: Writer, fields: Fields) {
  // A refusal is saved too, since the index may be missing by a drop that was killed before its
  // sync.
  was_there = writer.change((edit transaction) => remove_if_present(edit transaction, fields))
  if not was_there { fail NoIndex { fields } }
}

// Returns whether there was such an index.
fn remove_if_present(edit transaction: Transaction, fields: Fields) -> Bool {
  if records.progress(transaction.view, fields) is none { return false }
  records.remove_index(edit transaction, fields)
  true
}
