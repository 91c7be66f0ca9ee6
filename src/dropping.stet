// Removes an index, whether it's ready or its build is unfinished.
import io
import system
import ./fields { Fields }
import ./invariant { is_in_step }
import ./records { has_no_trace, only_changes_index, progress_in, times_dropped }
import ./storage/locks { Busy }
import ./storage/model { Older, reads_agree }
import ./storage/store { Transaction, Writer }

pub data NoIndex { fields: Fields }

pub NoIndex is Shown {
  fn text(self) -> LogLine { "there's no index on {system.unquoted_line(@fields.text())}" }
}

// Returns once the drop is durable.
pub fn drop(edit writer: Writer, fields: Fields) {
  claim if succeeds {
    store.View.commit returned _ and store.View.commit never failed
  }

  claim if succeeds {
    remove_if_present.calls.size == 1 and last remove_if_present(_, fields) returned true
  }

  claim if fails NoIndex(_) { last remove_if_present(_, fields) returned false }

  // A drop that gave up waiting for its turn isn't made.
  claim if fails Busy(_) {
    remove_if_present never called and io.Folder.save never called
  }

  // A refusal is saved too, since the index may be missing by a drop that was killed before its
  // sync.
  was_there = writer.change((edit transaction) => remove_if_present(edit transaction, fields))
  if not was_there { fail NoIndex { fields } }
}

// Returns whether there was such an index.
fn remove_if_present(edit transaction: Transaction, fields: Fields) -> Bool {
  claim if succeeds and not result { identical(transaction, old transaction) }

  // Nothing is left of the index, and no order or other index changes.
  claim every older: Older {
    (was, now) = (old transaction.contents(older), transaction.contents(older))
    if succeeds and reads_agree(older) {
      result == (progress_in(was, fields) is not none)
        and (if result { has_no_trace(now, fields) })
        and only_changes_index(was, now, fields)
        and if is_in_step(was) { is_in_step(now) }
    }
  }

  // A running build can tell whether it was its own index that was dropped.
  claim every other: Fields {
    if succeeds and result {
      times_dropped(transaction.view, other)
        == times_dropped(old transaction.view, other) + if other == fields { 1 } else { 0 }
    }
  }

  if records.progress(transaction.view, fields) is none { return false }
  records.remove_index(edit transaction, fields)
  true
}
