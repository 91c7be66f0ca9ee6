// Builds an index, a step at a time.
//
// Each step saves its work and its progress in one change to the store. So a build can be killed
// anywhere, any process can take the next step, and edits get their turns in between.
import ./build_rules { BatchSize, Progress, Scan }
import ./checking { Mismatch }
import ./orders { Field, OrderId }
import ./records
import ./storage/store { Transaction, View, Writer }

// Returns the fields whose builds have been started, and aren't ready.
pub fn unfinished(view: View) -> List<Field> {
  records.indexes(view).filter(index => index.progress is not :ready).map(index => index.field)
}

// Takes the build's next step, or starts it if the field has no index. Returns the new progress.
pub fn step(edit writer: Writer, field: Field, size: BatchSize) -> Progress {
  view = writer.latest()
  if records.progress(view, field) is not some(:checking) {
    return writer.change((edit transaction) => run_batch(edit transaction, field, size))
  }

  // Edits go on during the check. By now each one changes the index and the table together, so an
  // index that matches in this view still matches when it's declared ready.
  if not checking.matches_table(view, field) { fail Mismatch { field } }
  writer.change((edit transaction) => records.set_progress(edit transaction, field, :ready))
  :ready
}

fn run_batch(edit transaction: Transaction, field: Field, size: BatchSize) -> Progress {
  progress = records.progress(transaction.view, field) else Progress.scanning(Scan {})
  limit = progress.batch_limit(size)
  batch = match progress {
    :scanning(scan) => scan_batch(edit transaction, field, scan.after, limit)
    :merging(after) => merge_batch(edit transaction, field, after, limit)
    :checking | :ready => return progress
  }

  next = progress.after_batch(batch, limit)
  records.set_progress(edit transaction, field, next)
  next
}

fn scan_batch(
  edit transaction: Transaction,
  field: Field,
  after: Int,
  limit: BatchSize,
) -> List<OrderId> {
  batch = records.orders_after(transaction.view, after, limit)
  for order in batch {
    effect = build_rules.effect_of_scan(order.value(field))
    records.write_effect(edit transaction, field, order.id, effect, was_logged: false)
  }

  batch.map(order => order.id)
}

fn merge_batch(
  edit transaction: Transaction,
  field: Field,
  after: Int,
  limit: BatchSize,
) -> List<OrderId> {
  batch = records.side_log_after(transaction.view, field, after, limit)
  for (id, pending) in batch {
    effect = build_rules.effect_of_merge(pending)
    records.write_effect(edit transaction, field, id, effect, was_logged: true)
  }

  batch.map(((id, _)) => id)
}
