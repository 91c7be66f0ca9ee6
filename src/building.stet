// Builds an index, a step at a time.
//
// Each step saves its work and its progress in one change to the store. So a build can be killed
// anywhere, any process can take the next step, and edits get their turns in between.
import system
import ./build_rules { BatchSize, Position, Progress, Scan }
import ./checking { Mismatch }
import ./invariant { is_in_step, is_in_step_at, stage_in }
import ./entry_texts { text_of }
import ./fields { Fields }
import ./orders { OrderId }
import ./records { logged_in, only_changes_index, progress_in, reached }
import ./storage/model { Contents, Older, reads_agree }
import ./storage/store { Transaction, View, Writer }

pub data SetBack { fields: Fields }

pub SetBack is Shown {
  fn text(self) -> LogLine {
    name = system.unquoted_line(@fields.text())
    "the build on {name} was set back during its check: run it again"
  }
}

pub data Dropped { indexes: List<Fields> }

pub Dropped is Shown {
  fn text(self) -> LogLine {
    names = @indexes.map(fields => fields.text()).join(" and ")
    "{system.unquoted_line(names)}: dropped while this build ran"
  }
}

// Returns the indexes whose builds have been started, and aren't ready.
pub fn unfinished(view: View) -> List<Fields> {
  records.indexes(view).filter(index => index.progress is not :ready).map(index => index.fields)
}

// Takes the build's next step, or starts it if the fields have no index. Returns the new progress.
// To keep up with edits, a run passes that to its next step as `previous`.
//
// `drops` is how often the index had been dropped when the run began. After any further drop this
// fails with `Dropped`, even if someone has started the index again.
pub fn step(
  edit writer: Writer,
  fields: Fields,
  size: BatchSize,
  previous: Progress? = none,
  drops: Size = 0,
) -> Progress {
  view = writer.latest()
  check_not_dropped(view, fields, drops)  // This saves a wait. The change has to look again.
  if records.progress(view, fields) is not some(:checking) {
    return writer.change(
      (edit transaction) => run_batch(edit transaction, fields, size, previous, drops)
    )
  }

  // Edits go on during the check. By now each one changes the index and the table together, so an
  // index that matches in this view still matches when it's declared ready.
  if not checking.matches_table(view, fields) { fail Mismatch { fields } }
  writer.change((edit transaction) => mark_ready(edit transaction, fields, drops))
  :ready
}

fn check_not_dropped(view: View, fields: Fields, drops: Size) {
  if records.times_dropped(view, fields) != drops { fail Dropped { indexes: [fields] } }
}

// Whether one index's build has been saved at `progress`, with nothing else changed or put out of
// step.
spec fn has_saved(was: Contents, now: Contents, fields: Fields, progress: Progress) -> Bool {
  progress_in(now, fields) == progress
    and only_changes_index(was, now, fields)
    and if is_in_step(was) { is_in_step(now) }
}

fn mark_ready(edit transaction: Transaction, fields: Fields, drops: Size) {
  claim every older: Older {
    if succeeds and reads_agree(older) {
      has_saved(old transaction.contents(older), transaction.contents(older), fields, :ready)
    }
  }

  // A check from before a drop never makes an index ready.
  claim if records.times_dropped(old transaction.view, fields) != drops {
    fails and identical(transaction, old transaction)
  }

  check_not_dropped(transaction.view, fields, drops)

  // Another builder may have got here first, or someone may have restored a backup.
  if records.progress(transaction.view, fields) is not some(:checking | :ready) {
    fail SetBack { fields }
  }

  records.set_progress(edit transaction, fields, :ready)
}

fn run_batch(
  edit transaction: Transaction,
  fields: Fields,
  size: BatchSize,
  previous: Progress?,
  drops: Size,
) -> Progress {
  claim every older: Older {
    if succeeds and reads_agree(older) {
      has_saved(old transaction.contents(older), transaction.contents(older), fields, result)
    }
  }

  // A batch always moves on from the saved progress, unless the merge is over.
  claim every older: Older {
    saved = stage_in(old transaction.contents(older), fields)
    if succeeds and reads_agree(older) {
      if saved is :checking | :ready { result == saved } else { result.is_past(saved) }
    }
  }

  // A run from before a drop writes nothing.
  claim if records.times_dropped(old transaction.view, fields) != drops {
    fails and identical(transaction, old transaction)
  }

  check_not_dropped(transaction.view, fields, drops)
  progress = records.progress(transaction.view, fields) else Progress.scanning(Scan {})
  limit = progress.batch_limit(size, previous)
  batch = match progress {
    :scanning(scan) => scan_batch(edit transaction, fields, scan, limit)
    :merging(after) => merge_batch(edit transaction, fields, after, limit)
    :checking | :ready => return progress
  }

  next = progress.after_batch(batch, limit)
  records.set_progress(edit transaction, fields, next)
  next
}

// Whether a batch's writes are those that take the index's build from `start` to `next`.
spec fn has_advanced(
  was: Contents,
  now: Contents,
  fields: Fields,
  start: Progress,
  next: Progress,
) -> Bool {
  only_changes_index(was, now, fields)
    and next.is_past(start)
    and if is_in_step_at(was, fields, start) { is_in_step_at(now, fields, next) }
}

fn scan_batch(
  edit transaction: Transaction,
  fields: Fields,
  scan: Scan,
  limit: BatchSize,
) -> List<OrderId> {
  claim every older: Older {
    (was, now) = (old transaction.contents(older), transaction.contents(older))
    if succeeds and reads_agree(older) {
      has_advanced(
        was,
        now,
        fields,
        :scanning(scan),
        Progress.scanning(scan).after_batch(result, limit),
      )
    }
  }

  spec start = transaction.view
  batch = records.orders_after(transaction.view, scan.after, limit)
  for at, (id, order) in batch {
    invariant every older: Older {
      (was, now) = (start.contents(older), transaction.contents(older))
      only_changes_index(was, now, fields)
        and if reads_agree(older) and is_in_step_at(was, fields, :scanning(scan)) {
          is_in_step_at(now, fields, :scanning(Scan { after: reached(batch, at, scan.after) }))
        }
    }

    effect = build_rules.effect_of_scan(text_of(order, fields))
    records.write_effect(edit transaction, fields, id, effect, was_logged: false)
  }

  batch.map(((id, _)) => id)
}

fn merge_batch(
  edit transaction: Transaction,
  fields: Fields,
  after: Position,
  limit: BatchSize,
) -> List<OrderId> {
  claim every older: Older {
    (was, now) = (old transaction.contents(older), transaction.contents(older))
    if succeeds and reads_agree(older) {
      has_advanced(
        was,
        now,
        fields,
        :merging(after),
        Progress.merging(after).after_batch(result, limit),
      )
    }
  }

  spec start = transaction.view
  batch = records.side_log_after(transaction.view, fields, after, limit)
  for at, (id, pending) in batch {
    invariant every older: Older {
      (was, now) = (start.contents(older), transaction.contents(older))
      done = reached(batch, at, after)
      only_changes_index(was, now, fields)
        and if reads_agree(older) and is_in_step_at(was, fields, :merging(after)) {
          is_in_step_at(now, fields, :merging(done)) and every later: OrderId {
            if later > done {
              logged_in(now, fields, later) == logged_in(was, fields, later)
            }
          }
        }
    }

    effect = build_rules.effect_of_merge(pending)
    records.write_effect(edit transaction, fields, id, effect, was_logged: true)
  }

  batch.map(((id, _)) => id)
}
