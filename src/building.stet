// Builds an index, a step at a time.
//
// Each step saves its work and its progress in one change to the store. So a build can be killed
// anywhere, any process can take the next step, and edits get their turns in between.
import system
import ./build_rules { BatchSize, Position, Progress, Scan }
import ./checking { Mismatch }
import ./invariant { is_in_step, is_in_step_at, stage_in }
import ./entry_texts { text_of }
import ./fields { Fields }
import ./orders { OrderId }
import ./records { Index, logged_in, only_changes_index, progress_in, reached }
import ./storage/model { Contents, Older, reads_agree }
import ./storage/store { Transaction, View, Writer }

pub data SetBack { fields: Fields }

pub SetBack is Shown {
  fn text(self) -> LogLine {
    name = system.unquoted_line(@fields.text())
    "the build on {name} was set back during its check: run it again"
  }
}

pub data Dropped { indexes: List<Fields> }

pub Dropped is Shown {
  fn text(self) -> LogLine {
    names = @indexes.map(fields => fields.text()).join(" and ")
    "{system.unquoted_line(names)}: dropped while this build ran"
  }
}

// `kept` has the indexes that a command built, and how far each has got. `dropped` has the others.
pub data Outcome { kept: List<Index>, dropped: List<Fields> }

// Builds the index that's named, or else resumes every unfinished build. Each pauses after
// `max_steps`. The outcome is of the store as `writer` has then last seen it.
pub fn build(edit writer: Writer, named: Fields?, size: BatchSize, max_steps: Int?) -> Outcome {
  start = writer.last_seen()
  chosen: List<Fields> = if named is some(fields) { [fields] } else { unfinished(start) }
  var runs = chosen.map(fields => Run(start, fields, size))
  for edit run in runs {
    run.take_steps(edit writer, max_steps) catch Dropped { .. } { continue }
  }

  // An index may also have been dropped after its last step.
  view = writer.latest()
  dropped = runs.filter(run => run.was_dropped(view)).map(run => run.fields)
  kept = records.indexes(view)
    .filter(index => chosen.has(index.fields) and not dropped.has(index.fields))
  Outcome { kept, dropped }
}

// Returns the indexes whose builds have been started, and aren't ready.
fn unfinished(view: View) -> List<Fields> {
  records.indexes(view).filter(index => index.progress is not :ready).map(index => index.fields)
}

// One command's work on one index. None of it is saved, since a build may take many runs.
//
// `drops` is how often the index had been dropped when the run began. `previous` is where the run's
// last step left the build, which a scan needs to keep up with edits.
pub type Run { fields: Fields, size: BatchSize, drops: Size, previous: Progress? = none }

// `start` is the store as it is when the run begins.
pub fn Run.new(start: View, fields: Fields, size: BatchSize) -> Run {
  Run { fields, size, drops: records.times_dropped(start, fields) }
}

// Whether the index has been dropped since the run began, even if someone has started it again.
fn Run.was_dropped(self, view: View) -> Bool { records.times_dropped(view, @fields) != @drops }

fn Run.check_not_dropped(self, view: View) {
  if @was_dropped(view) { fail Dropped { indexes: [@fields] } }
}

fn Run.take_steps(edit self, edit writer: Writer, max_steps: Int?) {
  var steps = 0
  while @previous is not some(:ready) and steps != max_steps {
    _ = @step(edit writer)
    steps += 1
  }
}

// Takes the build's next step, or starts it if the fields have no index. Returns the new progress.
pub fn Run.step(edit self, edit writer: Writer) -> Progress {
  view = writer.latest()
  @check_not_dropped(view)  // This saves a wait. The change has to look again.
  progress = if records.progress(view, @fields) is some(:checking) {
    // Edits go on during the check. By now each one changes the index and the table together, so an
    // index that matches in this view still matches when it's declared ready.
    if not checking.matches_table(view, @fields) { fail Mismatch { fields: @fields } }
    writer.change((edit transaction) => mark_ready(edit transaction, self))
    Progress.ready
  } else {
    writer.change((edit transaction) => run_batch(edit transaction, self))
  }

  @previous = progress
  progress
}

// Whether one index's build has been saved at `progress`, with nothing else changed or put out of
// step.
spec fn has_saved(was: Contents, now: Contents, fields: Fields, progress: Progress) -> Bool {
  progress_in(now, fields) == progress
    and only_changes_index(was, now, fields)
    and if is_in_step(was) { is_in_step(now) }
}

fn mark_ready(edit transaction: Transaction, run: Run) {
  claim every older: Older {
    if succeeds and reads_agree(older) {
      has_saved(old transaction.contents(older), transaction.contents(older), run.fields, :ready)
    }
  }

  // A check from before a drop never makes an index ready.
  claim if records.times_dropped(old transaction.view, run.fields) != run.drops {
    fails and identical(transaction, old transaction)
  }

  run.check_not_dropped(transaction.view)

  // Another builder may have got here first, or someone may have restored a backup.
  if records.progress(transaction.view, run.fields) is not some(:checking | :ready) {
    fail SetBack { fields: run.fields }
  }

  records.set_progress(edit transaction, run.fields, :ready)
}

fn run_batch(edit transaction: Transaction, run: Run) -> Progress {
  claim every older: Older {
    if succeeds and reads_agree(older) {
      has_saved(old transaction.contents(older), transaction.contents(older), run.fields, result)
    }
  }

  // A batch always moves on from the saved progress, unless the merge is over.
  claim every older: Older {
    saved = stage_in(old transaction.contents(older), run.fields)
    if succeeds and reads_agree(older) {
      if saved is :checking | :ready { result == saved } else { result.is_past(saved) }
    }
  }

  // A run from before a drop writes nothing.
  claim if records.times_dropped(old transaction.view, run.fields) != run.drops {
    fails and identical(transaction, old transaction)
  }

  run.check_not_dropped(transaction.view)
  progress = records.progress(transaction.view, run.fields) else Progress.scanning(Scan {})
  limit = progress.batch_limit(run.size, run.previous)
  batch = match progress {
    :scanning(scan) => scan_batch(edit transaction, run.fields, scan, limit)
    :merging(after) => merge_batch(edit transaction, run.fields, after, limit)
    :checking | :ready => return progress
  }

  next = progress.after_batch(batch, limit)
  records.set_progress(edit transaction, run.fields, next)
  next
}

// Whether a batch's writes are those that take the index's build from `start` to `next`.
spec fn has_advanced(
  was: Contents,
  now: Contents,
  fields: Fields,
  start: Progress,
  next: Progress,
) -> Bool {
  only_changes_index(was, now, fields)
    and next.is_past(start)
    and if is_in_step_at(was, fields, start) { is_in_step_at(now, fields, next) }
}

fn scan_batch(
  edit transaction: Transaction,
  fields: Fields,
  scan: Scan,
  limit: BatchSize,
) -> List<OrderId> {
  claim every older: Older {
    (was, now) = (old transaction.contents(older), transaction.contents(older))
    if succeeds and reads_agree(older) {
      has_advanced(
        was,
        now,
        fields,
        :scanning(scan),
        Progress.scanning(scan).after_batch(result, limit),
      )
    }
  }

  spec start = transaction.view
  batch = records.orders_after(transaction.view, scan.after, limit)
  for at, (id, order) in batch {
    invariant every older: Older {
      (was, now) = (start.contents(older), transaction.contents(older))
      only_changes_index(was, now, fields)
        and if reads_agree(older) and is_in_step_at(was, fields, :scanning(scan)) {
          is_in_step_at(now, fields, :scanning(Scan { after: reached(batch, at, scan.after) }))
        }
    }

    effect = build_rules.effect_of_scan(text_of(order, fields))
    records.write_effect(edit transaction, fields, id, effect, was_logged: false)
  }

  batch.map(((id, _)) => id)
}

fn merge_batch(
  edit transaction: Transaction,
  fields: Fields,
  after: Position,
  limit: BatchSize,
) -> List<OrderId> {
  claim every older: Older {
    (was, now) = (old transaction.contents(older), transaction.contents(older))
    if succeeds and reads_agree(older) {
      has_advanced(
        was,
        now,
        fields,
        :merging(after),
        Progress.merging(after).after_batch(result, limit),
      )
    }
  }

  spec start = transaction.view
  batch = records.side_log_after(transaction.view, fields, after, limit)
  for at, (id, pending) in batch {
    invariant every older: Older {
      (was, now) = (start.contents(older), transaction.contents(older))
      done = reached(batch, at, after)
      only_changes_index(was, now, fields)
        and if reads_agree(older) and is_in_step_at(was, fields, :merging(after)) {
          is_in_step_at(now, fields, :merging(done)) and every later: OrderId {
            if later > done {
              logged_in(now, fields, later) == logged_in(was, fields, later)
            }
          }
        }
    }

    effect = build_rules.effect_of_merge(pending)
    records.write_effect(edit transaction, fields, id, effect, was_logged: true)
  }

  // A short batch has emptied the side log. This step keeps the proof quick.
  prove every older: Older {
    (was, now) = (start.contents(older), transaction.contents(older))
    if reads_agree(older) and is_in_step_at(was, fields, :merging(after)) and batch.size < limit {
      every id: OrderId { logged_in(now, fields, id) is none }
    }
  }

  batch.map(((id, _)) => id)
}
