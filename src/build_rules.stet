// The decisions of an index build, with no files in them. invariant.stet says what they keep true
// of an index, however edits and batches are interleaved.
//
// A value here is the text that entry_texts.stet gives for an order, or none if there's no such
// order.
import bytes { Bytes }
import ./orders { OrderId }

pub type BatchSize = Int where it >= 1, "must be 1 or more"

// The id of the last order that a stage has dealt with, or 0 at its start.
pub type Position = Int where it >= 0

// `added` counts the orders that have been added ahead of the scan. No batch resets it, since each
// run of the build goes by how far it has risen since that run's own last step.
pub data Scan { after: Position = 0, added: Size = 0 }

// A build goes through these stages in order.
pub type Progress =
  | scanning(Scan)            // Listing the table's orders by id.
  | merging(after: Position)  // Applying the side log by id.
  | checking                  // Comparing the index with the table.
  | ready

pub Progress is Bytes { is_saved = true }

// An order's record in the side log: the index has it under `listed`, and the table has `current`.
pub data Move { listed: Text?, current: Text? }

pub Move is Bytes { is_saved = true }

// What to write for one order. Its index entry under `unlist` is removed, then one under `list` is
// added, and its record in the side log becomes `logged`.
pub data Effect { unlist: Text? = none, list: Text? = none, logged: Move? = none }

// An edit takes the order's value from `before` to `after`. `logged` is its record in the side log.
pub fn effect_of_edit(
  progress: Progress,
  id: OrderId,
  before: Text?,
  after: Text?,
  logged: Move?,
) -> Effect {
  // Once the scan is over the side log only shrinks, so edits can't outrun the merge.
  claim if progress is not :scanning(_) { result.logged is none }

  // The scan will read this order later.
  if progress is :scanning(scan) and id > scan.after { return Effect {} }

  listed = if logged is some(earlier) { earlier.listed } else { before }
  if listed == after { return Effect {} }
  pending = Move { listed, current: after }
  if progress is :scanning(_) { Effect { logged: pending } } else { effect_of_merge(pending) }
}

pub fn effect_of_scan(value: Str) -> Effect { Effect { list: value } }

pub fn effect_of_merge(pending: Move) -> Effect {
  Effect { unlist: pending.listed, list: pending.current }
}

// Returns the progress once a new order has been added to the table.
pub fn Progress.after_add(self, id: OrderId) -> Progress {
  if self is :scanning(scan) and id > scan.after {
    return :scanning(Scan { ..scan, added: scan.added + 1 })
  }

  self
}

// Returns how many orders a run's next batch takes. `previous` is where its last step left the
// build, if it has taken one. A scan also takes as many as have been added ahead of it since then,
// so that it gains a whole batch each time, however fast they come.
pub fn Progress.batch_limit(self, size: BatchSize, previous: Progress?) -> BatchSize {
  // Nothing that was added before a run's first step lengthens any of its steps.
  claim if previous is none or previous == self { result == size }

  (:scanning(now), some(:scanning(was))) = (self, previous) else return size

  // The count can fall if a backup is restored, or a version before `Scan.added` takes a step.
  added = max(now.added - was.added, 0)
  size.checked_add(added) else Int.max_value()  // No table is that large, so this takes it all.
}

// Whether this is further on than `earlier`.
pub spec fn Progress.is_past(self, earlier: Progress) -> Bool {
  match (earlier, self) {
    (:scanning(was), :scanning(now)) => now.after > was.after
    (:merging(was), :merging(now)) => now > was
    (:scanning(_), _) | (:merging(_), :checking | :ready) | (:checking, :ready) => true
    else => false
  }
}

// `batch` has the ids that were scanned or merged. If it's under its limit, that stage is over.
pub fn Progress.after_batch(self, batch: [OrderId], limit: BatchSize) -> Progress {
  // No batch makes an index ready, since only the check may do that.
  claim (result is :ready) == (self is :ready)

  last = if batch.size < limit { none } else { batch.last() }
  match self {
    :scanning(scan) => if last is some(id) {
      :scanning(Scan { ..scan, after: id })
    } else {
      :merging(0)
    }
    :merging(_) => if last is some(id) { :merging(id) } else { :checking }
    :checking | :ready => self
  }
}

// These two are why a running scan keeps up with edits.
//
// Each order that's added ahead of the scan makes a run's next batch one longer, once a step of
// that run has left the scan at `was`.
pub proof fn adds_cannot_outrun_the_scan(was: Scan, scan: Scan, id: OrderId, size: BatchSize) {
  require id > scan.after and was.added <= scan.added and size + scan.added < Int.max_value()
  claim if Progress.scanning(scan).after_add(id) returns next {
    next.batch_limit(size, Progress.scanning(was)) == size + (scan.added - was.added) + 1
  }
}

// Another run's batch can't hide those adds from it.
pub proof fn a_batch_keeps_the_count(scan: Scan, batch: [OrderId], limit: BatchSize) {
  claim if Progress.scanning(scan).after_batch(batch, limit) is :scanning(next) {
    next.added == scan.added
  }
}
