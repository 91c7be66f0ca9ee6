// Proves by induction that a build ends with an exact index, and that the index stays exact.
//
// Orders don't affect one another's entries, so each lemma follows any one order and any one text.
// `is_in_step` holds when a build starts, and every edit and every batch keeps it true.
import ./build_rules {
  BatchSize, Effect, Move, Progress, Scan, effect_of_edit, effect_of_merge, effect_of_scan,
}
import ./orders { OrderId }

// What the store holds for the order `id`: its value in the table, its record in the side log, and
// whether the index lists it under `text`.
pub data Watched { id: OrderId, text: Text, value: Text?, logged: Move?, is_listed: Bool }

// The index lists the order under its value, and under no other text.
spec fn is_exact(order: Watched) -> Bool { order.is_listed == (order.value == order.text) }

pub spec fn is_in_step(progress: Progress, order: Watched) -> Bool {
  if progress is :scanning(scan) and order.id > scan.after {
    return not order.is_listed and order.logged is none
  }

  pending = order.logged else return is_exact(order)
  is_still_to_merge = progress is :scanning(_) or (progress is :merging(after) and order.id > after)
  is_still_to_merge
    and pending.current == order.value
    and order.is_listed == (pending.listed == order.text)
}

spec fn with_effect(order: Watched, effect: Effect) -> Watched {
  is_listed = effect.list == order.text or (order.is_listed and effect.unlist != order.text)
  Watched { ..order, is_listed, logged: effect.logged }
}

// Whether a batch has the order, if it's the first `limit` ids after `after` among those that
// exist.
spec fn is_batch(batch: [OrderId], after: Int, limit: Int, id: OrderId, exists: Bool) -> Bool {
  is_reached = batch.size < limit or (batch.last() is some(last) and id <= last)
  (every taken in batch { taken > after })
    and batch.has(id) == (exists and id > after and is_reached)
}

pub proof fn a_new_build_is_in_step(order: Watched) {
  require not order.is_listed and order.logged is none
  claim is_in_step(:scanning(Scan {}), order)
}

pub proof fn an_edit_keeps_step(progress: Progress, order: Watched, after: Text?) {
  require is_in_step(progress, order)
  claim is_in_step(
    progress,
    with_effect(
      Watched { ..order, value: after },
      effect_of_edit(progress, order.id, order.value, after, order.logged),
    ),
  )
}

pub proof fn counting_an_add_keeps_step(progress: Progress, order: Watched, added: OrderId) {
  require is_in_step(progress, order)
  claim if progress.after_add(added) returns next { is_in_step(next, order) }
}

pub proof fn a_scan_keeps_step(scan: Scan, batch: [OrderId], limit: BatchSize, order: Watched) {
  require is_in_step(:scanning(scan), order)
  require is_batch(batch, scan.after, limit, order.id, order.value is not none)
  claim is_in_step(
    Progress.scanning(scan).after_batch(batch, limit),
    if batch.has(order.id) and order.value is some(value) {
      with_effect(order, effect_of_scan(value))
    } else {
      order
    },
  )
}

pub proof fn a_merge_keeps_step(
  after: build_rules.Position,
  batch: [OrderId],
  limit: BatchSize,
  order: Watched,
) {
  require is_in_step(:merging(after), order)
  require is_batch(batch, after, limit, order.id, order.logged is not none)
  claim is_in_step(
    Progress.merging(after).after_batch(batch, limit),
    if batch.has(order.id) and order.logged is some(pending) {
      with_effect(order, effect_of_merge(pending))
    } else {
      order
    },
  )
}

// The harm that must never happen: an order that lingers under an old value, or is left out.
pub proof fn a_merged_index_is_exact(progress: Progress, order: Watched) {
  require is_in_step(progress, order) and progress is :checking | :ready
  claim if order.is_listed { order.value == order.text }
  claim if order.value == order.text { order.is_listed }
  claim order.logged is none and is_in_step(:ready, order)
}

// Each order that's added ahead of the scan makes a run's next batch one longer, once a step of
// that run has left the scan at `was`.
pub proof fn adds_cannot_outrun_the_scan(was: Scan, scan: Scan, id: OrderId, size: BatchSize) {
  require id > scan.after and was.added <= scan.added and size + scan.added < Int.max_value()
  claim if Progress.scanning(scan).after_add(id) returns next {
    next.batch_limit(size, Progress.scanning(was)) == size + (scan.added - was.added) + 1
  }
}

// Another run's batch can't hide those adds from it.
pub proof fn a_batch_keeps_the_count(scan: Scan, batch: [OrderId], limit: BatchSize) {
  claim if Progress.scanning(scan).after_batch(batch, limit) is :scanning(next) {
    next.added == scan.added
  }
}
