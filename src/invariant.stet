// What always holds of the store. It's true of an empty one, and each function that writes to the
// store claims to keep it true.
import ./build_proofs { Watched }
import ./build_rules { Progress, Scan }
import ./orders { Field, Order, OrderId }
import ./records {
  is_listed_in, logged_in, only_changes_index, only_sets_order, order_in, progress_in,
}
import ./storage/entries { Key }
import ./storage/model { Contents }

// The order's text in the field, or none if there's no such order.
pub spec fn value_in(contents: Contents, field: Field, id: OrderId) -> Text? {
  (try order_in(contents, id)).value(field)
}

// The index lists every order under its value, and lists nothing else.
pub spec fn is_exact(contents: Contents, field: Field) -> Bool {
  every id: OrderId {
    every text: Text {
      is_listed_in(contents, field, text, id) == (value_in(contents, field, id) == text)
    }
  }
}

pub spec fn watch(contents: Contents, field: Field, id: OrderId, text: Text) -> Watched {
  Watched {
    id,
    text,
    value: value_in(contents, field, id),
    logged: logged_in(contents, field, id),
    is_listed: is_listed_in(contents, field, text, id),
  }
}

// The field's index and side log are what they should be for a build that has got this far.
pub spec fn is_in_step_at(contents: Contents, field: Field, progress: Progress) -> Bool {
  every id: OrderId {
    every text: Text {
      build_proofs.is_in_step(progress, watch(contents, field, id, text))
    }
  }
}

// A field that has no index is like one whose scan hasn't begun.
pub spec fn stage_in(contents: Contents, field: Field) -> Progress {
  progress_in(contents, field) else Progress.scanning(Scan {})
}

pub spec fn is_in_step(contents: Contents) -> Bool {
  every field: Field { is_in_step_at(contents, field, stage_in(contents, field)) }
}

// No build has been started, moved on or set back. A scan's count of added orders may differ.
pub spec fn same_stages(was: Contents, now: Contents) -> Bool {
  every field: Field {
    match (progress_in(was, field), progress_in(now, field)) {
      (some(:scanning(earlier)), some(:scanning(later))) => later.after == earlier.after
      (earlier, later) => later == earlier
    }
  }
}

// Partway through an edit: the field's index would be in step if the table had `order` under `id`.
pub spec fn would_be_in_step(contents: Contents, field: Field, id: OrderId, order: Order?) -> Bool {
  opaque
  every other: OrderId {
    every text: Text {
      watched = watch(contents, field, other, text)
      value: Text? = if other == id { order?.value(field) } else { watched.value }
      build_proofs.is_in_step(stage_in(contents, field), Watched { ..watched, value })
    }
  }
}

// The prover applies these four by itself, in the proofs of editing.stet.
proof fn other_indexes_stay_in_step(
  was: Contents,
  now: Contents,
  changed: Field,
  field: Field,
  id: OrderId,
  order: Order?,
) {
  about only_changes_index(was, now, changed), would_be_in_step(now, field, id, order)

  require only_changes_index(was, now, changed) and field != changed

  claim would_be_in_step(now, field, id, order) == would_be_in_step(was, field, id, order)
}

proof fn a_field_with_no_index_is_in_step(
  contents: Contents,
  field: Field,
  id: OrderId,
  before: Order?,
  after: Order?,
) {
  about would_be_in_step(contents, field, id, before), would_be_in_step(contents, field, id, after)

  require progress_in(contents, field) is none

  claim would_be_in_step(contents, field, id, before)
    == would_be_in_step(contents, field, id, after)
}

proof fn storing_the_order_restores_step(was: Contents, now: Contents, id: OrderId, order: Order?) {
  about only_sets_order(was, now, id, order), is_in_step(now)

  require only_sets_order(was, now, id, order)
  require every field: Field { would_be_in_step(was, field, id, order) }

  claim is_in_step(now)
}

proof fn step_is_for_the_stored_order(
  contents: Contents,
  field: Field,
  id: OrderId,
  order: Order?,
) {
  about would_be_in_step(contents, field, id, order), is_in_step(contents)

  require is_in_step(contents) and order_in(contents, id) == order

  claim would_be_in_step(contents, field, id, order)
}

pub proof fn an_empty_store_is_in_step(contents: Contents) {
  require every key: Key { contents.get(key) is none }
  claim is_in_step(contents)
}

// The harm that must never happen: a ready index that has an order under an old value, or lacks
// one. It's exact by the time of the check too, so the check never has cause to refuse it.
pub proof fn a_ready_index_is_exact(contents: Contents, field: Field) {
  require is_in_step(contents) and progress_in(contents, field) is some(:checking | :ready)
  claim is_exact(contents, field)
}
