// What always holds of the store, which is `is_in_step`. The proof has three parts:
//
// 1. It's true of an empty store (`an_empty_store_is_in_step`).
// 2. Each function that writes to the store claims to keep it true. Those are in editing.stet,
//    building.stet and dropping.stet, and main.stet claims that there are no others.
// 3. Where it's true, a ready index matches the table (`a_ready_index_is_exact`).
import ./build_rules { Move, Progress, Scan }
import ./entry_texts { text_for }
import ./fields { Fields }
import ./orders { Order, OrderId }
import ./records {
  is_listed_in, logged_in, only_changes_index, only_sets_order, order_in, progress_in,
}
import ./storage/entries { Key }
import ./storage/model { Contents }

// The text that the index should list the order under, or none if there's no such order.
pub spec fn value_in(contents: Contents, fields: Fields, id: OrderId) -> Text? {
  value_of(order_in(contents, id), fields)
}

spec fn value_of(order: Order?, fields: Fields) -> Text? { text_for(try order, fields) }

// The index lists every order under its value, and lists nothing else.
pub spec fn is_exact(contents: Contents, fields: Fields) -> Bool {
  every id: OrderId {
    every text: Text {
      is_listed_in(contents, fields, text, id) == (value_in(contents, fields, id) == text)
    }
  }
}

// Orders don't affect one another's entries, so the invariant follows any one order and any one
// text. This has the order's value in the table, its record in the side log, and whether the index
// lists it under `text`.
data Watched { id: OrderId, text: Text, value: Text?, logged: Move?, is_listed: Bool }

// Ahead of the scan, the index has nothing of the order. Behind it, the order is listed under just
// its value, unless the side log has a record that the merge will still come to.
spec fn Watched.fits(self, progress: Progress) -> Bool {
  if progress is :scanning(scan) and @id > scan.after { return not @is_listed and @logged is none }

  pending = @logged else return @is_listed == (@value == @text)
  is_still_to_merge = progress is :scanning(_) or (progress is :merging(after) and @id > after)
  is_still_to_merge and pending.current == @value and @is_listed == (pending.listed == @text)
}

spec fn watch(contents: Contents, fields: Fields, id: OrderId, text: Text) -> Watched {
  Watched {
    id,
    text,
    value: value_in(contents, fields, id),
    logged: logged_in(contents, fields, id),
    is_listed: is_listed_in(contents, fields, text, id),
  }
}

// The index and its side log are what they should be for a build that has got this far.
pub spec fn is_in_step_at(contents: Contents, fields: Fields, progress: Progress) -> Bool {
  every id: OrderId {
    every text: Text { watch(contents, fields, id, text).fits(progress) }
  }
}

// An index that hasn't been started is like one whose scan hasn't begun.
pub spec fn stage_in(contents: Contents, fields: Fields) -> Progress {
  progress_in(contents, fields) else Progress.scanning(Scan {})
}

pub spec fn is_in_step(contents: Contents) -> Bool {
  every fields: Fields { is_in_step_at(contents, fields, stage_in(contents, fields)) }
}

// No build has been started, moved on or set back. A scan's count of added orders may differ.
pub spec fn same_stages(was: Contents, now: Contents) -> Bool {
  every fields: Fields {
    match (progress_in(was, fields), progress_in(now, fields)) {
      (some(:scanning(earlier)), some(:scanning(later))) => later.after == earlier.after
      (earlier, later) => later == earlier
    }
  }
}

// Partway through an edit: the index would be in step if the table had `order` under `id`.
pub spec fn would_be_in_step(
  contents: Contents,
  fields: Fields,
  id: OrderId,
  order: Order?,
) -> Bool {
  opaque
  every other: OrderId {
    every text: Text {
      watched = watch(contents, fields, other, text)
      value: Text? = if other == id { value_of(order, fields) } else { watched.value }
      Watched { ..watched, value }.fits(stage_in(contents, fields))
    }
  }
}

// The prover applies these four by itself, in the proofs of editing.stet.
proof fn other_indexes_stay_in_step(
  was: Contents,
  now: Contents,
  changed: Fields,
  fields: Fields,
  id: OrderId,
  order: Order?,
) {
  about only_changes_index(was, now, changed), would_be_in_step(now, fields, id, order)

  require only_changes_index(was, now, changed) and fields != changed

  claim would_be_in_step(now, fields, id, order) == would_be_in_step(was, fields, id, order)
}

proof fn an_unstarted_index_is_in_step(
  contents: Contents,
  fields: Fields,
  id: OrderId,
  before: Order?,
  after: Order?,
) {
  about would_be_in_step(contents, fields, id, before),
    would_be_in_step(contents, fields, id, after)

  require progress_in(contents, fields) is none

  claim would_be_in_step(contents, fields, id, before)
    == would_be_in_step(contents, fields, id, after)
}

proof fn storing_the_order_restores_step(was: Contents, now: Contents, id: OrderId, order: Order?) {
  about only_sets_order(was, now, id, order), is_in_step(now)

  require only_sets_order(was, now, id, order)
  require every fields: Fields { would_be_in_step(was, fields, id, order) }

  claim is_in_step(now)
}

proof fn step_is_for_the_stored_order(
  contents: Contents,
  fields: Fields,
  id: OrderId,
  order: Order?,
) {
  about would_be_in_step(contents, fields, id, order), is_in_step(contents)

  require is_in_step(contents) and order_in(contents, id) == order

  claim would_be_in_step(contents, fields, id, order)
}

pub proof fn an_empty_store_is_in_step(contents: Contents) {
  require every key: Key { contents.get(key) is none }
  claim is_in_step(contents)
}

// The harm that must never happen: a ready index that has an order under an old value, or lacks
// one. It's exact by the time of the check too, so the check never has cause to refuse it.
pub proof fn a_ready_index_is_exact(contents: Contents, fields: Fields) {
  require is_in_step(contents) and progress_in(contents, fields) is some(:checking | :ready)
  claim is_exact(contents, fields)

  // Its side log is empty, and nothing more is needed for it to be marked ready.
  claim every id: OrderId { logged_in(contents, fields, id) is none }
  claim is_in_step_at(contents, fields, :ready)
}
