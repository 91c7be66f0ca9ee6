// Makes edits to the table, and passes each on to every index in the same change.
import io
import ./build_rules
import ./invariant { is_in_step, same_stages, would_be_in_step }
import ./entry_texts { text_of }
import ./fields { Fields }
import ./orders { Edit, Order, OrderId, Refusal, after_edits }
import ./records { Index, are_indexes_of, only_changes_index, order_in, progress_in, same_orders }
import ./storage/locks { Busy }
import ./storage/model { Older, reads_agree }
import ./storage/store { Transaction, Writer }

// The first `saved` edits are durable. If there's a refusal, it's of the one after them.
pub data Outcome { saved: Size, refusal: Refusal? }

// Makes the edits in order, up to the first that's refused, as one change to the store.
pub fn save(edit writer: Writer, edits: [Edit]) -> Outcome {
  claim if succeeds {
    store.View.commit returned _ and store.View.commit never failed
  }

  claim if succeeds {
    apply_all.calls.size == 1 and last apply_all(_, edits) returned result
  }

  // Edits that gave up waiting for their turn aren't made.
  claim if fails Busy(_) { apply_all never called and io.Folder.save never called }

  writer.change((edit transaction) => apply_all(edit transaction, edits))
}

fn apply_all(edit transaction: Transaction, edits: [Edit]) -> Outcome {
  claim if succeeds {
    result.saved <= edits.size and (result.refusal is none) == (result.saved == edits.size)
  }

  // The table gets the edits that are reported as saved, and no other change.
  claim every older: Older {
    (was, now) = (old transaction.contents(older), transaction.contents(older))
    if succeeds and reads_agree(older) {
      every id: OrderId {
        order_in(now, id) == after_edits(edits[..result.saved], id, order_in(was, id))
      }
    }
  }

  // It stops only at an add of an order that the table has, or a change to one that it hasn't.
  claim every older: Older {
    if succeeds and reads_agree(older) and edits.get(result.saved) is some(refused) {
      exists = order_in(transaction.contents(older), refused.id()) is not none
      (refused is :add(_)) == exists
    }
  }

  // Every index keeps up with them, and every build stays where it was.
  claim every older: Older {
    (was, now) = (old transaction.contents(older), transaction.contents(older))
    if succeeds and reads_agree(older) {
      same_stages(was, now) and if is_in_step(was) { is_in_step(now) }
    }
  }

  spec start = transaction.view
  var indexes = records.indexes(transaction.view)
  for position, next in edits {
    invariant every older: Older {
      (was, now) = (start.contents(older), transaction.contents(older))
      if reads_agree(older) {
        are_indexes_of(indexes, now)
          and same_stages(was, now)
          and (if is_in_step(was) { is_in_step(now) })
          and every id: OrderId {
            order_in(now, id) == after_edits(edits[..position], id, order_in(was, id))
          }
      }
    }

    apply(edit transaction, edit indexes, next) catch Refusal(refusal) {
      return Outcome { saved: position, refusal }
    }
  }

  Outcome { saved: edits.size, refusal: none }
}

fn apply(edit transaction: Transaction, edit indexes: [Index], requested: Edit) {
  // A refusal has to come before any write, since the change goes on to be saved.
  claim if fails Refusal(_) { identical(transaction, old transaction) }
  claim every older: Older {
    (was, now) = (old transaction.contents(older), transaction.contents(older))
    if succeeds and reads_agree(older) and are_indexes_of(old indexes, was) {
      are_indexes_of(indexes, now)
        and same_stages(was, now)
        and (if is_in_step(was) { is_in_step(now) })
        and every id: OrderId {
          order_in(now, id)
            == if id == requested.id() {
              requested.asked_for(order_in(was, id))
            } else {
              order_in(was, id)
            }
        }
    }
  }

  // An edit is refused only if it adds an order that the table has, or changes one that it hasn't.
  claim every older: Older {
    exists = order_in(old transaction.contents(older), requested.id()) is not none
    if reads_agree(older) and (succeeds or fails Refusal(_)) {
      fails == ((requested is :add(_)) == exists)
    }
  }

  id = requested.id()
  before = records.order(transaction.view, id)
  after = requested.apply_to(before)
  pass_on_to_all(edit transaction, edit indexes, id, before, after)
  records.set_order(edit transaction, id, after)
}

fn pass_on_to_all(
  edit transaction: Transaction,
  edit indexes: [Index],
  id: OrderId,
  before: Order?,
  after: Order?,
) {
  claim every older: Older {
    (was, now) = (old transaction.contents(older), transaction.contents(older))
    if succeeds and reads_agree(older) and are_indexes_of(old indexes, was) {
      same_orders(was, now)
        and same_stages(was, now)
        and are_indexes_of(indexes, now)
        and every fields: Fields {
          if would_be_in_step(was, fields, id, before) { would_be_in_step(now, fields, id, after) }
        }
    }
  }

  spec start = transaction.view
  spec listed = indexes
  for at, edit index in indexes {
    invariant every older: Older {
      (was, now) = (start.contents(older), transaction.contents(older))
      if reads_agree(older) and are_indexes_of(listed, was) {
        same_orders(was, now)
          and same_stages(was, now)
          and are_indexes_of(indexes, now)
          and every fields: Fields {
            if would_be_in_step(was, fields, id, before) {
              is_waiting = any i in at..listed.size { listed[i].fields == fields }
              would_be_in_step(now, fields, id, if is_waiting { before } else { after })
            }
          }
      }
    }

    pass_on(edit transaction, edit index, id, before, after)
  }
}

fn pass_on(
  edit transaction: Transaction,
  edit index: Index,
  id: OrderId,
  before: Order?,
  after: Order?,
) {
  claim index.fields == old index.fields
  claim every older: Older {
    (was, now) = (old transaction.contents(older), transaction.contents(older))
    if succeeds { only_changes_index(was, now, index.fields) }
  }

  claim every older: Older {
    (was, now) = (old transaction.contents(older), transaction.contents(older))
    if succeeds and reads_agree(older) and progress_in(was, index.fields) == old index.progress {
      progress_in(now, index.fields) == index.progress
        and same_stages(was, now)
        and if would_be_in_step(was, index.fields, id, before) {
          would_be_in_step(now, index.fields, id, after)
        }
    }
  }

  spec start = transaction.view
  fields = index.fields
  logged = if index.progress is :ready {
    none
  } else {
    records.logged(transaction.view, fields, id)
  }

  effect = build_rules.effect_of_edit(
    index.progress,
    id,
    before.map(order => text_of(order, fields)),
    after.map(order => text_of(order, fields)),
    logged,
  )
  records.write_effect(edit transaction, fields, id, effect, was_logged: logged is not none)

  // This step keeps the proof quick.
  prove every older: Older {
    (was, now) = (start.contents(older), transaction.contents(older))
    if reads_agree(older)
        and progress_in(was, fields) == index.progress
        and would_be_in_step(was, fields, id, before) {
      would_be_in_step(now, fields, id, after)
    }
  }

  if before is none and index.progress is :scanning(_) {
    index.progress = index.progress.after_add(id)
    records.set_progress(edit transaction, fields, index.progress)
  }
}
