// Makes edits to the table, and passes each on to every index in the same change.
import io
import ./build_rules
import ./orders { Edit, Order, OrderId, Refusal }
import ./records { Index }
import ./storage/store { Transaction, Writer }

// The first `saved` edits are durable. If there's a refusal, it's of the one after them.
pub data Outcome { saved: Size, refusal: Refusal? }

// Makes the edits in order, up to the first that's refused, as one change to the store.
pub fn save(edit writer: Writer, edits: [Edit]) -> Outcome {
  claim if succeeds { io.save returned _ and io.save never failed }

  writer.change((edit transaction) => {
    var indexes = records.indexes(transaction.view)
    for position, next in edits {
      apply(edit transaction, edit indexes, next) catch Refusal(refusal) {
        return Outcome { saved: position, refusal }
      }
    }

    Outcome { saved: edits.size, refusal: none }
  })
}

fn apply(edit transaction: Transaction, edit indexes: [Index], requested: Edit) {
  id = requested.id()
  before = records.order(transaction.view, id)

  // A refusal has to come before any write, since the change goes on to be saved.
  after = requested.apply_to(before)
  records.set_order(edit transaction, id, after)
  for edit index in indexes { pass_on(edit transaction, edit index, id, before, after) }
}

fn pass_on(
  edit transaction: Transaction,
  edit index: Index,
  id: OrderId,
  before: Order?,
  after: Order?,
) {
  field = index.field
  logged = if index.progress is :ready { none } else { records.logged(transaction.view, field, id) }
  effect = build_rules.effect_of_edit(
    index.progress,
    id,
    before?.value(field),
    after?.value(field),
    logged,
  )
  records.write_effect(edit transaction, field, id, effect, was_logged: logged is not none)

  if before is none and index.progress is :scanning(_) {
    index.progress = index.progress.after_add(id)
    records.set_progress(edit transaction, field, index.progress)
  }
}
