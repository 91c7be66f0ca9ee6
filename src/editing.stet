// Makes edits to the table.
import ./orders { Edit, Refusal }
import ./records
import ./storage/store { Transaction, Writer }

// The first `saved` edits are durable. If there's a refusal, it's of the one after them.
pub data Outcome { saved: Size, refusal: Refusal? }

// Makes the edits in order, up to the first that's refused, as one change to the store.
pub fn save(edit writer: Writer, edits: [Edit]) -> Outcome {
  writer.change((edit transaction) => {
    for position, next in edits {
      apply(edit transaction, next) catch Refusal(refusal) {
        return Outcome { saved: position, refusal }
      }
    }

    Outcome { saved: edits.size, refusal: none }
  })
}

fn apply(edit transaction: Transaction, requested: Edit) {
  id = requested.id()
  after = requested.apply_to(records.order(transaction.view, id))
  records.set_order(edit transaction, id, after)
}
