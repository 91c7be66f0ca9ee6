// Work orders, and what an edit does to one.
import bytes { Bytes }
import cli
import json { Json }

pub type OrderId = Int where it >= 1, "must be 1 or more"

pub data Order {
  id: OrderId,
  tram: Text = "",      // the tram's number
  defect: Text = "",    // the defect code
  status: Text = "",    // such as open or done
  mechanic: Text = "",  // who has the job
  note: Text = "",      // anything else
}

pub Order is Bytes { is_saved = true }
pub Order is Json
pub Order is cli.Cli { id as "ID" }

// The fields that can be searched and indexed. A code is saved in its index's keys, so it can't
// change.
pub table Field | code: Size {
  tram          | 0
  defect        | 1
  status        | 2
  mechanic      | 3
  note          | 4
}

pub fn Order.value(self, field: Field) -> Str {
  match field {
    :tram => @tram
    :defect => @defect
    :status => @status
    :mechanic => @mechanic
    :note => @note
  }
}

// A field that's none keeps its value. So in JSON it can be left out, but can't be null.
pub data Update {
  id: OrderId,
  tram: Text?,      // the tram's number
  defect: Text?,    // the defect code
  status: Text?,    // such as open or done
  mechanic: Text?,  // who has the job
  note: Text?,      // anything else
}

pub Update is Json { null_is_none = false }
pub Update is cli.Cli { id as "ID" }

pub data Deletion { id: OrderId }

pub type Edit = add(Order) | update(Update) | delete(Deletion)

pub Edit is Json { tag = :member("op") }

pub fn Edit.id(self) -> OrderId {
  match self {
    :add(order) => order.id
    :update(update) => update.id
    :delete(deletion) => deletion.id
  }
}

pub type Refusal = exists(OrderId) | missing(OrderId)

pub Refusal is Shown {
  fn text(self) -> LogLine {
    match self {
      :exists(id) => "order {id} exists already"
      :missing(id) => "there's no order {id}"
    }
  }
}

// What the order `id` should be after the edits, if it was `start` and none is refused.
pub spec fn after_edits(edits: [Edit], id: OrderId, start: Order?) -> Order? {
  last = edits.last() else return start
  before = after_edits(edits[..edits.size - 1], id, start)
  if last.id() == id { last.asked_for(before) } else { before }
}

pub spec fn Edit.asked_for(self, before: Order?) -> Order? {
  match self {
    :add(order) => order
    :delete(_) => none
    :update(update) => {
      was = try before
      Order {
        id: update.id,
        tram: update.tram else was.tram,
        defect: update.defect else was.defect,
        status: update.status else was.status,
        mechanic: update.mechanic else was.mechanic,
        note: update.note else was.note,
      }
    }
  }
}

// Returns what the table should hold under the edit's id, given what it holds now.
pub fn Edit.apply_to(self, before: Order?) -> Order? {
  // An add never overwrites an order, and an update never brings a deleted one back.
  claim fails == ((self is :add(_)) == (before is not none))
  claim if succeeds { (result is none) == (self is :delete(_)) }
  claim if succeeds and result is some(after) { after.id == @id() }
  claim if succeeds { result == @asked_for(before) }

  match self {
    :add(order) => if before is none { order } else { fail Refusal.exists(order.id) }
    :update(update) => updated(before else fail Refusal.missing(update.id), update)
    :delete(deletion) => if before is none { fail Refusal.missing(deletion.id) } else { none }
  }
}

fn updated(order: Order, update: Update) -> Order {
  Order {
    id: update.id,
    tram: update.tram else order.tram,
    defect: update.defect else order.defect,
    status: update.status else order.status,
    mechanic: update.mechanic else order.mechanic,
    note: update.note else order.note,
  }
}
