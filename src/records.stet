// How the depot's data is laid out in the store.
import bytes { Bytes }
import io
import ./build_rules { Effect, Move, Position, Progress }
import ./fields { Fields }
import ./orders { Order, OrderId }
import ./storage/checksums { Damaged }
import ./storage/entries { Key }
import ./storage/model { Contents, Older, reads_agree }
import ./storage/store { Cursor, Transaction, View }

// These numbers are saved in every key, so they can't change.
const order_space = 1                                              // id -> Order
const progress_space = 2                                           // an index's code -> Progress
fn entry_space(fields: Fields) -> Size { 100 + fields.code() }     // (text, id) -> nothing
fn side_log_space(fields: Fields) -> Size { 200 + fields.code() }  // id -> Move

// A record passed its checksum and still can't be read, as if a newer version had written it.
pub data UnknownRecord {}

pub UnknownRecord is Shown {
  fn text(self) -> LogLine { "the store has a record that this version can't read" }
}

fn decode<T: Bytes<bytes.Anywhere> + Owned>(saved: [u8]) -> T {
  bytes.try_decode<T>(saved) else fail UnknownRecord {}
}

fn id_in(key: Key) -> OrderId { OrderId.of(key.number) else fail UnknownRecord {} }

fn whole_space(view: View, space: Size) -> Cursor {
  view.range(Key { space }, Key { space: space + 1 })
}

// Returns the first `limit` records of a space whose ids are above `after`.
fn batch_after<T: Bytes<bytes.Anywhere> + Owned>(
  view: View,
  space: Size,
  after: Position,
  limit: Int,
) -> List<(OrderId, T)> {
  claim if succeeds { result.size <= max(limit, 0) }
  claim every older: Older {
    if succeeds and reads_agree(older) {
      is_batch<T>(result, view.contents(older), space, after, limit)
    }
  }

  var batch = List<(OrderId, T)>()
  var cursor = view.range(Key { space, number: after }, Key { space: space + 1 })
  while batch.size < limit and cursor.next() is some((key, saved)) {
    spec last = reached(batch, batch.size, after)

    invariant every older: Older {
      if reads_agree(older) {
        are_next<T>(batch, view.contents(older), space, after) and every id: OrderId {
          at = Key { space, number: id }
          if id > last {
            cursor.ahead.has(at) or view.contents(older).get(at) is none
          } else {
            id <= after or not cursor.ahead.has(at)
          }
        }
      }
    }

    if key.number <= after { continue }
    if key.space != space or key.text != "" { fail UnknownRecord {} }
    batch.push((id_in(key), decode<T>(saved)))
  }

  batch
}

fn order_key(id: Int) -> Key { Key { space: order_space, number: id } }

pub fn order(view: View, id: OrderId) -> Order? {
  claim every older: Older {
    if succeeds and reads_agree(older) { result == order_in(view.contents(older), id) }
  }

  decode<Order>(try view.get(order_key(id)))
}

pub fn set_order(edit transaction: Transaction, id: OrderId, to: Order?) {
  claim every older: Older {
    only_sets_order(old transaction.contents(older), transaction.contents(older), id, to)
  }

  match to {
    some(present) => transaction.put(order_key(id), bytes.encode(present))
    none => transaction.remove(order_key(id))
  }
}

// Reads orders by ascending id.
pub type Orders { cursor: Cursor }

pub spec fn Orders.contents(self, older: Older) -> Contents { @cursor.contents(older) }

pub spec fn Orders.is_ahead(self, id: OrderId) -> Bool { @cursor.ahead.has(order_key(id)) }

pub Orders is Iterator {
  fn next(edit self) -> Order? fails UnknownRecord | Damaged | io.Error {
    claim every older: Older { identical(@contents(older), old @contents(older)) }

    // This is the first order ahead, and none is passed over.
    claim every older: Older {
      if succeeds and reads_agree(older) {
        (if result is some(found) {
          (old self).is_ahead(found.id) and order_in(@contents(older), found.id) == found
        })
          and every id: OrderId {
            is_later = result is some(found) and id > found.id
            (if result is not none { @is_ahead(id) == ((old self).is_ahead(id) and is_later) })
              and if (old self).is_ahead(id) and not is_later and result?.id != id {
                order_in(@contents(older), id) is none
              }
          }
      }
    }

    (key, saved) = try @cursor.next()
    found = decode<Order>(saved)
    if key != order_key(found.id) { fail UnknownRecord {} }
    found
  }
}

// Skips the orders below `id`. For many ascending ids this is much quicker than looking each one
// up, since neighbors share a block.
pub fn Orders.skip_to(edit self, id: OrderId) { @cursor.skip_to(order_key(id)) }

pub fn all_orders(view: View) -> Orders {
  claim if succeeds {
    every id: OrderId { result.is_ahead(id) }
  }

  claim every older: Older {
    if succeeds { identical(result.contents(older), view.contents(older)) }
  }

  Orders { cursor: whole_space(view, order_space) }
}

pub fn orders_after(view: View, after: Position, limit: Int) -> List<(OrderId, Order)> {
  batch_after<Order>(view, order_space, after, limit)
}

fn progress_key(fields: Fields) -> Key { Key { space: progress_space, number: fields.code() } }

// Returns none if no build has been started for these fields, or it has been dropped.
pub fn progress(view: View, fields: Fields) -> Progress? {
  claim every older: Older {
    if succeeds and reads_agree(older) { result == progress_in(view.contents(older), fields) }
  }

  decode<Progress>(try view.get(progress_key(fields)))
}

pub fn set_progress(edit transaction: Transaction, fields: Fields, to: Progress) {
  claim every older: Older {
    (was, now) = (old transaction.contents(older), transaction.contents(older))
    same_orders(was, now) and every other: Fields {
      same_index(was, now, other)
        and progress_in(now, other) == if other == fields { to } else { progress_in(was, other) }
    }
  }

  // The versions before the bar know only of indexes on one field, so their edits would leave this
  // one behind.
  claim fields.size() == 1 or transaction.view.has_bar()

  if fields.size() > 1 { transaction.set_bar() }
  transaction.put(progress_key(fields), bytes.encode(to))
}

pub data Index { fields: Fields, progress: Progress }

// Returns every index by rank, whether it's ready or not.
pub fn indexes(view: View) -> List<Index> {
  claim every older: Older {
    if succeeds and reads_agree(older) { are_indexes_of(result, view.contents(older)) }
  }

  var listed = List<Index>(), cursor = whole_space(view, progress_space)
  while cursor.next() is some((key, saved)) {
    invariant every older: Older {
      contents = view.contents(older)
      identical(cursor.contents(older), contents)
        and if reads_agree(older) {
          (every index in listed {
            progress_in(contents, index.fields) == index.progress
              and not cursor.ahead.has(progress_key(index.fields))
          })
            and (every i in 0..listed.size {
              every j in 0..i { listed[i].fields != listed[j].fields }
            })
            and every other: Fields {
              cursor.ahead.has(progress_key(other))
                or progress_in(contents, other) is none
                or any index in listed { index.fields == other }
            }
        }
    }

    found = fields.from_code(key.number) else fail UnknownRecord {}
    if key != progress_key(found) { fail UnknownRecord {} }
    listed.push(Index { fields: found, progress: decode<Progress>(saved) })
  }

  listed.sort_by_int(index => index.fields.rank())
  listed
}

fn entry_key(fields: Fields, value: Str, id: Int) -> Key {
  Key { space: entry_space(fields), text: value, number: id }
}

// Reads an index's entries, by text and then by id.
pub type Entries { cursor: Cursor, pub readonly fields: ProofOnly<Fields> }
  claim @cursor.ahead.first.space == entry_space(@fields)
  claim @cursor.ahead.until <= Key { space: entry_space(@fields) + 1 }

pub spec fn Entries.contents(self, older: Older) -> Contents { @cursor.contents(older) }

pub spec fn Entries.is_ahead(self, text: Text, id: OrderId) -> Bool {
  @cursor.ahead.has(entry_key(@fields, text, id))
}

pub Entries is Iterator {
  fn next(edit self) -> (Text, OrderId)? fails UnknownRecord | Damaged | io.Error {
    claim @fields == old @fields
    claim every older: Older { identical(@contents(older), old @contents(older)) }

    // This is the first entry ahead, and none is passed over.
    claim every older: Older {
      if succeeds and reads_agree(older) {
        (if result is some((text, id)) {
          (old self).is_ahead(text, id) and is_listed_in(@contents(older), @fields, text, id)
        })
          and every text: Text {
            every id: OrderId {
              is_later = result is some(found) and (text, id) > found
              (if result is not none {
                @is_ahead(text, id) == ((old self).is_ahead(text, id) and is_later)
              })
                and if (old self).is_ahead(text, id) and not is_later and result != (text, id) {
                  not is_listed_in(@contents(older), @fields, text, id)
                }
            }
          }
      }
    }

    (key, _) = try @cursor.next()
    (key.text, id_in(key))
  }
}

pub fn all_entries(view: View, fields: Fields) -> Entries {
  Entries { cursor: whole_space(view, entry_space(fields)), fields: proof_only(fields) }
}

pub fn entries_under(view: View, fields: Fields, value: Str) -> Entries {
  from view
  claim if succeeds {
    result.fields == fields and every id: OrderId { result.is_ahead(value, id) }
  }

  claim if succeeds {
    every text: Text {
      every id: OrderId { not result.is_ahead(text, id) or text >= value }
    }
  }

  claim every older: Older {
    if succeeds { identical(result.contents(older), view.contents(older)) }
  }

  next_value = "{value}\u{0}"  // No text sorts between this and `value`.
  Entries {
    cursor: view.range(entry_key(fields, value, 0), entry_key(fields, next_value, 0)),
    fields: proof_only(fields),
  }
}

// Reads from the text `first` to the end of the index.
pub fn entries_from(view: View, fields: Fields, first: Str) -> Entries {
  from view
  claim if succeeds {
    result.fields == fields and every text: Text {
      every id: OrderId { result.is_ahead(text, id) == (text >= first) }
    }
  }

  claim every older: Older {
    if succeeds { identical(result.contents(older), view.contents(older)) }
  }

  Entries {
    cursor: view.range(entry_key(fields, first, 0), Key { space: entry_space(fields) + 1 }),
    fields: proof_only(fields),
  }
}

fn side_log_key(fields: Fields, id: OrderId) -> Key {
  Key { space: side_log_space(fields), number: id }
}

pub fn logged(view: View, fields: Fields, id: OrderId) -> Move? {
  claim every older: Older {
    if succeeds and reads_agree(older) { result == logged_in(view.contents(older), fields, id) }
  }

  decode<Move>(try view.get(side_log_key(fields, id)))
}

pub fn side_log_after(
  view: View,
  fields: Fields,
  after: Position,
  limit: Int,
) -> List<(OrderId, Move)> {
  batch_after<Move>(view, side_log_space(fields), after, limit)
}

pub fn side_log_size(view: View, fields: Fields) -> Int {
  var size = 0, cursor = whole_space(view, side_log_space(fields))
  while cursor.next() is not none { size += 1 }
  size
}

// `was_logged` says whether the side log has a record for the order now.
pub fn write_effect(
  edit transaction: Transaction,
  fields: Fields,
  id: OrderId,
  effect: Effect,
  was_logged: Bool,
) {
  // The order's entries and its side log record become what the effect says.
  claim every older: Older {
    (was, now) = (old transaction.contents(older), transaction.contents(older))
    every text: Text {
      is_listed_in(now, fields, text, id)
        == (effect.list == text or (is_listed_in(was, fields, text, id) and effect.unlist != text))
    }
  }

  claim every older: Older {
    if was_logged or logged_in(old transaction.contents(older), fields, id) is none {
      logged_in(transaction.contents(older), fields, id) == effect.logged
    }
  }

  // Nothing else changes, so no two indexes share a record.
  claim every older: Older {
    (was, now) = (old transaction.contents(older), transaction.contents(older))
    same_orders(was, now)
      and same_progress(was, now)
      and (every other: Fields { other == fields or same_index(was, now, other) })
      and every other: OrderId { other == id or same_listing(was, now, fields, other) }
  }

  if effect.unlist is some(value) { transaction.remove(entry_key(fields, value, id)) }
  if effect.list is some(value) { transaction.put(entry_key(fields, value, id), []) }
  if effect.logged is some(pending) {
    transaction.put(side_log_key(fields, id), bytes.encode(pending))
  } else if was_logged {
    transaction.remove(side_log_key(fields, id))
  }
}

// Removes an index's progress, its entries and its side log.
pub fn remove_index(edit transaction: Transaction, fields: Fields) {
  claim every older: Older {
    (was, now) = (old transaction.contents(older), transaction.contents(older))
    has_no_trace(now, fields) and only_changes_index(was, now, fields)
  }

  transaction.remove(progress_key(fields))
  transaction.clear(entry_space(fields))
  transaction.clear(side_log_space(fields))
}

// Returns how often an index on these fields has been dropped.
pub fn times_dropped(view: View, fields: Fields) -> Size {
  view.count_clearings(entry_space(fields))
}

// The rest is for claims. These say what the store holds, in the depot's terms.
spec fn record_in<T: Bytes<bytes.Anywhere> + Owned>(contents: Contents, key: Key) -> T? {
  bytes.try_decode<T>(try contents.get(key))
}

pub spec fn order_in(contents: Contents, id: OrderId) -> Order? {
  record_in<Order>(contents, order_key(id))
}

pub spec fn progress_in(contents: Contents, fields: Fields) -> Progress? {
  record_in<Progress>(contents, progress_key(fields))
}

pub spec fn logged_in(contents: Contents, fields: Fields, id: OrderId) -> Move? {
  record_in<Move>(contents, side_log_key(fields, id))
}

pub spec fn is_listed_in(contents: Contents, fields: Fields, text: Text, id: OrderId) -> Bool {
  contents.get(entry_key(fields, text, id)) is not none
}

// Whether the index has no progress, no entries and no side log.
pub spec fn has_no_trace(contents: Contents, fields: Fields) -> Bool {
  progress_in(contents, fields) is none and every id: OrderId {
    logged_in(contents, fields, id) is none
      and every text: Text { not is_listed_in(contents, fields, text, id) }
  }
}

// These say which records a write leaves alone.
pub spec fn same_orders(was: Contents, now: Contents) -> Bool {
  every id: OrderId { order_in(now, id) == order_in(was, id) }
}

pub spec fn same_progress(was: Contents, now: Contents) -> Bool {
  every fields: Fields { progress_in(now, fields) == progress_in(was, fields) }
}

// An order's entries in one index, and its record in that index's side log.
pub spec fn same_listing(was: Contents, now: Contents, fields: Fields, id: OrderId) -> Bool {
  logged_in(now, fields, id) == logged_in(was, fields, id) and every text: Text {
    is_listed_in(now, fields, text, id) == is_listed_in(was, fields, text, id)
  }
}

pub spec fn same_index(was: Contents, now: Contents, fields: Fields) -> Bool {
  every id: OrderId { same_listing(was, now, fields, id) }
}

pub spec fn only_sets_order(was: Contents, now: Contents, id: OrderId, to: Order?) -> Bool {
  same_progress(was, now)
    and (every fields: Fields { same_index(was, now, fields) })
    and every other: OrderId {
      order_in(now, other) == if other == id { to } else { order_in(was, other) }
    }
}

pub spec fn only_changes_index(was: Contents, now: Contents, fields: Fields) -> Bool {
  same_orders(was, now) and every other: Fields {
    other == fields
      or (same_index(was, now, other) and progress_in(now, other) == progress_in(was, other))
  }
}

// Whether `listed` has each index once, with its saved progress.
pub spec fn are_indexes_of(listed: [Index], contents: Contents) -> Bool {
  (every index in listed { progress_in(contents, index.fields) == index.progress })
    and (every i in 0..listed.size {
      every j in 0..i { listed[i].fields != listed[j].fields }
    })
    and every fields: Fields {
      progress_in(contents, fields) is none or any index in listed { index.fields == fields }
    }
}

// The id that a batch has got to after its first `count` records, if it began after the id `after`.
pub spec fn reached<T: Exact>(batch: [(OrderId, T)], count: Int, after: Position) -> Position {
  if 1 <= count <= batch.size { batch[count - 1].0 } else { after }
}

// Whether `batch` has a space's next records after the id `after`, in order and with none skipped.
spec fn are_next<T: Bytes<bytes.Anywhere> + Owned>(
  batch: [(OrderId, T)],
  contents: Contents,
  space: Size,
  after: Position,
) -> Bool {
  every at in 0..batch.size {
    (id, record) = batch[at]
    id > reached(batch, at, after)
      and identical(record_in<T>(contents, Key { space, number: id }), some(record))
      and every skipped: OrderId {
        if reached(batch, at, after) < skipped < id {
          contents.get(Key { space, number: skipped }) is none
        }
      }
  }
}

// A batch that's under its limit has to reach the end of the space.
spec fn is_batch<T: Bytes<bytes.Anywhere> + Owned>(
  batch: [(OrderId, T)],
  contents: Contents,
  space: Size,
  after: Position,
  limit: Int,
) -> Bool {
  are_next<T>(batch, contents, space, after) and every id: OrderId {
    if batch.size < limit and id > reached(batch, batch.size, after) {
      contents.get(Key { space, number: id }) is none
    }
  }
}
