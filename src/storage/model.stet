// The store as a plain map, for proofs about the code that uses it.
//
// A proof can't know what's in a file. So those claims are about any `Older` that the segments
// might hold, on the condition that `reads_agree` with it. store.tests tries that condition.
import sorted { SortedMap }
import ./entries { Key }
import ./store

// What a view's segments hold between them.
pub type Older = Map<Key, List<u8>>

// What a view holds. `recent` and `cleared` are the view's own, so they have a transaction's
// writes.
pub spec data Contents { recent: SortedMap<Key, List<u8>?>, cleared: List<Size>, older: Older }

pub spec fn Contents.get(self, key: Key) -> List<u8>? {
  opaque
  if @recent.get(key) is some(value) { return value }
  if @cleared.has(key.space) { none } else { @older.get(key) }
}

// Whether `now` is `was` with one key set or removed.
pub spec fn is_written(was: Contents, now: Contents, key: Key, value: List<u8>?) -> Bool {
  now.get(key) == value and every other: Key { other == key or now.get(other) == was.get(other) }
}

// Whether `now` is `was` without the keys in one space.
pub spec fn is_cleared(was: Contents, now: Contents, space: Size) -> Bool {
  every key: Key {
    now.get(key) == if key.space == space { none } else { was.get(key) }
  }
}

// The keys that a cursor has yet to reach: those from `first` up to `until` that are after `last`.
pub spec data Ahead { first: Key, until: Key, last: Key? = none }

pub spec fn Ahead.has(self, key: Key) -> Bool {
  @first <= key and key < @until and if @last is some(last) { key > last }
}

// Whether `found` is the least key ahead with its value, or is none because there's no such key.
pub spec fn Contents.has_next(self, ahead: Ahead, found: (Key, List<u8>)?) -> Bool {
  opaque
  (key, value) = found else return every other: Key { not ahead.has(other) or @get(other) is none }
  ahead.has(key) and @get(key) == value and every other: Key {
    if ahead.has(other) and other < key { @get(other) is none }
  }
}

// Whether every read so far has given what the plain map would.
pub spec fn reads_agree(older: Older) -> Bool {
  (every store.View.get(view, key) returned value { value == view.contents(older).get(key) })
    and every store.next_present(_, _, recent, cleared, ahead) returned found {
      Contents { recent, cleared, older }.has_next(ahead, found)
    }
}
