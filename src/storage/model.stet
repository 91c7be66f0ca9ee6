// The store as a plain map, for proofs about the code that uses it.
//
// A proof can't know what's in a file. So those claims are about any `Older` that the segments
// might hold, on the condition that `reads_agree` with it. store.tests tries that condition.
import sorted { SortedMap }
import ./entries { Key }
import ./store

// What a view's segments hold between them.
pub type Older = Map<Key, List<u8>>

// What a view holds. `recent` is the view's own, so it has a transaction's writes.
pub spec data Contents { recent: SortedMap<Key, List<u8>?>, older: Older }

pub spec fn Contents.get(self, key: Key) -> List<u8>? {
  opaque
  if @recent.get(key) is some(value) { value } else { @older.get(key) }
}

// Whether `now` is `was` with one key set or removed.
pub spec fn is_written(was: Contents, now: Contents, key: Key, value: List<u8>?) -> Bool {
  now.get(key) == value and every other: Key { other == key or now.get(other) == was.get(other) }
}

// Whether every read so far has given what the plain map would.
pub spec fn reads_agree(older: Older) -> Bool {
  every store.View.get(view, key) returned value { value == view.contents(older).get(key) }
}
