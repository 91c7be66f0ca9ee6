// Reads the recent entries and several segments as one sorted sequence.
import ./entries { Entry, Key }
import ./segments { Segment }

// `pending` is what has been read and not yet used, with the least key last.
type Source { pending: List<Entry>, segment: read Segment?, next_block: Size = 0 }

// The sources run from the newest to the oldest, so the first has the recent entries.
pub type Merge { sources: List<Source>, until: Key? }

// Starts at the key `first`. From `until` on it may miss entries, so its caller has to stop there.
pub fn Merge.new(
  take recent: List<Entry>,
  oldest_first: [Segment],
  first: Key,
  take until: Key? = none,
) -> Merge {
  from oldest_first

  recent.reverse()
  var merge = Merge { sources: [Source { pending: recent, segment: none }], until }
  for segment in reverse oldest_first { merge.sources.push(Source { pending: [], segment }) }
  merge.skip_to(first)
  merge
}

// Drops the entries before `key`, without reading the blocks in between.
pub fn Merge.skip_to(edit self, key: Key) {
  for edit source in @sources { source.skip_to(key, @until) }
}

fn Source.skip_to(edit self, key: Key, until: read Key?) {
  @drop_before(key)
  if @pending.is_empty() and @segment is some(segment) {
    @next_block = max(@next_block, segment.block_for(key))
    @refill(until)
    @drop_before(key)
  }
}

fn Source.drop_before(edit self, key: Key) {
  while @next_key() is some(next) and next < key { _ = @pending.pop() }
}

fn Source.refill(edit self, until: read Key?) {
  while @pending.is_empty() and @segment?.entries_in(@next_block, until) is some(block) {
    @pending = block
    @pending.reverse()
    @next_block += 1
  }
}

fn Source.next_key(self) -> read Key? { (try @pending.last()).key }

// Returns the newest entry for the next key, which may be a removal.
pub fn Merge.next(edit self) -> Entry? {
  for edit source in @sources {
    if source.pending.is_empty() { source.refill(@until) }  // Most entries then need no call.
  }

  position = try @newest_with_least_key()
  entry = try @sources[position].pending.pop()
  for edit older in @sources[position + 1..] {
    if older.next_key() == entry.key { _ = older.pending.pop() }
  }

  entry
}

fn Merge.newest_with_least_key(self) -> Size? {
  var found: Size? = none, least: read Key? = none
  for position, source in @sources {
    key = source.next_key() else continue
    if least is some(earlier) and earlier <= key { continue }
    (found, least) = (position, key)
  }

  found
}
