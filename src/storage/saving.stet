// Saves a change, in the head or in a new segment, and frees the space of what was cleared.
part of store

// How long a writer that has failed to free what was cleared goes without trying again.
const rest_after_failure = 1m

// Saves the change, and then gets back what disk space it can.
fn Writer.save(edit self, may_spill: Bool) {
  // Nothing but the change's own saving can fail it, and no freeing begins until that's done.
  claim succeeds == (View.commit returned _)
  claim before View.free_cleared(_) { View.commit returned _ }

  // No segment is removed until a head that doesn't need it is durable.
  claim before Writer.remove_unlisted_segments(_, head) { last heads.save(_, head) returned _ }

  // A writer that was killed while it was freeing may have left the disk full.
  if not @transaction.view.head.unfreed.is_empty() { @remove_next_segment() }

  is_resting = @failed_at is some(time) and Clock.monotonic() - time < rest_after_failure
  spilled = @transaction.view.commit(@head_bytes, may_spill, may_free: not is_resting) else return
  @remove_unlisted_segments(spilled.head)
  if not spilled.should_free { return }

  @remove_unlisted_segments(@transaction.view.free_cleared()) catch e {
    @failed_at = Clock.monotonic()
    @warn("couldn't get a dropped index's disk space back yet: {e}")
  }

  // Reading the head again closes the old files. Even a save that failed may have replaced it.
  @transaction.view.refresh() catch _ { return }  // The next change reads it too, and reports this.
  @remove_next_segment()
}

// The head that a change saved after writing a segment, and whether it's time to try a freeing.
data Spilled { head: Head, should_free: Bool }

// Returns once the view's writes are durable, with none if they all stayed in the head. If they're
// larger than `head_bytes`, and it may spill, they go to a new segment.
fn View.commit(self, head_bytes: Size, may_spill: Bool, may_free: Bool) -> Spilled? {
  claim if succeeds { io.Folder.save returned _ and io.Folder.save never failed }

  recent = @recent_entries()
  if not may_spill or saved_size(recent) <= head_bytes {
    heads.save(@folder, Head { ..@head, recent })
    return none
  }

  var head = Head { ..@head, cleared: [] }
  head.unfreed.add(@head.cleared, @segments.size)
  should_free = may_free and head.unfreed.start_try(@head.next_segment_number())
  kept = max(count_to_keep(@segments, saved_size(recent)), head.unfreed.segment_count())
  head.segments = @spill(recent, kept)
  heads.save(@folder, head)
  Spilled { head, should_free }
}

// Merges all that the store has into one segment, which has no cleared entry. Returns the head that
// it saves.
fn View.free_cleared(edit self) -> Head {
  @refresh()
  merged = @spill(@recent_entries(), 0)
  head = Head { ..@head, segments: merged, cleared: [], unfreed: Unfreed {} }
  heads.save(@folder, head)
  head
}

fn View.recent_entries(self) -> List<Entry> {
  @recent.iter().map((key, value) => Entry { key, value })
}

fn saved_size(recent: [Entry]) -> Int { recent.sum(entry => entry.saved_size()) }

// Merges the recent entries and all but the oldest `kept` segments into a new one. Returns the
// segments that the next head has to list.
fn View.spill(self, take recent: List<Entry>, kept: Size) -> List<segments.Reference> {
  number = @head.next_segment_number()
  name = segments.file_name(number)
  @folder.remove(name, durable: false)  // A killed writer may have left one.
  make_like_head(@folder, name)

  var merge = Merge(recent, @segments[kept..], entries.least_key)
  written = segments.write(
    @folder,
    number,
    () => loop {
      entry = try merge.next()

      // In the oldest segment, a removal has nothing left to hide.
      if kept > 0 or entry.value is not none { return entry }
    },
  )

  @head.segments[..kept] + [written]
}

// Returns how many of the oldest segments to leave out of a merge. Each has to be over twice the
// size of what's merged after it, so their number only grows as the logarithm of the store's size.
fn count_to_keep(oldest_first: [Segment], recent_bytes: Int) -> Size {
  var merged_bytes = recent_bytes
  for position, segment in reverse oldest_first {
    if segment.size() > 2 * merged_bytes { return position + 1 }
    merged_bytes += segment.size()
  }

  0
}
