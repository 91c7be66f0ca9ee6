// Reads the store: lookups and cursors over the head's recent entries and its segments.
part of store

// The store as it was at one moment. Other processes' later changes don't show in it.
//
// `segments` are those that the head lists, opened. The head's recent entries have been moved out
// of it into `recent`, where they can be looked up and changed.
pub type View {
  folder: io.Folder,
  head: Head,
  segments: List<Segment>,
  recent: SortedMap<Key, List<u8>?>,
}
  claim @recent.is_valid()

pub spec fn View.contents(self, older: Older) -> Contents {
  Contents { recent: @recent, cleared: @head.cleared, older }
}

fn view_of(take folder: io.Folder) -> View {
  var view = View { folder, head: Head {}, segments: [], recent: SortedMap.new() }
  view.refresh()
  view
}

fn View.refresh(edit self) {
  var head = heads.read(@folder)
  loop {
    @open_segments(head) catch Damaged(damage) {
      // A writer may have merged the segment away since the head was read.
      latest = heads.read(@folder)
      if latest.segments == head.segments { fail damage }
      head = latest
      continue
    }

    break
  }

  @recent.clear()
  for entry in replace(edit head.recent, []) { _ = @recent.put(entry.key, entry.value) }
  @head = head
}

// Keeps the segments that are open already, since they never change.
fn View.open_segments(edit self, head: Head) {
  for position, reference in head.segments {
    hidden = Set.of(head.cleared).union(head.unfreed.spaces_in(position))
    if @segments.get(position) is some(segment)
        and segment.reference == reference
        and segment.hidden == hidden {
      continue
    }

    @segments.truncate(position)
    var opened = segments.open(@folder, reference)
    for space in hidden { opened.hide(space) }
    @segments.push(opened)
  }

  @segments.truncate(head.segments.size)
}

pub fn View.get(self, key: Key) -> List<u8>? {
  if @recent.get(key) is some(value) { return value }
  for segment in reverse @segments {
    if segment.get(key) is some(entry) { return entry.value }
  }

  none
}

// Fails if there's damage to anything that a lookup, a cursor or a merge of segments could read.
// The head and the segments' directories were checked when the view was opened.
pub fn View.check_files(self) {
  for segment in @segments { segment.read_all() }
}

// Returns how often the space has been cleared since the store was made.
pub fn View.count_clearings(self, space: Size) -> Size { @head.times_cleared.get(space) else 0 }

pub fn View.has_bar(self) -> Bool { @head.has_bar }

// Reads a range of keys in order, a block at a time.
pub type Cursor {
  merge: Merge,
  until: Key,
  recent: ProofOnly<SortedMap<Key, List<u8>?>>,
  cleared: ProofOnly<List<Size>>,
  pub readonly ahead: ProofOnly<Ahead>,
}

pub spec fn Cursor.contents(self, older: Older) -> Contents {
  Contents { recent: @recent, cleared: @cleared, older }
}

// Returns a cursor for the keys from `first` up to, but not including, `until`.
pub fn View.range(self, first: Key, take until: Key) -> Cursor {
  from self
  claim if succeeds { result.ahead == Ahead { first, until: old until } }
  claim every older: Older {
    if succeeds { identical(result.contents(older), @contents(older)) }
  }

  recent = @recent.iter().at_least(first).less_than(until).map((key, value) => Entry { key, value })
  Cursor {
    ahead: proof_only(Ahead { first, until }),
    recent: proof_only(@recent),
    cleared: proof_only(@head.cleared),
    merge: Merge(recent, @segments, first, until),
    until,
  }
}

pub fn Cursor.skip_to(edit self, key: Key) {
  claim every older: Older { identical(@contents(older), old @contents(older)) }
  claim if succeeds {
    every other: Key {
      @ahead.has(other) == ((old @ahead).has(other) and other >= key)
    }
  }

  @merge.skip_to(key)
  @ahead = proof_only(if key > @ahead.first { Ahead { ..@ahead, first: key } } else { @ahead })
}

pub fn Cursor.next(edit self) -> (Key, List<u8>)? {
  claim every older: Older { identical(@contents(older), old @contents(older)) }
  claim @ahead
    == if succeeds and result is some((key, _)) {
      Ahead { ..old @ahead, last: key }
    } else {
      old @ahead
    }

  claim every older: Older {
    if succeeds and reads_agree(older) { @contents(older).has_next(old @ahead, result) }
  }

  found = try next_present(edit @merge, @until, @recent, @cleared, @ahead)
  @ahead = proof_only(Ahead { ..@ahead, last: found.0 })
  found
}

// The last three parameters are for `reads_agree`, which says what this has to return.
fn next_present(
  edit merge: Merge,
  until: Key,
  _recent: ProofOnly<SortedMap<Key, List<u8>?>>,
  _cleared: ProofOnly<List<Size>>,
  _ahead: ProofOnly<Ahead>,
) -> (Key, List<u8>)? {
  loop {
    Entry { key, value } = try merge.next()
    if key >= until { return none }
    if value is some(present) { return (key, present) }
  }
}
