// The file `head`, which holds the store's recent entries and lists its segments.
//
// A head is saved in the earliest format that can hold it. No version of the program decodes a
// field that it doesn't know, so each is shut out just when it would misread the store:
//
//   The head is saved as   when                              and shuts out the versions before
//   `ShortHead`            no space has ever been cleared    (none)
//   `FreedHead`            nothing is unfreed                `Head.cleared`
//   `Head`                 something is unfreed              `Head.unfreed`
//
// Each is read as a `Head`. Any of them can also follow the byte `bar`, which shuts out the
// earliest versions of all: those before the bar.
import bytes { Bytes }
import io
import ./checksums { Damaged, seal, unseal }
import ./entries { Entry }
import ./segments
import ./unfreed { Unfreed }

// The oldest segment comes first. Whatever the segments have in the spaces `cleared` no longer
// counts. With the next segment, which may have new entries in them, those spaces move to
// `unfreed`. `times_cleared` says how often each space has ever been cleared.
internal data Head {
  segments: List<segments.Reference> = [],
  recent: List<Entry> = [],
  cleared: List<Size> = [],
  times_cleared: Map<Size, Size> = Map(),
  unfreed: Unfreed = Unfreed {},
  has_bar: Bool = false,
}

// Numbers only rise, so no head has ever listed a segment with this one.
internal fn Head.next_segment_number(self) -> Int { (@segments.last()?.number else 0) + 1 }

// As a field, `has_bar` would shut the versions before it out even while it's false.
Head is Bytes {
  is_saved = true
  skip has_bar
}

// No encoded value begins with this byte.
const bar: [u8] = [0xff]

data ShortHead { segments: [segments.Reference], recent: [Entry] }

ShortHead is Bytes

data FreedHead {
  segments: [segments.Reference],
  recent: [Entry],
  cleared: [Size],
  times_cleared: Map<Size, Size>,
}

FreedHead is Bytes

// This empty file says that the folder has had a head, so that a lost one is noticed.
const marker = "store.marker"

pub data NoStore { folder: Text }

pub NoStore is Shown {
  fn text(self) -> LogLine { "there's no store in {@folder}: make one with init" }
}

internal fn read(folder: io.Folder) -> Head {
  damaged = Damaged { file: folder.name_of("head") }
  sealed = folder.read("head") catch io.Error { reason: :missing, .. } {
    if not folder.list_names().any(name => name == marker or segments.is_file_name(name)) {
      fail NoStore { folder: folder.name }
    }

    // The store may have been made just now, since readers take no lock.
    folder.read("head") catch io.Error { reason: :missing, .. } { fail damaged }
  }

  saved = unseal(sealed) else fail damaged
  head = bytes.try_decode<Head>(saved.strip_prefix(bar) else saved) else fail damaged
  Head { ..head, has_bar: saved.starts_with(bar) }
}

// Replaces the folder's head in one rename, and returns once that's durable.
internal fn save(folder: io.Folder, head: Head) {
  encoded = if head.times_cleared.is_empty() {
    bytes.encode(ShortHead { segments: head.segments, recent: head.recent })
  } else if head.unfreed.is_empty() {
    Head { segments: listed, recent, cleared, times_cleared, .. } = head
    bytes.encode(FreedHead { segments: listed, recent, cleared, times_cleared })
  } else {
    bytes.encode(head)
  }

  folder.save("head", seal(if head.has_bar { concat([bar, encoded]) } else { encoded }))
}

// The folder has to have a head.
internal fn mark_as_store(folder: io.Folder) {
  if folder.exists(marker) { return }

  // An init may have been killed before its sync. If a power cut then kept the marker and not the
  // head, a store that was never made would count as damaged.
  folder.sync()
  make_like_head(folder, marker)
  folder.sync()
}

// Makes an empty file with the head's permissions, unless the name is taken. Mechanics may have
// accounts of their own, so who can use a file mustn't depend on which of them made it. Saving over
// a file keeps its permissions.
internal fn make_like_head(folder: io.Folder, name: Str) {
  _ = folder.create_new(name, replacing: "head") catch io.Error { reason: :exists, .. } { return }
}
