// Which versions of the program can read a head. Their declarations of it are written out here, and
// have to stay apart from those in heads.stet, which they check.
import system { FakeDisk }
import ./entries { Key }
import ./store { Abandoned, create, four_spaces, key, open, open_writer, read_range, space_sizes }

with Fs, Disk, FileInfo, FileControl = FakeDisk.new()

data HeadBeforeCleared { segments: List<segments.Reference> = [], recent: List<Entry> = [] }

HeadBeforeCleared is Bytes

data HeadBeforeUnfreed {
  segments: List<segments.Reference> = [],
  recent: List<Entry> = [],
  cleared: List<Size> = [],
  times_cleared: Map<Size, Size> = Map(),
}

HeadBeforeUnfreed is Bytes

fn saved_head(folder: Path) -> List<u8> {
  sealed = io.read("{folder}/head")
  unseal(sealed) else panic("this version saved it")
}

// These three say whether those versions would get past their read of the head.
pub fn admits_versions_before_bar(folder: Path) -> Bool {
  bytes.try_decode<HeadBeforeCleared>(saved_head(folder)) is not none
}

pub fn admits_versions_before_cleared(folder: Path) -> Bool {
  saved = saved_head(folder)
  bytes.try_decode<HeadBeforeCleared>(saved.strip_prefix([0xff]) else saved) is not none
}

fn admits_versions_before_unfreed(folder: Path) -> Bool {
  saved = saved_head(folder)
  bytes.try_decode<HeadBeforeUnfreed>(saved) is not none
}

test "the versions before the bar can use a store until a change sets it, and never after" {
  create("d")
  head_bytes = each(0, 1000)
  var writer = open_writer("d", head_bytes: head_bytes)
  var running = open_writer("d", head_bytes: head_bytes)
  expect writer.change((edit transaction) => {
    transaction.set_bar()
    if transaction.view.has_bar() { fail Abandoned {} }
  }) fails Abandoned {}

  writer.change((edit transaction) => transaction.put(key(1), [1]))
  expect admits_versions_before_bar("d")

  writer.change((edit transaction) => transaction.set_bar())
  expect not admits_versions_before_bar("d")
  running.change((edit transaction) => transaction.put(key(2), [2]))
  create("d")
  expect not admits_versions_before_bar("d") and read_range(open("d"), 0, 9) == [(1, [1]), (2, [2])]
}

test "versions that would ignore a clearing can use a store until the first, and never after" {
  var writer = four_spaces()
  if each(false, true) { writer.change((edit transaction) => transaction.set_bar()) }

  expect admits_versions_before_cleared("d")

  writer.change((edit transaction) => transaction.clear(2))
  expect not admits_versions_before_cleared("d") and not admits_versions_before_bar("d")
  writer.change((edit transaction) => transaction.put(key(0), List.filled(200, u8(1))))
  create("d")
  expect not admits_versions_before_cleared("d") and not admits_versions_before_bar("d")
}

test "a version that would show what's unfreed is shut out just until that has been freed" {
  var writer = four_spaces()
  writer.change((edit transaction) => transaction.clear(2))
  expect admits_versions_before_unfreed("d")

  for (max_file_size, is_freed) in [(1000, false), (1_000_000, true)] {
    Fs.max_file_size = max_file_size
    writer = open_writer("d", head_bytes: 0)
    writer.change((edit transaction) => transaction.put(key(0), [1]))
    expect admits_versions_before_unfreed("d") == is_freed and space_sizes() == [300, 0, 300, 300]
  }
}
