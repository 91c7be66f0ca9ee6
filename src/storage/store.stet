// A sorted map from keys to bytes, which is kept in a folder and shared between processes.
//
// The file `head` holds the recent entries, and lists the segments that hold the older ones. A
// change takes effect when a new head is renamed over the old one, so after a crash all of it is
// there or none. Writers take turns, and readers need no lock.
//
// The folder is opened once, and its files are reached through that handle. Its path could come to
// lead to another store at any moment, as when a backup is put in its place.
//
// This file opens a store and makes changes to it. Its parts read it (views.stet), save those
// changes (saving.stet) and remove the files that are no longer needed (leftovers.stet).
import file_changes
import io
import sorted { SortedMap }
import ./checksums { Damaged }
import ./entries { Entry, Key }
import ./heads { Head, NoStore, make_like_head, mark_as_store }
import ./locks { take_turn, usual_wait }
import ./merging { Merge }
import ./model { Ahead, Contents, Older, is_cleared, is_written, reads_agree }
import ./segments { Segment }
import ./unfreed { Unfreed }

part views, saving, leftovers

// Every change rewrites the head, so its entries move to a segment once they're larger than this.
const usual_head_bytes = 64 * 1024

pub data Moved { folder: Text }

pub Moved is Shown {
  fn text(self) -> LogLine {
    "the store in {@folder} was moved or replaced while this command ran"
  }
}

// Makes an empty store, unless the folder has one already. It fails if that one has lost a file.
pub fn create(path: Path, wait: Duration = usual_wait) {
  io.make_folders(path)
  folder = io.Folder.open_to_edit(path)
  _turn = take_turn(folder, wait)
  head = heads.read(folder) catch NoStore { .. } { Head {} }
  _opened = head.segments.map(reference => segments.open(folder, reference))
  heads.save(folder, head)
  mark_as_store(folder)
}

pub fn open(path: Path) -> View {
  view_of(io.Folder.open_to_read(path) catch io.Error { reason: :missing, .. } {
    fail NoStore { folder: path.display() }
  })
}

// The writes of one change. Its `view` shows them at once, and nobody else sees them until it ends.
pub type Transaction { pub readonly view: View }

pub spec fn Transaction.contents(self, older: Older) -> Contents { @view.contents(older) }

pub fn Transaction.put(edit self, take key: Key, take value: List<u8>) {
  claim every older: Older {
    is_written(old @contents(older), @contents(older), old key, some(old value))
  }

  _ = @view.recent.put(key, some(value))
}

pub fn Transaction.remove(edit self, take key: Key) {
  claim every older: Older {
    is_written(old @contents(older), @contents(older), old key, none)
  }

  _ = @view.recent.put(key, none)
}

// Removes every key in the space, in a time that doesn't depend on how many the segments have. They
// leave the disk after the next segment, or a later one. From this change on, the versions before
// `Head.cleared` can't use the store.
pub fn Transaction.clear(edit self, space: Size) {
  claim every older: Older { is_cleared(old @contents(older), @contents(older), space) }

  @view.recent.retain((key, _) => key.space != space)
  @view.head.cleared.push_unique(space)
  for edit segment in @view.segments { segment.hide(space) }
  @view.head.times_cleared[space] = @view.count_clearings(space) + 1
}

// From this change on, the versions before the bar can't use the store. That goes for a running one
// too, since each of its changes begins by reading the head.
pub fn Transaction.set_bar(edit self) {
  claim @view.has_bar()
  claim every older: Older { identical(@contents(older), old @contents(older)) }

  @view.head.has_bar = true
}

// One process's handle for changing the store. `failed_at` is when it last failed to free what was
// cleared.
pub type Writer {
  path: Path,
  transaction: Transaction,
  wait: Duration,
  head_bytes: Size,
  failed_at: MonotonicTime? = none,
  has_warned: Bool = false,
}

pub fn open_writer(
  path: Path,
  wait: Duration = usual_wait,
  head_bytes: Size = usual_head_bytes,
) -> Writer {
  folder = io.Folder.open_to_edit(path) catch io.Error { reason: :missing, .. } {
    fail NoStore { folder: path.display() }
  }

  Writer { path, transaction: Transaction { view: view_of(folder) }, wait, head_bytes }
}

// Returns the store as this writer last saw it, without reading it again.
pub fn Writer.last_seen(self) -> read View { @transaction.view }

// Returns the store as it is now, without holding up other writers.
pub fn Writer.latest(edit self) -> edit View fails Damaged | NoStore | io.Error {
  @transaction.view.refresh()
  @transaction.view
}

// Runs `work` on the latest state while other writers wait, and returns once its writes are
// durable. If `work` fails, none of them is made. If its turn doesn't come in time, it fails with
// `Busy` and never runs `work`.
//
// It saves even if nothing was written. What `work` saw may have come from a writer that was killed
// before its sync, and the caller is about to report it as settled.
pub fn Writer.change<T: Owned, E>(edit self, work: fn(edit Transaction) -> T fails E) -> T {
  _turn = take_turn(@transaction.view.folder, @wait)
  check_still_at(@path, @transaction.view.folder)
  @transaction.view.refresh()

  // A killed init leaves no marker, and nor do the versions before the marker.
  mark_as_store(@transaction.view.folder)
  cleared_before = @transaction.view.head.times_cleared
  outcome = work(edit @transaction)

  // A clearing has to be quick, so it leaves the next segment to a later change.
  has_cleared = @transaction.view.head.times_cleared != cleared_before
  @save(may_spill: not has_cleared)
  outcome
}

// Only the first warning is printed, since its cause may hinder every change.
fn Writer.warn(edit self, warning: LogLine) {
  if not @has_warned { Log.line(warning) }
  @has_warned = true
}

// A long run mustn't go on saving edits in a store that has been put aside.
fn check_still_at(path: Path, folder: io.Folder) {
  if io.stat(path) is some(named) and folder.stat()?.is_same_file(named) == true { return }
  fail Moved { folder: folder.name }
}
