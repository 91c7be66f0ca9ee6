// A sorted map from keys to bytes, which is kept in a folder and shared between processes.
//
// The file `head` holds the recent entries. A change takes effect when a new head is renamed over
// the old one, so after a crash all of it is there or none. Writers take turns, and readers need
// no lock.
import bytes { Bytes }
import io
import sorted { SortedMap }
import ./checksums { Damaged, seal, unseal }
import ./entries { Entry, Key }

pub data NoStore { folder: Text }

pub NoStore is Shown {
  fn text(self) -> LogLine { "there's no store in {@folder}: make one with init" }
}

data Head { recent: List<Entry> = [] }

Head is Bytes { is_saved = true }

// The store as it was at one moment. Other processes' later changes don't show in it.
pub type View { folder: Path, recent: SortedMap<Key, List<u8>?> }

// Makes an empty store, unless the folder has one already.
pub fn create(folder: Path) {
  io.make_folders(folder)
  _turn = take_turn(folder)
  head = read_head(folder) catch NoStore { .. } { Head {} }
  save_head(folder, head)
}

pub fn open(folder: Path) -> View {
  var view = View { folder, recent: SortedMap.new() }
  view.refresh()
  view
}

fn View.refresh(edit self) {
  head = read_head(@folder)
  @recent.clear()
  for entry in take head.recent { _ = @recent.put(entry.key, entry.value) }
}

fn read_head(folder: Path) -> Head {
  sealed = io.read("{folder}/head") catch io.Error { reason: :missing, .. } {
    fail NoStore { folder: folder.display() }
  }

  damaged = Damaged { file: "{folder.display()}/head" }
  bytes.try_decode<Head>(unseal(sealed) else fail damaged) else fail damaged
}

fn save_head(folder: Path, head: Head) { io.save("{folder}/head", seal(bytes.encode(head))) }

pub fn View.get(self, key: Key) -> List<u8>? { copy try @recent.get(key) }

// The writes of one change. Its `view` shows them at once, and nobody else sees them until it ends.
pub type Transaction { pub readonly view: View }

pub fn Transaction.put(edit self, take key: Key, take value: List<u8>) {
  _ = @view.recent.put(key, some(value))
}

pub fn Transaction.remove(edit self, take key: Key) { _ = @view.recent.put(key, none) }

// One process's handle for changing the store.
pub type Writer { transaction: Transaction }

pub fn open_writer(folder: Path) -> Writer {
  Writer { transaction: Transaction { view: open(folder) } }
}

// Runs `work` on the latest state while other writers wait, and returns once its writes are
// durable. If `work` fails, none of them is made.
//
// It saves even if nothing was written. What `work` saw may have come from a writer that was killed
// before its sync, and the caller is about to report it as settled.
pub fn Writer.change<T: Owned, E>(edit self, work: fn(edit Transaction) -> T fails E) -> T {
  _turn = take_turn(@transaction.view.folder)
  @transaction.view.refresh()
  outcome = work(edit @transaction)
  @transaction.view.commit()
  outcome
}

fn View.commit(self) {
  save_head(@folder, Head { recent: @recent.iter().map((key, value) => Entry { key, value }) })
}

// Waiters for a lock aren't served in order, so a writer that makes change after change, as a build
// does, could keep the others out. Whoever is next holds `queue.lock` while it waits, and that
// stops the last writer from taking another turn first.
fn take_turn(folder: Path) -> io.Lock {
  _next = io.lock("{folder}/queue.lock")
  io.lock("{folder}/writer.lock")
}
