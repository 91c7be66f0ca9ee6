// How writers take turns.
import io
import ./heads { make_like_head }

// How long a writer waits for each turn, unless it's told otherwise.
pub const usual_wait = 30s

pub data Busy { folder: Text }

pub Busy is Shown {
  fn text(self) -> LogLine { "the store in {@folder} is busy: gave up waiting for a turn" }
}

// A writer's turn lasts until these are dropped. The lock on the folder holds even if someone
// removes the lock files. The one on `writer.lock` is for the versions before the folder's lock,
// and for other machines, which can see it on a network disk.
internal type Locks { file: io.File, folder: io.Lock }

// Waiters for a lock aren't served in order, so a writer that makes change after change, as a build
// does, could keep the others out. Whoever is next holds `queue.lock` while it waits, and that
// stops the last writer from taking another turn first.
internal fn take_turn(folder: io.Folder, wait: Duration) -> Locks {
  deadline = Clock.monotonic() + wait
  _next = lock(folder, "queue.lock", deadline)
  file = lock(folder, "writer.lock", deadline)
  Locks { file, folder: keep_trying(folder, deadline, time => folder.lock(time)) }
}

// The lock lasts until the file is dropped.
fn lock(folder: io.Folder, name: Str, deadline: MonotonicTime) -> io.File {
  make_like_head(folder, name)
  file = folder.open_to_write(name, durable: false)
  keep_trying(folder, deadline, time => file.lock(time))
  file
}

// `attempt` waits for a lock, for the time that it's given. After a second, such a wait looks less
// and less often, and so would lose turn after turn to newer ones. So each is kept short.
fn keep_trying<T: Owned>(
  folder: io.Folder,
  deadline: MonotonicTime,
  attempt: fn(Duration) -> T fails io.Error,
) -> T {
  loop {
    time = (deadline - Clock.monotonic()).clamp(0s, 500ms)
    return attempt(time) catch io.Error { reason: :busy, .. } {
      if Clock.monotonic() >= deadline { fail Busy { folder: folder.name } }
      continue
    }
  }
}
