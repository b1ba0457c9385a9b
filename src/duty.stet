// Only one process at a time may be a given listener. It's on duty while it holds two locks, and
// either one keeps out a second copy:
//
// - Its lock file still holds if plan.json is replaced by a copy. It also decides which of two
//   copies that start together stays.
// - Its mark, a lock on one byte of plan.json, still holds if the lock file is removed. Nobody
//   can remove plan.json without ending the night.
import io
import tasks
import xxh
import ./held_file
import ./night { Night }
import ./night_folder { NightFolder }
import ./town { Name }

// Dropping this releases both locks.
pub type Duty { lock_file: io.File, marked_plan: io.File }

pub data AlreadyListening { name: Name }

AlreadyListening is Shown {
  fn text(self) -> LogLine { "another process is already listening as {@name}" }
}

pub fn begin(tonight: Night, name: Name) -> Duty {
  // Recordings are only durable if pipes/ is, and whoever made it may have died before syncing it.
  tonight.folder.make("pipes")
  tonight.folder.make("listeners", durable: false)
  lock_file = tonight.listeners_folder().open_to_write(lock_name(name), mode: 0o600, durable: false)
  loop {
    lock_file.lock(0s) catch io.Error { reason: :busy, .. } {
      // `is_taken` takes the lock for a moment too, so a busy lock needn't mean another copy.
      if is_taken(tonight, name) { fail AlreadyListening { name } }
      _ = tasks.sleep(tonight.plan.poll_interval())
      continue
    }

    marked_plan = mark(tonight.folder, name) else fail AlreadyListening { name }
    return Duty { lock_file, marked_plan }
  }
}

// Whether some process is on duty as this listener. Its card wouldn't tell, since a restarted
// listener holds none while it sits out.
pub fn is_taken(tonight: Night, name: Name) -> Bool {
  if is_locked_by_another(tonight.folder.plan_file, byte_for(tonight.folder, name)) { return true }
  listeners = tonight.listeners_folder() catch io.Error { reason: :missing, .. } { return false }
  held_file.is_held(listeners, lock_name(name))
}

fn lock_name(name: Name) -> Text { "{name}.lock" }

// Returns the file that holds the mark, or none if anyone else has that mark. It never waits.
fn mark(folder: NightFolder, name: Name) -> io.File? {
  (file, at) = (folder.reopen_plan(), byte_for(folder, name))

  // A file that's only read can't be locked exclusively. But each taker locks before it looks, so
  // of two that race, at least one sees the other.
  if Disk.lock(file.handle, at, 1, :shared) is :failed(reason) { fail file.error(reason) }
  if is_locked_by_another(file, at) { none } else { file }
}

// A lock may be past the file's end, but `Disk.lock` takes no offset above 2^62, so the hash drops
// two of its 64 bits. The id keeps apart copies of a night that share hard links.
fn byte_for(folder: NightFolder, name: Name) -> Int { Int(xxh.xxh64("{folder.id} {name}") >> 2) }

fn is_locked_by_another(file: io.File, at: Int) -> Bool {
  match Disk.is_locked(file.handle, at, 1) {
    :locked => true
    :unlocked => false
    :failed(reason) => fail file.error(reason)
  }
}
