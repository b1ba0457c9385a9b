// A lock file with a message, which stands for as long as its owner holds the lock. The kernel
// releases an flock however its process ends, so a dead listener's messages need no timeout.
import io

// Dropping this releases the lock, and leaves the file.
pub type HeldFile { file: io.File }

// Only one process may post under a given name.
//
// The file is new each time, and is locked before it gets its name. So nobody sees half a message,
// and a reader that's frozen in the middle of `read` can't keep the owner from taking the lock.
// Nothing is synced, since no lock outlasts a power cut.
pub fn post(folder: Path, name: Str, message: [u8]) -> HeldFile {
  claim before io.rename(_, _, _) { io.File.lock returned _ and io.File.add returned _ }

  draft: Path = "{folder}/{name}.draft"
  io.remove(draft, durable: false)
  file = io.create_new(draft, none)
  file.lock(0s)
  file.add(message)
  io.rename(draft, "{folder}/{name}", durable: false)
  HeldFile { file }
}

// Returns the message, or none if nobody holds the file. It never waits.
pub fn read(path: Path) -> List<u8>? {
  file = try open_if_held(path)
  file.read_all()
}

// Whether anyone has an exclusive lock on the file. It never waits, and creates nothing.
pub fn is_held(path: Path) -> Bool { open_if_held(path) is not none }

fn open_if_held(path: Path) -> io.File? {
  file = io.open(path) catch io.Error { reason: :missing, .. } { return none }

  // The lock is shared so that two readers don't mistake each other for the owner.
  file.lock(0s, shared: true) catch io.Error { reason: :busy, .. } { return file }
  none
}
