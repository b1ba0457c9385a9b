// A lock file with a message, which stands for as long as its owner holds the lock. The kernel
// releases an flock however its process ends, so a dead listener's messages need no timeout.
import io

// Dropping this releases the lock, and leaves the file.
pub type HeldFile { file: io.File }

// Only one process may post under a given name.
//
// The file is new each time, and is locked before it gets its name. So nobody sees half a message,
// and a reader that's frozen in the middle of `read` can't keep the owner from taking the lock.
// Nothing is synced, since no lock outlasts a power cut.
pub fn post(folder: io.Folder, name: Str, message: [u8]) -> HeldFile {
  claim before io.Folder.rename(_, _, _) { io.File.lock returned _ and io.File.add returned _ }

  draft = "{name}.draft"
  folder.remove(draft, durable: false)
  file = folder.create_new(draft, none)
  file.lock(0s)
  file.add(message)
  folder.rename(draft, name, durable: false)
  HeldFile { file }
}

pub fn HeldFile.is_at(self, folder: io.Folder, name: Str) -> Bool {
  folder.stat(name) is some(found) and found.is_same_file(@file.stat())
}

// Returns the message, or none if nobody holds the file. It never waits.
pub fn read(folder: io.Folder, name: Str) -> List<u8>? {
  file = try open_if_held(folder, name)
  file.read_all()
}

// Whether anyone has an exclusive lock on the file. It never waits, and creates nothing.
pub fn is_held(folder: io.Folder, name: Str) -> Bool { open_if_held(folder, name) is not none }

fn open_if_held(folder: io.Folder, name: Str) -> io.File? {
  file = folder.open(name) catch io.Error { reason: :missing, .. } { return none }

  // The lock is shared so that two readers don't mistake each other for the owner.
  file.lock(0s, shared: true) catch io.Error { reason: :busy, .. } { return file }
  none
}
