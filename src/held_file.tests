import system { FakeDisk }
import tasks

with Fs, Disk, FileInfo, FileControl = FakeDisk.new()

fn here() -> io.Folder { io.Folder.open_to_edit(".") }

test "a message stands only while it's held" {
  expect read(here(), "note") is none
  held = post(here(), "note", "hello")
  expect read(here(), "note") is some(message) and message == "hello"
  _ = take held
  expect read(here(), "note") is none
}

test "neither a stuck reader nor a leftover draft keeps the owner from posting" {
  _ = post(here(), "note", "old")
  _reader = io.lock("note", 0s, shared: true)
  io.save("note.draft", "half")
  expect read(here(), "note") is none

  _held = post(here(), "note", "new")
  expect read(here(), "note") is some(message) and message == "new"
}

test "readers who come while it's being posted see all of it or nothing, and don't stop it" {
  simulate(only: [], () => {
    _ = tasks.map_index(3, task => {
      if task == 0 {
        _held = post(here(), "note", "hello")
        _ = tasks.sleep(1m)
      } else {
        for _ in 0..4 {
          if read(here(), "note") is some(message) { expect message == "hello" }
        }
      }
    })
  })
}

test "a file that can't be opened isn't taken for one that nobody holds" {
  io.save("plain", "")
  expect read(here(), "plain/note") fails io.Error { reason: :not_folder, .. }
}
