import system { FakeDisk }

with Fs, Disk, FileInfo, FileControl = FakeDisk.new()

test "a message stands only while it's held" {
  expect read("note") is none
  held = post(".", "note", "hello")
  expect read("note") is some(message) and message == "hello"
  _ = take held
  expect read("note") is none
}

test "neither a stuck reader nor a leftover draft keeps the owner from posting" {
  _ = post(".", "note", "old")
  _reader = io.lock("note", 0s, shared: true)
  io.save("note.draft", "half")
  expect read("note") is none

  _held = post(".", "note", "new")
  expect read("note") is some(message) and message == "new"
}
