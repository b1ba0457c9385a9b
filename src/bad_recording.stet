// What can be wrong with a session's recordings. It costs that session, which is then repeated, and
// not the whole night. Whoever asked for the sessions decides what else to do about it.
import io
import json

pub type BadRecording =
  | unreadable(file: Text, cause: io.Error)  // It may be readable later.
  | undecodable(file: Text, cause: json.Error)
  | mismatched(folder: Text, session: Int)  // One of the two names the wrong session or end.

pub fn BadRecording.warn(self) {
  Log.line(match self {
    :unreadable(_, cause) => "a recording can't be read, so its session doesn't count: {cause}"
    :undecodable(file, cause) => "{file} is damaged, so its session doesn't count: {cause}"
    :mismatched(folder, session) =>
      "a recording in {folder} is damaged, so session {session} doesn't count"
  })
}

// What a listener has warned of in one pipe's folder, since it reads that again on every turn.
pub type Warned { files: Set<Text> = Set(), sessions: Set<Int> = Set() }

pub fn Warned.new() -> Warned { Warned {} }

pub fn Warned.warn_once(edit self, bad: BadRecording) {
  is_new = match bad {
    :unreadable(file, _) | :undecodable(file, _) => @files.add(file)
    :mismatched(_, session) => @sessions.add(session)
  }

  if is_new { bad.warn() }
}
