import system { FakeDisk }
import tasks
import ./evidence { Session }
import ./made_up { watertight }
import ./night_folder

with Fs, Disk, FileInfo, FileControl = FakeDisk.new()

// The night's folder that a pipe's is in.
fn new_parent() -> NightFolder {
  io.save("plan.json", "")
  io.make_folders("pipes")
  night_folder.open_to_edit(".")
}

fn new_folder(parent: NightFolder, past: Past = Past {}) -> PipeFolder {
  from parent

  folder = PipeFolder.new(parent, watertight, past)
  folder.create()
  folder
}

fn invitation_for(starts: Duration) -> Invitation {
  session = Session { pipe: "high", number: 1, starts: Moment.epoch() + starts }
  Invitation { session, is_suspicious: false, days_overdue: 0, row: 0, host: :from }
}

fn recording(end: End) -> Recording {
  made_up.recording(watertight, invitation_for(1s).session, end)
}

test "an invitation that was accepted can't be withdrawn" {
  parent = new_parent()
  var folder = new_folder(parent)
  invitation = invitation_for(1234567us)
  _held = folder.invite(invitation)
  expect folder.invitations_from(:to) == []
  expect folder.invitations_from(:from) == [invitation]

  expect folder.accept(invitation)
  expect not folder.withdraw(invitation)
  expect folder.read_sessions().attempts == [Attempt { number: 1, finding: none }]
}

test "an invitation that was withdrawn can't be accepted, even once another is out" {
  parent = new_parent()
  var folder = new_folder(parent)
  _first = folder.invite(invitation_for(1s))
  expect folder.withdraw(invitation_for(1s))
  _second = folder.invite(invitation_for(2s))
  expect not folder.accept(invitation_for(1s))
  expect folder.read_sessions().attempts == []
}

test "when a guest accepts as the host withdraws, exactly one of them succeeds" {
  parent = new_parent()
  folder = new_folder(parent)
  invitation = invitation_for(1s)
  _held = folder.invite(invitation)
  successes = simulate(only: [], () => tasks.map_index(2, task => {
    if task == 0 { folder.withdraw(invitation) } else { folder.accept(invitation) }
  }))

  expect successes[0] != successes[1] and folder.is_accepted(invitation) == successes[1]
}

test "a session's number goes to only one invitation" {
  parent = new_parent()
  folder = new_folder(parent)
  _held = (folder.invite(invitation_for(1s)), folder.invite(invitation_for(2s)))
  expect folder.accept(invitation_for(1s)) and not folder.accept(invitation_for(2s))
  expect folder.withdraw(invitation_for(2s))
}

test "a dead host's invitation is cleared away" {
  parent = new_parent()
  folder = new_folder(parent)
  _ = folder.invite(invitation_for(1s))
  expect folder.invitations_from(:from) == []
  expect io.list_names("pipes/high") == []
}

test "a session gets its finding when the second recording arrives" {
  parent = new_parent()
  var folder = new_folder(parent)
  folder.save(recording(:from))
  expect folder.read_sessions().attempts == [Attempt { number: 1, finding: none }]
  folder.save(recording(:to))
  expect folder.read_sessions().attempts == [Attempt { number: 1, finding: :quiet }]
}

test "a damaged recording doesn't count, and is reported" {
  parent = new_parent()
  var folder = new_folder(parent)
  folder.save(recording(:from))
  io.save("pipes/high/1.inn.recording", json.encode(recording(:to)).first_bytes(900))
  expect folder.read_sessions().attempts == [Attempt { number: 1, finding: none }]
  expect folder.read_sessions().bad_recordings is [:undecodable(_, _)]
}

test "a recording that was damaged into another session's is reported too" {
  parent = new_parent()
  var folder = new_folder(parent)
  folder.save(recording(:from))
  io.save("pipes/high/1.inn.recording", json.encode(recording(:to)).replace("high", "hugh"))
  expect folder.read_sessions().attempts == [Attempt { number: 1, finding: none }]
  expect folder.read_sessions().bad_recordings is [:mismatched(_, 1)]
}

type EarlyByte = Int where 0 <= it < 120  // All that names the session, and the first samples.

test "a session with both recordings either counts or is reported, whichever byte is damaged" (
  at: EarlyByte,
  byte: u8,
) {
  parent = new_parent()
  var folder = new_folder(parent)
  damaged_end = each(End.all)
  folder.save(recording(damaged_end.other()))
  var contents = json.encode(recording(damaged_end)).into_bytes()
  contents[at] = byte
  io.save("pipes/high/{folder.recording_name(1, damaged_end)}", contents)
  expect folder.read_sessions() is Sessions { attempts: [attempt], bad_recordings }
    and bad_recordings.size == if attempt.finding is none { 1 } else { 0 }
}

test "a folder that can't be listed isn't taken for one with no sessions" {
  parent = new_parent()
  io.save("pipes/high", "")
  var folder = PipeFolder.new(parent, watertight)
  expect folder.read_sessions() fails io.Error { reason: :not_folder, .. }
}

test "a recording that can't be read isn't remembered as damaged" {
  parent = new_parent()
  var folder = new_folder(parent)
  folder.save(recording(:from))
  io.make_folders("pipes/high/1.inn.recording")
  expect folder.read_sessions().bad_recordings is [:unreadable(_, _)]
  expect folder.read_sessions().attempts == [Attempt { number: 1, finding: none }]

  io.remove("pipes/high/1.inn.recording")
  folder.save(recording(:to))
  expect folder.read_sessions().attempts == [Attempt { number: 1, finding: :quiet }]
}

test "a file with an earlier night's number neither counts twice, nor revives a forgotten session" {
  quiet = Attempt { number: 1, finding: :quiet }
  past =
    each(Past { attempts: [quiet], highest_number: 1, last_heard: 1 }, Past { highest_number: 1 })
  parent = new_parent()
  var folder = new_folder(parent, past)
  for end in End.all { folder.save(recording(end)) }
  io.save("pipes/high/2.session", "")
  expect folder.read_sessions().attempts == past.attempts + [Attempt { number: 2, finding: none }]
}
