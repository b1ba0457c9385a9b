// A pipe's folder, which only the listeners at its two ends write to.
//
//     3.mill.TIME.invitation    mill proposes session 3, for as long as it holds this file
//     3.session                 the same file, once the other end has accepted it
//     3.mill.recording          mill listened to all of it
//
// The guest accepts by renaming the invitation, and the host withdraws by removing it. The kernel
// lets only one of those happen, so the two can't disagree about whether they have a session.
import io
import json
import ./bad_recording { BadRecording }
import ./evidence { Attempt, Recording, Session }
import ./held_file { HeldFile }
import ./invitations { Invitation }
import ./night_folder { NightFolder }
import ./past { Past }
import ./town { End, Pipe }

pub type PipeFolder {
  night_folder: read NightFolder,
  pub readonly pipe: Pipe,
  pub readonly past: Past,
  // The sessions that have a finding, which never changes again.
  judged: Map<Int, Attempt> = Map(),
}
  claim every number, attempt in @judged { attempt.number == number }

pub fn PipeFolder.new(night_folder: NightFolder, pipe: Pipe, past: Past = Past {}) -> PipeFolder {
  from night_folder

  PipeFolder { night_folder, pipe, past }
}

pub fn PipeFolder.create(self) { @night_folder.enter("pipes").make_folders(@pipe.name) }

// It isn't kept open, since a listener may have more pipes than a process may have open files.
fn PipeFolder.open(self) -> io.Folder { @night_folder.enter("pipes/{@pipe.name}") }

pub fn PipeFolder.invite(self, invitation: Invitation) -> HeldFile {
  held_file.post(@open(), @invitation_name(invitation), json.encode(invitation))
}

// Returns the invitations that this end has out, and clears away any that it left when it died.
// One that's damaged is left to lapse.
pub fn PipeFolder.invitations_from(self, host: End) -> List<Invitation> {
  var found = List<Invitation>()
  for name in @list() {
    [_, sender, _, "invitation"] = name.split('.').list() else continue
    if sender != @pipe.listener_at(host) { continue }
    folder = @open()
    match held_file.read(folder, name) {
      some(message) => found.push(json.decode<Invitation>(message) catch _ { continue })
      none => folder.remove(name, durable: false)
    }
  }

  found
}

// Returns false if the invitation was withdrawn first, or another has taken its session's number.
pub fn PipeFolder.accept(self, invitation: Invitation) -> Bool {
  // It never reports a refusal for a failure that may have left the invitation accepted.
  claim if succeeds {
    if result {
      io.Folder.rename_new returned _
    } else {
      io.Folder.rename_new failed io.Error { reason: :missing | :exists, .. }
    }
  }

  (folder, from, to) = (@open(), @invitation_name(invitation), session_name(invitation))
  folder.rename_new(from, to, durable: false) catch io.Error { reason: :missing | :exists, .. } {
    return false
  }

  true
}

// Returns false if the invitation was accepted first. The host is then in that session.
pub fn PipeFolder.withdraw(self, invitation: Invitation) -> Bool {
  // It looks only once it's too late for the guest to accept.
  claim before PipeFolder.is_accepted(_, _) { io.Folder.remove returned _ }
  claim if succeeds {
    last PipeFolder.is_accepted(_, invitation) returned accepted and result == not accepted
  }

  @open().remove(@invitation_name(invitation), durable: false)
  not @is_accepted(invitation)
}

pub fn PipeFolder.is_accepted(self, invitation: Invitation) -> Bool {
  agreed = @open().read(session_name(invitation)) catch io.Error { reason: :missing, .. } {
    return false
  }

  agreed == json.encode(invitation).bytes
}

// A power cut can empty a session's file, but it also ends that session.
pub fn PipeFolder.agreed_sessions(self) -> List<Session> {
  @list().filter(name => name.ends_with(".session")).filter_map(name => {
    contents = @open().read(name)
    json.decode<Invitation>(contents).session catch _ { none }
  })
}

// The time is in the name so that a slow guest can't accept a later invitation than the one it
// read.
fn PipeFolder.invitation_name(self, invitation: Invitation) -> Text {
  (session, host) = (invitation.session, @pipe.listener_at(invitation.host))
  "{session.number}.{host}.{session.starts.ms()}.invitation"
}

fn session_name(invitation: Invitation) -> Text { "{invitation.session.number}.session" }

// Something that can't be replaced has the recording's name.
pub data Obstructed { cause: io.Error }

// The recording appears whole or not at all, and then outlasts a power cut.
pub fn PipeFolder.save(self, recording: Recording) {
  name = @recording_name(recording.session.number, recording.end)
  folder = @open()
  folder.save(name, json.encode(recording)) catch e {
    if e.reason is :is_folder | :not_file | :link | :denied and folder.exists(name) {
      fail Obstructed { cause: e }
    }

    fail e
  }
}

// A listener that died in `save` may have left a recording that can be read, but isn't durable.
pub fn PipeFolder.sync(self) { @open().sync() }

pub data Sessions {
  attempts: List<Attempt>,  // Those that carried over, and then all that have begun tonight.
  bad_recordings: List<BadRecording>,  // Their sessions are among those, with no finding.
}

pub fn PipeFolder.read_sessions(edit self) -> Sessions {
  // None is listed twice, or one quiet session could count as two.
  claim if succeeds {
    every at in 1..result.attempts.size {
      result.attempts[at - 1].number < result.attempts[at].number
    }
  }

  // All that carried over are there. The rest have numbers that no earlier night used, so a session
  // that was forgotten isn't among them.
  claim @past == old @past
  claim if succeeds {
    result.attempts.starts_with(@past.attempts)
      and every attempt in result.attempts[@past.attempts.size..] {
        if @past.highest_number is some(highest) { attempt.number > highest }
      }
  }

  // No finding is made up here. Each carried over, or is what judging that session's recordings
  // gave.
  claim if succeeds {
    every attempt in result.attempts {
      attempt.finding is none
        or @past.attempts.has(attempt)
        or any PipeFolder.judge returned judged { judged == attempt }
    }
  }

  // It says so if there was a recording that it couldn't read.
  claim if succeeds and were_all_read(result.bad_recordings) { io.Folder.read never failed }

  names = Set.of(@list())
  found = names.filter_map(name => session_number_in(name))
  numbers = Set.of(found.filter(number => @past.leaves_free(number))).keys().sorted()

  // A set's keys all differ, so sorting leaves them strictly rising.
  prove every at in 1..numbers.size { numbers[at - 1] < numbers[at] }

  var bad_recordings = List<BadRecording>()
  tonights = numbers.map(number => {
    if End.all.all(end => names.has(@recording_name(number, end))) {
      @judge(number, edit bad_recordings)
    } else {
      Attempt { number, finding: none }
    }
  })

  prove every at in 0..tonights.size { tonights[at].number == numbers[at] }
  prove every number in numbers { @past.leaves_free(number) }
  Sessions { attempts: @past.attempts + tonights, bad_recordings }
}

spec fn were_all_read(bad_recordings: [BadRecording]) -> Bool {
  every bad in bad_recordings { bad is not :unreadable(_, _) }
}

// The folder is missing until one of its listeners has started.
fn PipeFolder.list(self) -> List<Text> {
  @open().list_names() catch io.Error { reason: :missing, .. } { [] }
}

fn session_number_in(name: Str) -> Int? {
  match name.split('.').list() {
    [number, "session"] | [number, _, "recording"] => number.to_int()
    else => none
  }
}

fn PipeFolder.recording_name(self, number: Int, end: End) -> Text {
  "{number}.{@pipe.listener_at(end)}.recording"
}

fn PipeFolder.judge(edit self, number: Int, edit bad: List<BadRecording>) -> Attempt {
  claim if succeeds { result.number == number }

  // An answer is from the two recordings in the folder. Once one has a finding, later ones only
  // repeat it.
  claim if succeeds {
    (result.finding is none or @judged.get(number) == result) and match (old @judged).get(number) {
      some(known) => result == known
      none => any read_recording returned from {
        any read_recording returned to { result == evidence.judge(@pipe.name, number, from, to) }
      }
    }
  }

  if @judged.get(number) is some(known) { return known }
  folder = @open()
  from = read_recording(folder, @recording_name(number, :from), edit bad)
  to = read_recording(folder, @recording_name(number, :to), edit bad)
  attempt = evidence.judge(@pipe.name, number, from, to)

  // With no finding it's looked at again, since a recording that can't be read now may be later.
  if attempt.finding is not none {
    @judged[number] = attempt
  } else if from is not none and to is not none {
    bad.push(:mismatched(folder.name, number))
  }

  attempt
}

fn read_recording(folder: io.Folder, name: Str, edit bad: List<BadRecording>) -> Recording? {
  contents = folder.read(name) catch e {
    bad.push(:unreadable(folder.name_of(name), e))
    return none
  }

  json.decode_saved<Recording>(contents) catch e {
    bad.push(:undecodable(folder.name_of(name), e))
    none
  }
}
