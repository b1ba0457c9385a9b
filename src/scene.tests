// Helpers for tests that run the real main on a simulated machine, with its night in night/.
import json
import server/scenarios {
  CommandResult, HostProcess, main_host, run_command, start_command, write_file,
}
import ./evidence { Recording, Session }
import ./invitations { Invitation }
import ./made_up { header }
import ./main
import ./town { Pipe }

// Runs a scene on a machine that has these rows in map.csv.
pub fn with_map(rows: Str, scene: fn()) {
  scenarios.run(
    main.main,
    autostart: false,
    files: [("map.csv", header + rows)],
    other_programs: _ => main.main(),
    scene,
  )
}

// The same, with a night planned.
pub fn with_night(rows: Str, length: Duration, scene: fn(), session_length: Duration = 1s) {
  with_map(rows, () => {
    settings = "--night {length} --session {session_length}"
    expect run_command("plan map.csv night {settings}").exit_code == 0
    morning = Clock.now() + length
    scene()
    expect sessions().all(session => session.starts + session_length <= morning)
    expect_no_overlap(town.parse_map(header + rows), session_length)
  })
}

// Runs a scene after a first night with this map, which is in first/.
pub fn after_a_night(rows: Str, scene: fn()) {
  with_map(rows, () => {
    _ = output_of("plan map.csv first --night 10s")
    _ = output_of("run first")
    scene()
  })
}

// Runs a command that has to succeed, and leave no leak behind.
pub fn output_of(command: Str) -> Text {
  outcome = run_command(command)
  expect outcome.exit_code == 0 and not outcome.stderr.contains("left behind")
  outcome.stdout
}

// How a command ends if it fails with this message.
pub fn refusal(message: Str) -> CommandResult {
  CommandResult { exit_code: 1, stderr: "pairs: {message}\n" }
}

// Writes the files that the pipe's listeners would, in the night that has this folder.
pub fn write_recordings(folder: Str, pipe: Pipe, recordings: [Recording]) {
  for recording in recordings {
    name = "{recording.session.number}.{pipe.listener_at(recording.end)}.recording"
    write_file("{folder}/pipes/{pipe.name}/{name}", json.encode(recording))
  }
}

pub fn start_listeners(names: [Str]) -> List<HostProcess> {
  names.map(name => start_command("listen night {name}"))
}

pub fn expect_all_to_finish(processes: [HostProcess]) {
  for process in processes { expect process.wait_for_exit(2m) == 0 }
}

// Returns the pipes in the section of the report whose title begins with this word, in order.
pub fn listed_as(title: Str) -> List<Text> {
  report = run_command("report night").stdout
  section = report.split_text("\n\n").first_where(part => part.starts_with(title))
    else panic("the report has no such section")
  section.lines()[1..].filter_map(line => line.words().first().map(word => Text(word)))
}

pub fn files_ending_in(suffix: Str) -> List<List<u8>> {
  main_host().edit_disk(disk => {
    disk.files.filter_map((path, contents) => if path.ends_with(suffix) {
      copy contents
    } else {
      none
    })
  })
}

pub fn files_in(folder: Str) -> List<(Text, List<u8>)> {
  main_host().edit_disk(disk => disk.files.filter_map((path, contents) => {
    if path.contains("{folder}/") { (Text(path), copy contents) } else { none }
  }))
}

// Returns every session that was agreed or recorded, earliest first.
pub fn sessions() -> List<Session> {
  // A power cut can empty or zero a session's own file, which isn't synced, but never a recording.
  agreed = files_ending_in(".session").filter(contents => contents.any(byte => byte != 0))
  all = agreed.map(contents => json.decode<Invitation>(contents).session)
    + files_ending_in(".recording").map(contents => json.decode<Recording>(contents).session)
  var found = List<Session>()
  for session in all { found.push_unique(session) }
  found.sorted_by(session => session.starts)
}

// Checks the first rule from the files alone. Sessions that were broken off count too.
fn expect_no_overlap(pipes: [Pipe], session_length: Duration) {
  all = sessions()
  for name in town.listeners(pipes) {
    own = pipes.filter(pipe => pipe.from == name or pipe.to == name).map(pipe => pipe.name)
    attended = all.filter(session => own.has(session.pipe))
    for at in 1..attended.size {
      expect attended[at].starts - attended[at - 1].starts >= session_length
    }
  }
}
