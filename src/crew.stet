// Starts a process for each listener on the map. It takes no part in their pairing.
import children { Children }
import exec { any_argument }
import tasks
import ./duty
import ./night { Night }
import ./town { Name }

// How long after morning a listener may take to save its last recording, before it's killed.
const grace = 10s

// Morning is by the wall clock, which may be set, so no timer can be started for it in advance.
const clock_check_interval = 1s

// The listeners of a `run` that was just killed keep their locks for a moment, and whoever starts
// it again can't wait for them, since they aren't its children.
const time_to_die = 1s

// Waits for them all, and returns whether each ended as it should. They die with this process.
pub fn run(tonight: Night) -> Bool {
  var crew = Children<Name>.new(max_queued_bytes: 0)
  names = town.listeners(tonight.plan.pipes)
  var lingering = List<Name>()
  for name in names {
    if is_lingering(tonight, name) { lingering.push(name) } else { start(edit crew, tonight, name) }
  }

  // One that outlasts this wait is really running, and its second copy is refused.
  _ = tasks.within(time_to_die, () => {
    while lingering.any(name => is_lingering(tonight, name)) {
      if tasks.sleep(10ms) is not :woke { break }
    }
  })

  for name in lingering { start(edit crew, tonight, name) }

  var all_succeeded = true, is_morning = false
  while not crew.is_empty() {
    if not is_morning and Clock.now() >= tonight.plan.morning {
      is_morning = true
      for name in names { crew.set_time_limit(name, grace) }
    }

    _ = tasks.within(clock_check_interval, () => crew.wait())
    while crew.next() is some(event) {
      if event is :exited(name, result) and trouble(result.status) is some(what) {
        Log.line("pairs: {name} {what}")
        all_succeeded = false
      }
    }
  }

  all_succeeded
}

// If its lock can't be read, the listener is started all the same, and says what's wrong itself.
fn is_lingering(tonight: Night, name: Name) -> Bool {
  duty.is_taken(tonight, name) catch _ { false }
}

fn start(edit crew: Children<Name>, tonight: Night, name: Name) {
  folder = tonight.folder.path
  command: Command = "/proc/self/exe listen {any_argument(folder)} {any_argument(name)}"
  own_night = exec.any_env(night.id_variable, tonight.folder.id)
  started = exec.start(command, exec.Start { error: :inherit, settings: [own_night] })
  if not crew.add(name, started) { panic("each listener is listed once") }
}

fn trouble(status: exec.ExitStatus) -> LogLine? {
  match status {
    :exited(0) => none
    :exited(code) => "failed with exit code {code}"
    :killed(signal) => "was killed by signal {signal}"
    :timed_out => "was still running after morning, and was killed"
    :failed(reason) => "couldn't be started: {reason}"
    :not_runnable => "couldn't be started"
    :needs_terminal | :too_large | :canceled => "was stopped"
  }
}
