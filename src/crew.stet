// Starts a process for each listener on the map. It takes no part in their pairing.
import children { Children }
import exec { any_argument }
import tasks
import ./night { Night }
import ./town { Name }

// How long after morning a listener may take to save its last recording, before it's killed.
const grace = 10s

// Morning is by the wall clock, which may be set, so no timer can be started for it in advance.
const clock_check_interval = 1s

// Waits for them all, and returns whether each ended as it should. They die with this process.
pub fn run(tonight: Night) -> Bool {
  var crew = Children<Name>.new(max_queued_bytes: 0)
  names = town.listeners(tonight.plan.pipes)
  for name in names {
    command: Command = "/proc/self/exe listen {any_argument(tonight.folder)} {any_argument(name)}"
    started = exec.start(command, exec.Start { error: :inherit })
    if not crew.add(name, started) { panic("each listener is listed once") }
  }

  var all_succeeded = true, is_morning = false
  while not crew.is_empty() {
    if not is_morning and Clock.now() >= tonight.plan.morning {
      is_morning = true
      for name in names { crew.set_time_limit(name, grace) }
    }

    _ = tasks.within(clock_check_interval, () => crew.wait())
    while crew.next() is some(event) {
      if event is :exited(name, result) and trouble(result.status) is some(what) {
        Log.line("pairs: {name} {what}")
        all_succeeded = false
      }
    }
  }

  all_succeeded
}

fn trouble(status: exec.ExitStatus) -> LogLine? {
  match status {
    :exited(0) => none
    :exited(code) => "failed with exit code {code}"
    :killed(signal) => "was killed by signal {signal}"
    :timed_out => "was still running after morning, and was killed"
    :failed(reason) => "couldn't be started: {reason}"
    :not_runnable => "couldn't be started"
    :needs_terminal | :too_large | :canceled => "was stopped"
  }
}
