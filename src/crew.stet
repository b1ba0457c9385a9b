// Starts a process for each listener on the map. It takes no part in their pairing.
import children { Children }
import exec { any_argument }
import tasks
import ./night { Night }
import ./town { Name }

// How long after morning a listener may take to save its last recording, before it's killed.
const grace = 10s

// Waits for them all, and returns whether each ended as it should. They die with this process.
pub fn run(tonight: Night) -> Bool {
  var crew = Children<Name>.new(max_queued_bytes: 0)
  for name in town.listeners(tonight.plan.pipes) {
    command: Command = "/proc/self/exe listen {any_argument(tonight.folder)} {any_argument(name)}"
    started = exec.start(command, exec.Start { error: :inherit })
    time_left = max(tonight.plan.morning - Clock.now(), 0s)
    if not crew.add(name, started, timeout: time_left + grace) {
      panic("each listener is listed once")
    }
  }

  var all_succeeded = true
  while not crew.is_empty() {
    crew.wait()
    while crew.next() is some(event) {
      if event is :exited(name, result) and trouble(result.status) is some(what) {
        Log.line("pairs: {name} {what}")
        all_succeeded = false
      }
    }
  }

  all_succeeded
}

fn trouble(status: exec.ExitStatus) -> LogLine? {
  match status {
    :exited(0) => none
    :exited(code) => "failed with exit code {code}"
    :killed(signal) => "was killed by signal {signal}"
    :timed_out => "was still running after morning, and was killed"
    :failed(reason) => "couldn't be started: {reason}"
    :not_runnable => "couldn't be started"
    :needs_terminal | :too_large | :canceled => "was stopped"
  }
}
