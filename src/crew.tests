// When `run` starts its listeners, and when it gives up on them.
import tasks
import server/scenarios { move_clock, start_command, wait }
import ./made_up { header }
import ./main
import ./scene { files_ending_in, listed_as, start_listeners, with_map, with_night }

with scenarios

// The street is never quiet, so neither listener leaves before morning.
const noisy = "ab,a,b,0,,,100,0"

test "a listener that's still dying as `run` starts is replaced" {
  with_night("ab,a,b,0,40,5,0,0", 1m, () => {
    dying = start_command("listen night a")
    wait(1s)
    night = start_command("run night")
    wait(each(1ms, 30ms, 900ms))
    dying.signal(:kill)
    expect night.wait_for_exit(2m) == 0 and not night.stderr().contains("pairs:")
    expect listed_as("Suspect") == ["ab"]
  })
}

test "a listener that stays isn't started twice, and doesn't hold up the others" {
  with_night("ab,a,b,0,,,100,0\ncd,c,d,0,,,0,0", 10s, () => {
    _ = start_listeners(["a"])
    wait(1s)
    night = start_command("run night")
    wait(500ms)
    expect files_ending_in(".free").size == 4
    wait(1s)
    expect night.stderr().contains("another process is already listening as a")
    expect night.wait_for_exit(1m) == 1 and listed_as("Clear") == ["cd"]
  })
}

test "a clock that's set back doesn't get healthy listeners killed before morning" {
  with_map(noisy, () => {
    _ = scenarios.run_command("plan map.csv night --night 10s")
    night = start_command("run night")
    wait(2s)
    move_clock(-1m)
    expect night.wait_for_exit(2m) == 0
  })
}

fn never_finish() -> u8 {
  _ = tasks.sleep(48h)
  0
}

type SecondsIn = Int where 1 <= it <= 9
type JumpSeconds = Int where -100 <= it <= 100

test "however the clock is set, a stuck listener is killed 10 seconds after it shows morning" (
  seconds_in: SecondsIn,
  jump_seconds: JumpSeconds,
) {
  scenarios.run(
    main.main,
    autostart: false,
    files: [("map.csv", header + noisy)],
    other_programs: _ => never_finish(),
    () => {
      _ = scenarios.run_command("plan map.csv night --night 10s")
      night = start_command("run night")
      wait(Duration.from_seconds(seconds_in))
      move_clock(Duration.from_seconds(jump_seconds))
      until_morning = Duration.from_seconds(max(10 - seconds_in - jump_seconds, 0))

      wait(until_morning + 9500ms)
      expect night.exit_code() is none
      expect night.wait_for_exit(2s) == 1
      expect night.stderr().contains("a was still running after morning, and was killed")
    },
  )
}
