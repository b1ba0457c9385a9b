// When `run` gives up on its listeners.
import server/scenarios { move_clock, start_command, wait }
import ./scene { with_map }

with scenarios

// The street is never quiet, so neither listener leaves before morning.
const noisy = "ab,a,b,0,,,100,0"

test "a clock that's set back doesn't get healthy listeners killed before morning" {
  with_map(noisy, () => {
    _ = scenarios.run_command("plan map.csv night --night 10s")
    night = start_command("run night")
    wait(2s)
    move_clock(-1m)
    expect night.wait_for_exit(2m) == 0
  })
}
