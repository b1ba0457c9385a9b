// `plan --after` refuses a night while any of its listeners is running.
import server/scenarios { read_file, remove_file, run_command, start_command, wait }
import ./scene {
  expect_all_to_finish, output_of, refusal, sessions, start_listeners, with_map, with_night,
}

with scenarios

test "nothing is planned while a listener runs, even frozen or sitting out" {
  with_night("ab,a,b,0,,,0,0", 1m, () => {
    var listener = start_listeners(["b"])[0]
    wait(1s)
    match each("waiting", "frozen", "restarted") {
      "frozen" => listener.signal(:stop)
      "restarted" => {
        listener.signal(:kill)
        listener = start_listeners(["b"])[0]
        wait(500ms)
      }
      else => {}
    }

    expect run_command("plan map.csv next --after night")
      == refusal("can't go on from night: b is still listening")

    expect read_file("next/plan.json") is none
    listener.signal(:kill)
    _ = output_of("plan map.csv next --after night")
  })
}

test "a session that a frozen listener saves after morning isn't lost" {
  with_map("ab,a,b,0,40,5,0,0", () => {
    _ = output_of("plan map.csv night --night 6500ms --session 2s")
    morning = Clock.now() + 6500ms
    listeners = start_listeners(["a", "b"])
    wait(5s)
    wait(sessions()[1].starts + 1850ms - Clock.now())
    listeners[1].signal(:stop)
    wait(morning + 100ms - Clock.now())
    expect run_command("plan map.csv next --after night")
      == refusal("can't go on from night: b is still listening")

    expect read_file("next/plan.json") is none
    listeners[1].signal(:cont)
    expect_all_to_finish(listeners)
    expect output_of("plan map.csv next --after night").contains("Night 2: 1 suspect,")
  })
}

type TenthsAroundFreeze = Int where 1 <= it <= 50

test "whenever a listener is frozen and a night is planned, no session is left out of it" (
  tenths_to_freeze: TenthsAroundFreeze,
  tenths_to_plan: TenthsAroundFreeze,
  is_lock_removed: Bool,
) {
  with_night("ab,a,b,0,40,5,0,0", 3300ms, () => {
    listeners = start_listeners(["a", "b"])
    wait(100ms * tenths_to_freeze)
    listeners[1].signal(:stop)
    if is_lock_removed { remove_file("night/listeners/b.lock") }
    wait(100ms * tenths_to_plan)
    is_running = listeners.any(listener => listener.exit_code() is none)
    outcome = run_command("plan map.csv next --after night")
    listeners[1].signal(:cont)
    expect_all_to_finish(listeners)

    // Once they have all gone, there's nothing more to carry over.
    settled = run_command("plan map.csv later --after night")
    if is_running {
      expect outcome.exit_code == 1 and read_file("next/plan.json") is none
    } else {
      expect outcome == settled and output_of("report next") == output_of("report later")
    }
  })
}

test "listeners that start while their night is being read aren't refused" {
  with_night("ab,a,b,0,,,0,0", 1m, () => {
    simulate(only: [], () => {
      planner = start_command("plan map.csv next --after night")
      expect_all_to_finish(start_listeners(["a", "b"]))
      exit_code = planner.wait_for_exit(1m)
      expect exit_code == if planner.stderr().contains("is still listening") { 1 } else { 0 }
    })
  })
}
