// Listeners that die, freeze or lose their disk. `with_night` checks after each of these that no
// listener was in two sessions at once.
import sim
import server/scenarios {
  HostProcess, becomes_true, move_clock, power_loss, read_file, run_command, wait, write_file,
}
import ./made_up { triangle }
import ./scene { expect_all_to_finish, listed_as, sessions, start_listeners, with_map, with_night }

with scenarios

fn wait_for_first_session() {
  expect becomes_true(5s, () => not sessions().is_empty())
  wait(sessions()[0].starts - Clock.now() + 100ms)
}

fn has_recorded(listener: Str, number: Int) -> Bool {
  read_file("night/pipes/ab/{number}.{listener}.recording") is not none
}

test "a session doesn't count if one end dies in it" {
  with_night("ab,a,b,0,,,0,0", 5s, () => {
    listeners = start_listeners(["a", "b"])
    wait_for_first_session()
    listeners[1].signal(:kill)
    expect_all_to_finish(listeners[..1])
    expect has_recorded("a", 1) and listed_as("Unheard") == ["ab"]
  })
}

test "a session doesn't count if one end is frozen for part of it, and is repeated" {
  with_night("ab,a,b,0,,,0,0", 1m, () => {
    listeners = start_listeners(["a", "b"])
    wait_for_first_session()
    listeners[1].signal(:stop)
    wait(600ms)
    listeners[1].signal(:cont)
    expect_all_to_finish(listeners)
    expect has_recorded("a", 1) and not has_recorded("b", 1)
    expect listed_as("Clear") == ["ab"] and sessions().size == 2
  })
}

// Stops a for each of these spans, which are in order and count from the start of a session of 8s.
// Returns whether a saved that session.
fn saves_despite(pauses: [(Duration, Duration)]) -> Bool {
  var has_saved = false
  with_map("ab,a,b,1,,,0,0", () => {
    _ = run_command("plan map.csv night --night 12s --session 8s")
    listeners = start_listeners(["a", "b"])
    wait(1s)
    starts = sessions()[0].starts
    for (from, to) in pauses {
      wait(starts + from - Clock.now())
      listeners[0].signal(:stop)
      wait(starts + to - Clock.now())
      listeners[0].signal(:cont)
    }

    expect_all_to_finish(listeners)
    has_saved = has_recorded("a", 1)
    expect has_recorded("b", 1) and listed_as(if has_saved { "Clear" } else { "Unheard" }) == ["ab"]
  })

  has_saved
}

test "a session doesn't count if one end is frozen twice, for nearly all of it" {
  expect not saves_despite([(100ms, 3800ms), (4100ms, 7800ms)])
}

// Holds the answer to the limits in README.md, which leave it open between them.
fn expect_limits_to_hold(pauses: [(Duration, Duration)]) {
  var longest = 0s, counted = 0s, lost = 0s
  for (from, to) in pauses {
    within_session = to.clamp(0s, 8s) - from.clamp(0s, 8s)
    longest = max(longest, within_session)
    lost += within_session
    if within_session * 10 >= 8s { counted += within_session }
  }

  has_saved = saves_despite(pauses)
  if longest * 3 >= 8s or counted * 2 >= 8s { expect not has_saved }
  if lost * 5 < 8s { expect has_saved }
}

type TenthsAwake = Int where 1 <= it <= 20
type TenthsStopped = Int where 1 <= it <= 40
type Freezes = List<(TenthsAwake, TenthsStopped)> where it.size <= 6

test "however a listener is frozen, how much it missed decides whether it saves" (
  freezes: Freezes,
) {
  var pauses = List<(Duration, Duration)>(), at = -500ms
  for (awake, stopped) in freezes {
    from = at + 100ms * awake
    at = from + 100ms * stopped
    pauses.push((from, at))
  }

  expect_limits_to_hold(pauses)
}

test "freezes that are just at a limit get the same answer wherever they fall" {
  (count, length) = each((1, 2667ms), (2, 2s), (5, 800ms), (1, 1599ms), (4, 399ms), (16, 99ms))
  first = each(-900ms, 0s, 130ms, 390ms, 1700ms, 3900ms, 5333ms, 7s)
  expect_limits_to_hold(List.filled_by(count, at => {
    from = first + (length + 20ms) * at
    (from, from + length)
  }))
}

test "only the part of a freeze that's in the session counts against it" {
  expect saves_despite([each((-900ms, 1500ms), (6500ms, 20s))])
}

test "a freeze still spoils a session if the clock is set back to hide it" {
  with_night("ab,a,b,0,,,0,0", 1m, () => {
    listeners = start_listeners(["a", "b"])
    wait_for_first_session()
    listeners[0].signal(:stop)
    move_clock(-200ms)
    wait(340ms)
    listeners[0].signal(:cont)
    expect_all_to_finish(listeners)
    expect not has_recorded("a", 1) and has_recorded("b", 1)
  })
}

test "a listener that's restarted in a session doesn't join another until that one is over" {
  with_night("ab,a,b,9,,,0,0\nbc,b,c,0,,,0,0", 1m, () => {
    others = start_listeners(["a", "c"])
    wait(1s)
    first_life = start_listeners(["b"])
    wait_for_first_session()
    first_life[0].signal(:kill)
    expect_all_to_finish(start_listeners(["b"]) + others)
    expect listed_as("Clear") == ["ab", "bc"]
  })
}

test "a listener sits out a notice and a session, however soon after agreeing it's restarted" {
  // The pipe that's broken off is the least urgent, so that nobody stands idle for it afterward.
  with_night("ab,a,b,0,,,0,0\nac,a,c,9,,,0,0\nbd,b,d,9,,,0,0", 1m, () => {
    // One of these two is the first session's host, and the other its guest.
    ends = start_listeners(["a", "b"])
    wait(150ms)
    expect sessions() is [agreed] and agreed.starts - Clock.now() > 300ms
    others = start_listeners(["c", "d"])
    wait(each(0ms, 200ms, 450ms, 1200ms))

    victim = each(0, 1)
    (name, other_pipe) = [("a", "ac"), ("b", "bd")][victim]
    ends[victim].signal(:kill)
    restarted = Clock.now()
    expect_all_to_finish(start_listeners([name]) + [ends[1 - victim]] + others)
    expect listed_as("Clear") == ["ab", "ac", "bd"]

    // It sits out 1.5s, and its next session needs a notice of its own.
    next =
      sessions()[1..].first_where(session => session.pipe == "ab" or session.pipe == other_pipe)
    expect next is some(session) and 2s <= session.starts - restarted < 2200ms
  })
}

test "a restarted listener carries on if a session still fits after its sit-out" {
  with_night("ab,a,b,0,,,0,0", 4500ms, () => {
    first_life = start_listeners(["a"])[0]
    wait(1s)
    first_life.signal(:kill)
    expect_all_to_finish(start_listeners(["a", "b"]))
    expect listed_as("Clear") == ["ab"]
  })
}

test "a clock that's set back costs one session, and doesn't stall anyone" {
  with_night("ab,a,b,0,,,0,0", 1m, () => {
    listeners = start_listeners(["a", "b"])
    wait_for_first_session()
    move_clock(-1h)
    expect_all_to_finish(listeners)
    expect not has_recorded("a", 1) and listed_as("Clear") == ["ab"]
  })
}

test "a clock that's set back during a sit-out doesn't put the listener in two sessions" {
  with_map("ab,a,b,9,,,0,0\nbc,b,c,0,,,0,0", () => {
    _ = run_command("plan map.csv night --night 10m --session 40s")
    ends = start_listeners(["a", "b"])
    wait(1s)
    ends[1].signal(:kill)
    _ = start_listeners(["b", "c"])
    wait(3s)
    move_clock(-9s)  // That's under a quarter of a session, so a goes on recording.
    wait(1m)
    expect sessions() is [first, second] and second.starts - first.starts >= 40s
  })
}

type FewTenths = Int where 0 <= it <= 30

test "whenever a listener is restarted and the clock set back, its sessions don't overlap" (
  tenths_to_kill: FewTenths,
  tenths_back: FewTenths,
  is_set_while_dead: Bool,
) {
  with_night("ab,a,b,9,40,5,0,0\nbc,b,c,0,,,0,0", 1m, () => {
    ends = start_listeners(["a", "b"])
    wait(100ms * tenths_to_kill)
    ends[1].signal(:kill)
    if is_set_while_dead { move_clock(-100ms * tenths_back) }
    later = start_listeners(["b", "c"])
    wait(200ms)
    if not is_set_while_dead { move_clock(-100ms * tenths_back) }
    expect_all_to_finish(later + [ends[0]])
    expect listed_as("Suspect") == ["ab"] and listed_as("Clear") == ["bc"]
  })
}

test "a pipe that has no next session number gets no more sessions, and the rest are heard" {
  with_map("ab,a,b,5,,,0,0\nbc,b,c,1,,,0,0", () => {
    _ = run_command("plan map.csv night --night 5s --session 500ms")
    write_file("night/pipes/ab/9223372036854775807.session", "")
    outcome = run_command("run night")
    expect outcome.exit_code == 0
    expect outcome.stdout == """
      Suspect, strongest first: none

      Unconfirmed, strongest first: none

      Unheard, most overdue first:
        ab  5 days overdue  1 session unfinished

      Clear:
        bc

      """
  })
}

table Stray  | suffix: Str {
  session    | "session"
  recording  | "a.recording"
  invitation | "a.0.invitation"
}

test "whatever number a stray file has, it costs its pipe only the sessions that have no number" (
  drawn: Int,
  stray: Stray,
) {
  last = Int.max_value()
  number = each(drawn, Int.min_value(), last - 2, last - 1, last)
  with_map("ab,a,b,5,40,5,0,0\nbc,b,c,1,,,0,0", () => {
    _ = run_command("plan map.csv night --night 6s")
    write_file("night/pipes/ab/{number}.{stray.suffix}", "")
    expect run_command("run night").exit_code == 0

    heading = if stray is :invitation or number <= last - 2 {
      "Suspect"
    } else if number == last - 1 {
      "Unconfirmed"
    } else {
      "Unheard"
    }

    expect listed_as(heading) == ["ab"] and listed_as("Clear") == ["bc"]
  })
}

// Starts again any of these listeners that have gone, and waits for them all.
fn finish_night(first: [HostProcess]) {
  wait(2s)
  running = first.filter(process => process.exit_code() is none)
  gone = first.filter(process => process.exit_code() is not none)
  names = gone.map(process => process.words().last() else panic("a listener has a name"))
  expect_all_to_finish(start_listeners(names.map(name => name[..])) + running)
}

// Runs the triangle's listeners through the failures.
fn survive(faults: [sim.FaultKind]) {
  with_night(triangle, 48h, () => {
    first = simulate(only: faults, () => {
      listeners = start_listeners(["a", "b", "c"])
      wait(4s)
      listeners
    })

    finish_night(first)
    expect listed_as("Suspect") == ["ab"] and listed_as("Clear") == ["bc", "ca"]
  })
}

test "whichever listener is killed, and whenever, the night can be finished" {
  survive([:process_crash])
}

test "whenever the power fails, the night can be finished" {
  survive([:crash, :power_loss, :torn_power_loss])
}

test "when the disk fails or is slow, the night can be finished" {
  survive([:error, :disk_full, :cut_short, :slow])
}

// This is short enough for every single fault to be tried, which isn't so of the triangle.
test "whatever fails around a pipe's last recording, the finished night keeps it" {
  with_night("ab,a,b,0,,,0,0", 48h, () => {
    first = start_listeners(["a", "b"])
    wait_for_first_session()
    wait(850ms)
    simulate(() => wait(300ms))
    finish_night(first)
    power_loss()
    expect listed_as("Clear") == ["ab"]
  })
}
