// Each listener here is a process of its own, on one simulated disk.
import sim
import server/scenarios { move_clock, run_command, wait }
import ./made_up { triangle }
import ./scene {
  expect_all_to_finish, files_ending_in, listed_as, refusal, sessions, start_listeners, with_night,
}

with scenarios

test "a leak takes two sessions, and a watertight pipe one" {
  with_night(triangle, 1m, () => {
    expect_all_to_finish(start_listeners(["a", "b", "c"]))
    expect listed_as("Suspect") == ["ab"] and listed_as("Clear") == ["bc", "ca"]
    expect sessions().map(session => session.pipe).sorted() == ["ab", "ab", "bc", "ca"]
  })
}

test "a circle of listeners hears every pipe, in whatever order they act" {
  with_night(triangle, 1m, () => {
    sim.set_max_delay(10ms)
    simulate(only: [], () => expect_all_to_finish(start_listeners(["a", "b", "c"])))
    expect listed_as("Suspect") == ["ab"] and listed_as("Clear") == ["bc", "ca"]
  })
}

// Some of these runs keep stalling a listener for longer than a notice, so that invitations lapse
// and a minute isn't enough.
test "a circle whose listeners keep stalling hears every pipe in the end" {
  with_night(triangle, 48h, () => {
    simulate(only: [], () => {
      for process in start_listeners(["a", "b", "c"]) { expect process.wait_for_exit(1h) == 0 }
    })

    expect listed_as("Suspect") == ["ab"] and listed_as("Clear") == ["bc", "ca"]
  })
}

test "overdue pipes come first, and a suspicious one is repeated before the rest" {
  rows = "new,hub,a,1,,,0,0\nold,hub,b,90,,,0,0\nleaky,hub,c,30,40,5,0,0\nmiddle,hub,d,20,,,0,0"
  with_night(rows, 1m, () => {
    spokes = start_listeners(["a", "b", "c", "d"])
    wait(1s)
    expect_all_to_finish(start_listeners(["hub"]) + spokes)
    expect sessions().map(session => session.pipe) == ["old", "leaky", "leaky", "middle", "new"]
  })
}

test "a suspicious pipe is repeated even before one that's far more overdue" {
  with_night("leaky,hub,a,0,40,5,0,0\nold,hub,b,90,,,0,0", 1m, () => {
    first = start_listeners(["hub", "a"])
    wait(1s)
    expect_all_to_finish(start_listeners(["b"]) + first)
    expect sessions().map(session => session.pipe) == ["leaky", "leaky", "old"]
  })
}

test "a listener waits for a missing neighbor until no session would fit, and no longer" {
  with_night("ab,a,b,0,,,0,0", 8s, () => {
    alone = start_listeners(["a"])[0]
    wait(6400ms)
    expect alone.exit_code() is none
    expect alone.wait_for_exit(800ms) == 0
  })
}

test "an unanswered invitation stands for its notice, even if the clock is set back" {
  with_night("ab,a,b,0,,,0,0", 1m, () => {
    guest = start_listeners(["b"])[0]
    wait(1s)
    guest.signal(:stop)
    _ = start_listeners(["a"])
    wait(450ms)
    expect files_ending_in(".invitation").size == 1
    if each(false, true) { move_clock(-1h) }
    wait(250ms)
    expect files_ending_in(".invitation").is_empty()
  })
}

test "a pipe whose other end never comes is left unheard at morning" {
  with_night(triangle, 8s, () => {
    expect_all_to_finish(start_listeners(["a", "b"]))
    expect listed_as("Suspect") == ["ab"] and listed_as("Unheard") == ["bc", "ca"]
  })
}

test "a leak that was heard once by morning isn't suspect" {
  with_night("ab,a,b,0,40,5,0,0", 2500ms, () => {
    expect_all_to_finish(start_listeners(["a", "b"]))
    expect listed_as("Suspect") == [] and listed_as("Unconfirmed") == ["ab"]
  })
}

test "a session is held only if its notice and all of its length fit before morning" {
  (night, session_count) = each((1100ms, 0), (1490ms, 0), (1600ms, 1), (2900ms, 1), (3300ms, 2))
  with_night("ab,a,b,0,40,5,0,0", night, () => {
    expect_all_to_finish(start_listeners(["a", "b"]))
    expect sessions().size == session_count
  })
}

test "the longest names still fit in the names of files" {
  (pipe, from, to) = ("p".repeat(200), "a".repeat(200), "b".repeat(200))
  with_night("{pipe},{from},{to},0,,,0,0", 1m, () => {
    expect_all_to_finish(start_listeners([from, to]))
    expect listed_as("Clear") == [pipe]
  })
}

test "a listener has to be on the map, and can't run twice" {
  with_night(triangle, 1m, () => {
    expect run_command("listen night z") == refusal("no pipe on the map ends at z")

    _ = start_listeners(["a"])
    wait(1s)
    expect run_command("listen night a") == refusal("another process is already listening as a")
  })
}

test "a session that traffic spoiled is repeated" {
  with_night("ab,a,b,0,40,5,70,0", 1m, () => {
    expect_all_to_finish(start_listeners(["a", "b"]))
    expect listed_as("Suspect") == ["ab"] and sessions().size > 2
  })
}

test "streets that are never quiet don't keep a less urgent pipe from being heard" {
  rows =
    "ac,a,c,90,,,100,0\nad,a,d,90,,,100,0\nbe,b,e,90,,,100,0\nbf,b,f,90,,,100,0\nab,a,b,0,,,0,0"
  with_night(rows, 30s, () => {
    first = start_listeners(["a", "c", "d", "e", "f"])
    wait(700ms)  // So a and b don't finish their sessions in step.
    expect_all_to_finish(start_listeners(["b"]) + first)
    expect listed_as("Clear") == ["ab"] and listed_as("Unheard") == ["ac", "ad", "be", "bf"]
  })
}

test "neighbors that look free but never answer don't keep a pipe from being heard" {
  rows = "b,hub,b,9,,,0,0\nc,hub,c,9,,,0,0\nd,hub,d,9,,,0,0\ne,hub,e,9,,,0,0\nlast,hub,z,0,,,0,0"
  with_night(rows, 20s, () => {
    frozen = start_listeners(["b", "c", "d", "e"])
    wait(1s)
    for process in frozen { process.signal(:stop) }
    expect_all_to_finish(start_listeners(["hub", "z"]))
    expect listed_as("Clear") == ["last"]
  })
}

test "eight noisy streets at one junction don't use up a night that has room for forty sessions" {
  noisy = List.filled_by(8, at => "noisy{at},hub,n{at},90,,,100,0\n").join("")
  with_night(noisy + "leaky,hub,z,0,40,5,0,0", 1m, () => {
    expect run_command("run night").exit_code == 0
    expect listed_as("Suspect") == ["leaky"]
  })
}
