// Standing idle for a busy neighbor: when a listener has to, and what that mustn't cost.
import unix
import server/scenarios { HostProcess, move_clock, wait }
import ./junctions { Street, start_junctions, streets }
import ./made_up { FewDays }
import ./scene {
  expect_all_to_finish, files_ending_in, listed_as, sessions, start_listeners, with_night,
}

with scenarios

test "an overdue leak between two junctions that are out of step is suspect in a few sessions" {
  with_night("main,a,b,900,40,5,0,0\n" + streets(8, each(Street.noisy, :quiet)), 1m, () => {
    _ = start_junctions(8, each(500ms, 550ms, 600ms))
    wait(5500ms)
    expect listed_as("Suspect") == ["main"]
  })
}

// Checks main's first sessions, counting the junctions' other sessions from `since`.
fn expect_main_to_lose_one_turn_at_most(session_count: Size, since: Moment) {
  for hub in ["a", "b"] {
    var held = 0, others = 0
    for session in sessions() {
      if session.pipe == "main" {
        held += 1
        others = 0
      } else if held < session_count and session.pipe.starts_with(hub) and session.starts >= since {
        others += 1
        expect others <= 1
      }
    }

    expect held >= session_count
  }
}

// A pipe from a that's more overdue than main.
table Rival | row: Str {
  absent    | ""
  heard     | "rival,a,r,999,40,5,0,0\n"
  dead      | "rival,a,d,999,,,0,0\n"
}

type StreetCount = Int where 0 <= it <= 4
type LagPercent = Int where 0 <= it <= 200  // Of a session.

fn check_turns(
  street_count: StreetCount,
  lag_percent: LagPercent,
  main: Street,
  rival: Rival,
  are_streets_noisy: Bool,
  has_long_sessions: Bool,
) {
  length = if has_long_sessions { 8s } else { 1s }
  rows = streets(street_count, if are_streets_noisy { :noisy } else { :quiet })
    + rival.row
    + "main,a,b,900,{main.readings}"
  with_night(rows, length * 14, session_length: length, () => {
    if rival is :heard { _ = start_listeners(["r"]) }
    hubs = start_junctions(street_count, length * lag_percent / 100)
    var since = Clock.now()
    expect_all_to_finish(hubs)
    for session in sessions() {
      if session.pipe == "rival" { since = max(since, session.starts + length) }
    }

    expect_main_to_lose_one_turn_at_most(main.session_count, since)
  })
}

test "while a pipe is the most urgent at both ends, each starts at most one session before it" (
  street_count: StreetCount,
  lag_percent: LagPercent,
  main: Street,
  rival: Rival,
  are_streets_noisy: Bool,
  has_long_sessions: Bool,
) {
  check_turns(street_count, lag_percent, main, rival, are_streets_noisy, has_long_sessions)
}

test "a spoiled session's repeat loses one turn at most, even behind a dead listener's pipe" {
  check_turns(2, 23, :noisy, :dead, are_streets_noisy: false, has_long_sessions: true)
}

type RivalCount = Int where 1 <= it <= 4

test "a pipe that has waited behind more urgent ones at one end keeps its place at the other" (
  rival_count: RivalCount,
  lag_percent: LagPercent,
  is_b_busy: Bool,
) {
  rivals = List.filled_by(rival_count, at => "rival{at}")
  rows = streets(8, :quiet).lines().filter(row => is_b_busy or row.starts_with("a")).join("\n")
    + rivals.map(name => "\n{name},a,{name},999,,,0,0").join("")
  with_night(rows + "\nmain,a,b,900,40,5,0,0", 16s, () => {
    _ = start_listeners(rivals.map(name => name[..]))
    hubs = start_junctions(8, 10ms * lag_percent)
    var since = Clock.now()
    expect_all_to_finish(hubs)
    for session in sessions() {
      if session.pipe.starts_with("rival") { since = max(since, session.starts + 1s) }
    }

    expect_main_to_lose_one_turn_at_most(2, since)
  })
}

// Freezes a for this long while b invites it, and returns the pipes that a then hears, in order.
fn order_after_freeze(time: Duration) -> List<Text> {
  var order = List<Text>()
  with_night("main,a,b,900,40,5,0,0\na0,a,a0,0,,,0,0", 1m, () => {
    frozen = start_listeners(["a"])[0]
    wait(500ms)
    frozen.signal(:stop)
    _ = start_listeners(["b"])
    wait(time)
    _ = start_listeners(["a0"])
    wait(100ms)
    frozen.signal(:cont)
    wait(10s)
    order = sessions().map(session => Text(session.pipe))
  })

  order
}

// Two of b's invitations have lapsed by then, so the one that it has out is demoted.
test "a listener whose neighbor's invitations lapsed on it still takes their urgent pipe first" {
  expect order_after_freeze(4300ms) == ["main", "main", "a0"]
}

type FreezeTenths = Int where 0 <= it <= 130

test "however long a listener was frozen, it goes by its own view of which pipe is most urgent" (
  tenths: FreezeTenths,
) {
  expect order_after_freeze(100ms * tenths) == ["main", "main", "a0"]
}

// What befalls the neighbor that's waited for.
table Fate | signal: unix.SignalKind {
  killed   | :kill
  frozen   | :stop
}

type FateTenths = Int where 0 <= it <= 60

// The pipe `main` is always spoiled by traffic, and is the most urgent at both ends until it has
// failed twice.
test "whatever befalls the neighbor that a listener waits for, its other pipes are heard in time" (
  lag_percent: LagPercent,
  fate: Fate?,
  tenths_to_fate: FateTenths,
  is_clock_set_back: Bool,
) {
  with_night("main,a,b,900,,,100,0\n" + streets(3, :quiet), 1m, () => {
    hubs = start_junctions(3, 10ms * lag_percent)
    wait(100ms * tenths_to_fate)
    if fate is some(what) { hubs[1].signal(what.signal) }
    if is_clock_set_back { move_clock(-1h) }

    // A turn for each street and one that the clock spoils, and two for each of main's two tries.
    wait(1600ms * 8)
    for street in ["a0", "a1", "a2"] { expect listed_as("Clear").has(street) }
  })
}

type Ring = List<(FewDays, Street, LagPercent)> where 3 <= it.size <= 6

test "a circle of listeners that are out of step is never left standing idle" (ring: Ring) {
  var rows = ""
  for at, (days, street, _) in ring {
    rows.add("p{at},n{at},n{(at + 1) % ring.size},{days},{street.readings}\n")
  }

  // That's time enough to hold the sessions one by one, after the last listener has started.
  with_night(rows, (2s + 1600ms * 2) * ring.size, () => {
    var listeners = List<HostProcess>()
    for at, (_, _, lag_percent) in ring {
      wait(10ms * lag_percent)
      listeners.append(start_listeners(["n{at}"]))
    }

    expect_all_to_finish(listeners)
    for at, (_, street, _) in ring { expect listed_as(street.heading).has("p{at}") }
  })
}

test "a listener gives its partner a moment to save a leak, and goes on without it after that" {
  (freeze, next) = each((200ms, "main"), (5s, "old"))
  with_night("main,a,b,0,40,5,0,0\nold,a,c,90,,,0,0", 1m, () => {
    ends = start_listeners(["a", "b"])
    wait(1s)
    _ = start_listeners(["c"])
    wait(sessions()[0].starts + 950ms - Clock.now())
    ends[1].signal(:stop)
    wait(freeze)
    ends[1].signal(:cont)
    wait(1s)
    expect sessions() is [first, second, ..]
      and second.pipe == next
      and second.starts - first.starts < 2s
  })
}

test "nobody invites a listener that's standing idle for a more urgent pipe" {
  with_night("main,a,b,900,,,0,0\n" + streets(2, :quiet), 1m, session_length: 8s, () => {
    _ = start_junctions(2, 5s)
    wait(600ms)  // Now b has found a in a session, which has over 4s to go.
    for _ in 0..20 {
      expect files_ending_in(".invitation").is_empty() and sessions().size == 1
      wait(100ms)
    }
  })
}

test "a listener doesn't stand idle for a session that wouldn't fit before morning" {
  with_night("main,a,b,900,,,0,0\n" + streets(2, :quiet), 3200ms, () => {
    expect_all_to_finish(start_junctions(2, 600ms))
    expect listed_as("Clear") == ["a0", "a1", "b0"]
  })
}
