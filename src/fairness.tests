// Whose turn it is: no pipe is crowded out by others that keep failing, or that are less urgent.
import server/scenarios { run_command, wait }
import ./made_up { FewDays }
import ./scene { expect_all_to_finish, listed_as, start_listeners, with_night }

with scenarios

// What lies down one of a junction's pipes: the last four columns of its row, and where the report
// has to list it.
table Spoke | readings: Str | heading: Str {
  noisy     | ",,100,0"     | "Unheard"
  frozen    | ",,0,0"       | "Unheard"
  missing   | ",,0,0"       | "Unheard"
  sound     | ",,0,0"       | "Clear"
  leaky     | "40,5,0,0"    | "Suspect"
}

type Spokes = List<(Spoke, FewDays)> where 1 <= it.size <= 8

const turn = 1600ms  // A notice, a session, and time for the disk.

test "a night with two turns for each of a junction's pipes hears all that can be heard" (
  spokes: Spokes,
) {
  names = List.filled_by(spokes.size, at => "s{at}")
  var rows = ""
  for at, (spoke, days) in spokes { rows.add("s{at},hub,s{at},{days},{spoke.readings}\n") }

  with_night(rows, 1s + turn * 2 * spokes.size, () => {
    var frozen = List<scenarios.HostProcess>()
    for at, (spoke, _) in spokes {
      if spoke is :missing { continue }
      started = start_listeners([names[at]])
      if spoke is :frozen { frozen.append(started) }
    }

    wait(500ms)
    for process in frozen { process.signal(:stop) }
    expect_all_to_finish(start_listeners(["hub"]))
    for at, (spoke, _) in spokes { expect listed_as(spoke.heading).has(names[at]) }
  })
}

// Starts the listeners of this many sound pipes from each of a and b, and then a, and then b.
fn with_two_junctions(
  main_row: Str,
  spoke_count: Size,
  lag: Duration,
  night: Duration,
  check: fn(),
) {
  spokes = ["a", "b"].flat_map(hub => List.filled_by(spoke_count, at => (hub, "{hub}{at}")))
  rows = spokes.map(((hub, name)) => "{name},{hub},{name},0,,,0,0\n").join("")
  with_night(rows + main_row, night, () => {
    _ = start_listeners(spokes.map(((_, name)) => name[..]))
    wait(500ms)
    first = start_listeners(["a"])
    wait(lag)
    expect_all_to_finish(start_listeners(["b"]) + first)
    check()
  })
}

test "a long overdue leak between two busy junctions isn't left until after their routine pipes" {
  with_two_junctions("main,a,b,900,40,5,0,0", 5, 200ms, 9s, () => {
    expect listed_as("Suspect") == ["main"]
  })
}

type SpokeCount = Int where 0 <= it <= 5
type LagMs = Int where 0 <= it <= 400  // Less than a notice. NOTES.md asks about longer ones.

// The first turn may go before b is there. One more may go before a's partner has saved the leak.
test "the most urgent pipe loses at most one turn before each session, however busy its ends are" (
  spoke_count: SpokeCount,
  lag_ms: LagMs,
  is_leaky: Bool,
) {
  (readings, heading, turns) = if is_leaky { ("40,5", "Suspect", 4) } else { (",", "Clear", 2) }
  lag = Duration.from_ms(lag_ms)
  with_two_junctions("main,a,b,1,{readings},0,0", spoke_count, lag, 1s + turn * turns, () => {
    expect listed_as(heading).has("main")
  })
}
