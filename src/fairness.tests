// Whose turn it is: no pipe is crowded out by others that keep failing, or that are less urgent.
import server/scenarios { run_command, wait }
import ./junctions { Street, start_junctions, streets }
import ./made_up { FewDays }
import ./scene { expect_all_to_finish, listed_as, start_listeners, with_night }

with scenarios

// One of a junction's pipes, and whether the listener at its far end answers.
table Spoke | street: Street | is_answered: Bool {
  noisy     | :noisy         | true
  frozen    | :quiet         | false
  missing   | :quiet         | false
  quiet     | :quiet         | true
  leaky     | :leaky         | true
}

fn Spoke.heading(self) -> Str {
  if @is_answered { @street.heading } else { "Unheard" }
}

type Spokes = List<(Spoke, FewDays)> where 1 <= it.size <= 8

const turn = 1600ms  // A notice, a session, and time for the disk.

test "a night with two turns for each of a junction's pipes hears all that can be heard" (
  spokes: Spokes,
) {
  names = List.filled_by(spokes.size, at => "s{at}")
  var rows = ""
  for at, (spoke, days) in spokes { rows.add("s{at},hub,s{at},{days},{spoke.street.readings}\n") }

  with_night(rows, 1s + turn * 2 * spokes.size, () => {
    var frozen = List<scenarios.HostProcess>()
    for at, (spoke, _) in spokes {
      if spoke is :missing { continue }
      started = start_listeners([names[at]])
      if spoke is :frozen { frozen.append(started) }
    }

    wait(500ms)
    for process in frozen { process.signal(:stop) }
    expect_all_to_finish(start_listeners(["hub"]))
    for at, (spoke, _) in spokes { expect listed_as(spoke.heading()).has(names[at]) }
  })
}

test "a long overdue leak between two busy junctions isn't left until after their routine pipes" {
  with_night(streets(5, :quiet) + "main,a,b,900,40,5,0,0", 9s, () => {
    expect_all_to_finish(start_junctions(5, 200ms))
    expect listed_as("Suspect") == ["main"]
  })
}

type StreetsPerJunction = Int where 0 <= it <= 5
type LagMs = Int where 0 <= it <= 400  // Less than a notice. idling.tests tries longer lags.

// The first turn may go before b is there. One more may go before a's partner has saved the leak.
test "the most urgent pipe loses at most one turn before each session, however busy its ends are" (
  street_count: StreetsPerJunction,
  lag_ms: LagMs,
  is_leaky: Bool,
) {
  main: Street = if is_leaky { :leaky } else { :quiet }
  rows = streets(street_count, :quiet) + "main,a,b,1,{main.readings}"
  with_night(rows, 1s + turn * 2 * main.session_count, () => {
    expect_all_to_finish(start_junctions(street_count, Duration.from_ms(lag_ms)))
    expect listed_as(main.heading).has("main")
  })
}
