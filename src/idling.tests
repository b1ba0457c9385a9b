// Standing idle for a busy neighbor: when a listener has to, and what that mustn't cost.
import server/scenarios { HostProcess, wait }
import ./scene { expect_all_to_finish, listed_as, sessions, start_listeners, with_night }

with scenarios

const noisy = ",,100,0"

// Pipes from each of a and b to listeners of their own, which have the pipes' names.
fn streets(count: Size, readings: Str) -> Text {
  ["a", "b"]
    .flat_map(hub => List.filled_by(count, at => "{hub}{at},{hub},{hub}{at},0,{readings}\n"))
    .join("")
}

// Starts the streets' listeners, and then a, and then b. Returns a and b.
fn start_junctions(street_count: Size, lag: Duration) -> List<HostProcess> {
  for at in 0..street_count { _ = start_listeners(["a{at}", "b{at}"]) }
  wait(500ms)
  first = start_listeners(["a"])
  wait(lag)
  first + start_listeners(["b"])
}

test "an overdue leak between two junctions that are out of step is suspect in a few sessions" {
  with_night("main,a,b,900,40,5,0,0\n" + streets(8, each(noisy, ",,0,0")), 1m, () => {
    _ = start_junctions(8, each(500ms, 550ms, 600ms))
    wait(5500ms)
    expect listed_as("Suspect") == ["main"]
  })
}
