// Helpers for tests of whose turn it is at a junction, which is a listener with several pipes.
import server/scenarios { HostProcess, wait }
import ./scene { start_listeners }

// How a pipe sounds: the last four columns of its row, for how many sessions it stays as urgent as
// it was, and where the report has to list it.
pub table Street | readings: Str | session_count: Size | heading: Str {
  quiet          | ",,0,0"       | 1                   | "Clear"
  leaky          | "40,5,0,0"    | 2                   | "Suspect"
  noisy          | ",,100,0"     | 2                   | "Unheard"
}

// The rows for this many pipes from each of a and b, to listeners that have the pipes' names.
pub fn streets(count: Size, street: Street) -> Text {
  ["a", "b"]
    .flat_map(hub => List.filled_by(count, at => "{hub}{at},{hub},{hub}{at},0,{street.readings}\n"))
    .join("")
}

// Starts the streets' listeners, and then a, and then b. Returns a and b.
pub fn start_junctions(street_count: Size, lag: Duration) -> List<HostProcess> {
  for at in 0..street_count { _ = start_listeners(["a{at}", "b{at}"]) }
  wait(500ms)
  first = start_listeners(["a"])
  wait(lag)
  first + start_listeners(["b"])
}
